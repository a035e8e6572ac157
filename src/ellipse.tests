import random

fn spot(x: F64, y: F64, charge: F64 = 1.0) -> Spot { Spot { x, y, charge } }

fn is_near(a: F64, b: F64) -> Bool { (a - b).abs() < 1e-9 }

test "a lone spot has no size" {
  expect fit([spot(0.1, -0.7, 12.3)])
    == Ellipse { x: 0.1, y: -0.7, length: 0.0, width: 0.0, angle: 0.0 }
}

test "the center and the length are weighted by charge" {
  ellipse = fit([spot(0.0, 2.0, 9.0), spot(10.0, 2.0, 1.0)])
  expect ellipse == Ellipse { x: 1.0, y: 2.0, length: 3.0, width: 0.0, angle: 0.0 }
}

test "a bright spot counts by its whole charge" {
  faint = each(0.001, 1.0, 5000.0, 1e30)
  ellipse = fit([spot(0.0, 2.0, faint * 9999.0), spot(10.0, 2.0, faint)])
  expect is_near(ellipse.x, 0.001) and is_near(ellipse.length, 0.001 * 9999.0.sqrt())
}

test "the corners of an upright rectangle give its half sides" {
  ellipse = fit([spot(0.0, 0.0), spot(2.0, 0.0), spot(0.0, 6.0), spot(2.0, 6.0)])
  expect ellipse == Ellipse { x: 1.0, y: 3.0, length: 3.0, width: 1.0, angle: 90.0 }
}

test "spots in a line have its angle, and no width" {
  angle = F64(each(-89..90))
  along = angle.to_radians()
  ellipse = fit([0.0, 0.16, 0.48].map(t => spot(1.0 + t * along.cos(), t * along.sin(), 5.0 + t)))
  expect is_near(ellipse.angle, angle) and 0.0 <= ellipse.width < 1e-8
}

// Returns the spots' standard deviation along a direction, from the distances between their pairs.
fn spread(spots: [Spot], angle: F64) -> F64 {
  var total = 0.0, weight = 0.0
  for a in spots {
    for b in spots {
      apart = (a.x - b.x) * angle.to_radians().cos() + (a.y - b.y) * angle.to_radians().sin()
      total += a.charge * b.charge * apart * apart
      weight += a.charge * b.charge
    }
  }

  (total / weight / 2.0).sqrt()
}

test "the length is the greatest spread in any direction, and the width is the least" (seed: u32) {
  var rng = random.new(seed), spots = List<Spot>()
  for _ in 0..6 {
    spots.push(spot(rng.float() * 4.0 - 2.0, rng.float() * 4.0, 5.0 + rng.float() * 99.0))
  }

  ellipse = fit(spots)
  expect is_near(spots.sum(it => it.charge * (it.x - ellipse.x)), 0.0)
  expect is_near(spots.sum(it => it.charge * (it.y - ellipse.y)), 0.0)
  expect -90.0 <= ellipse.angle <= 90.0
  expect is_near(spread(spots, ellipse.angle), ellipse.length)
  expect is_near(spread(spots, ellipse.angle + 90.0), ellipse.width)
  for angle in 0..180 by 15 {
    expect ellipse.width - 1e-9 <= spread(spots, F64(angle)) <= ellipse.length + 1e-9
  }
}

// Scaling by a power of two rounds nothing, so the two ellipses are exactly equal.
test "an ellipse doesn't depend on the unit of charge" (seed: u32) {
  var rng = random.new(seed), spots = List<Spot>()
  for _ in 0..6 {
    spots.push(spot(rng.float(), rng.float(), 10.0.pow(rng.float() * 5.0)))
  }

  for power in [-100, -10, 10, 100] {
    expect fit(spots.map(it => spot(it.x, it.y, it.charge * 2.0.powi(power)))) == fit(spots)
  }
}
