import random
import ./batch { Place }
import ./honeycomb { Cell, cell, cells, hexagon, paint, spacing, steps }

fn streak_of(lit: [(Cell, F32)], broken: [Cell] = []) -> Streak {
  measure(hexagon(3, broken), paint(3, lit))[0] else panic("the image is dark")
}

test "a streak along the honeycomb's diagonal" {
  streak = streak_of([(cell(1, -1), 10.0), (cell(1, 0), 20.0), (cell(1, 1), 10.0)])
  expect streak.charge == 40.0 and streak.pixel_count == 3 and not streak.is_cut_off

  Ellipse { x, y, length, width, angle } = streak.ellipse
  expect (x - spacing).abs() < 1e-12 and y.abs() < 1e-12
  expect (length - spacing * 0.5.sqrt()).abs() < 1e-12 and width < 1e-8
  expect (angle - 60.0).abs() < 1e-9
}

test "a bright shower's pixels count by their whole charges" {
  streak = streak_of([(cell(0, 0), 45_000.0), (cell(1, 0), 5000.0)])
  expect streak.charge == 50_000.0 and streak.pixel_count == 2
  expect (streak.ellipse.x - 0.1 * spacing).abs() < 1e-12
  expect (streak.ellipse.length - 0.3 * spacing).abs() < 1e-12
}

// The model takes its moments about the camera's middle, and checks the ellipse by turning it back
// into those, so it shares no formula with `fit`.
test "a streak has the moments of its working pixels, however bright they are" (seed: u32) {
  var rng = random.new(seed), broken = List<Cell>(), charges = List<F32>(), lit = List<Spot>()
  for at, pixel in honeycomb.pixels(9) {
    charge = if rng.below(4) == 0 { F32(0) } else { F32(10.0.pow(rng.float() * 7.0 - 2.0)) }
    charges.push(charge)
    if rng.below(10) == 0 {
      broken.push(cells(9)[at])
    } else if charge != 0.0 {
      lit.push(Spot { x: pixel.x, y: pixel.y, charge })
    }
  }

  streak = measure(hexagon(9, broken), charges)[0] else panic("the image is dark")
  expect streak.pixel_count == lit.size and streak.charge == lit.sum(spot => spot.charge)

  Ellipse { x, y, length, width, angle } = streak.ellipse
  (cos, sin) = (angle.to_radians().cos(), angle.to_radians().sin())
  (along, across) = (length * length, width * width)
  expect width <= length
  expect has_mean(lit, spot => spot.x, x) and has_mean(lit, spot => spot.y, y)
  expect has_mean(lit, spot => spot.x * spot.x, x * x + along * cos * cos + across * sin * sin)
  expect has_mean(lit, spot => spot.y * spot.y, y * y + along * sin * sin + across * cos * cos)
  expect has_mean(lit, spot => spot.x * spot.y, x * y + (along - across) * cos * sin)
}

fn has_mean(spots: [Spot], value: fn(Spot) -> F64, mean: F64) -> Bool {
  (spots.sum(spot => spot.charge * value(spot)) / spots.sum(spot => spot.charge) - mean).abs()
    < 1e-12
}

test "each image of a batch is measured by itself" {
  batch = paint(3, [(cell(3, 0), 11.0), (cell(2, 0), 6.0)])
    + paint(3, [])
    + paint(3, [(cell(0, 0), 12.0)])
  found = measure(hexagon(3), batch)
  expect found.map(streak => streak?.charge) == [17.0, none, 12.0]
  expect found.map(streak => streak?.is_cut_off) == [true, none, false]
  expect measure(hexagon(3), []).is_empty()
}

test "one pixel in the outer ring cuts a streak off" {
  for at in cells(3) {
    expect streak_of([(cell(0, 1), 99.0), (at, 5.0)]).is_cut_off == (steps(at, cell(0, 0)) == 3)
  }
}

test "a streak that leaves over a broken part of the edge is cut off" {
  lit = [(cell(0, 0), F32(20)), (cell(1, 0), F32(20))]
  expect streak_of(lit, broken: [cell(2, 0), cell(3, 0)]).is_cut_off
  expect streak_of(lit, broken: [cell(2, 0)]).is_cut_off
  expect not streak_of(lit, broken: [cell(0, 1)]).is_cut_off
}

test "broken pixels and negative charges are no part of a streak" {
  lit = [(cell(0, 0), F32(20)), (cell(1, 0), F32(8))]
  extra = [(cell(-3, 0), each(F32(500), F32.nan())), (cell(0, 3), F32(-2))]
  expect streak_of(lit[..] + extra, broken: [cell(-3, 0)]) == streak_of(lit)
}

test "a bad batch is refused" {
  expect measure(hexagon(1), [1.0]) fails :partial_image
  expect measure(hexagon(1), paint(1, [(cell(0, 0), F32.nan())])) fails :bad_charge(Place {
    image: 0,
    pixel: 3,
  })
}

test "a refusal doesn't blame a broken pixel" {
  charges = paint(1, [(cell(-1, 0), F32.nan()), (cell(0, 0), F32.nan())])
  expect measure(hexagon(1, [cell(-1, 0)]), charges) fails :bad_charge(Place { image: 0, pixel: 3 })
}
