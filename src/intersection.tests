import random
import ./ellipse { Ellipse }
import ./events { centered, find, is_at, level_streak, through }
import ./streaks { Streak }

test "two axes give the place where they cross" {
  expect is_at(find([through(0.5, -0.3, 20.0), none, through(0.5, -0.3, 90.0)]), 0.5, -0.3, 2)
}

test "an event needs two streaks" {
  expect find([]) == :too_few_streaks
  expect find([none, through(0.0, 0.0, 20.0)]) == :too_few_streaks
}

test "axes under 10 degrees apart are nearly parallel, even across the vertical" {
  (a, b) = each((30.0, 30.0), (30.0, 39.99), (-4.0, 4.0), (88.0, -88.0), (90.0, -90.0))
  expect find([through(0.0, 0.0, a), through(0.1, 0.2, b)]) == :nearly_parallel
}

test "axes exactly 10 degrees apart give a direction" {
  (a, b) = each((30.0, 40.0), (85.0, -85.0))
  expect is_at(find([through(0.1, 0.2, a), through(0.1, 0.2, b)]), 0.1, 0.2, 2)
}

test "two parallel axes each still cross a third, and the better one counts more" {
  upright = through(0.0, 0.0, 90.0)
  expect is_at(
    find([through(0.0, 0.0, 0.0), through(0.0, 1.0, 0.0, charge: 300.0), upright]),
    0.0,
    0.75,
    3,
  )

  var wide = through(0.0, 1.0, 0.0)
  wide.ellipse.width = 0.15
  expect is_at(find([through(0.0, 0.0, 0.0), wide, upright]), 0.0, 0.25, 3)
}

test "a bright streak's axis counts by its whole charge" {
  faint = each(1e-6, 50.0, 20_000.0, 1e30)
  seen: List<Streak?> = [
    through(0.0, 0.0, 0.0, faint),
    through(0.0, 1.0, 0.0, faint * 999.0),
    through(0.0, 0.0, 90.0),
  ]
  expect is_at(find(seen), 0.0, 0.999, 3)
}

test "the crossing of a nearly parallel pair is never averaged in" {
  // The first two cross 11 degrees away, and meet the third at (0, -1) and (0, 1).
  seen: List<Streak?> = [
    through(0.0, -1.0, 4.99),
    through(0.0, 1.0, -4.99),
    through(0.0, 0.0, 90.0),
  ]
  expect is_at(find(seen), 0.0, 0.0, 3)
}

test "a streak that's in no pair is still counted" {
  finding = find([level_streak, centered(0.0, 1.0, 6.0), centered(0.0, 0.0, 12.0)])
  expect is_at(finding, 0.0, 0.0, 3)
}

test "a direction is reported even if it's far outside the view" {
  finding = find([centered(0.0, 2.0, 0.0), centered(0.0, -2.0, 10.0)])
  expect is_at(finding, 22.6851, 2.0, 2, places: 4)
}

// If no pair is left out, the average is the point of least squares: the axes' pulls on it cancel.
test "the direction is the point that's nearest to all the axes" (seed: u32) {
  var rng = random.new(seed), seen = List<Streak>()
  for telescope in 0..4 {
    angle = F64(telescope) * 45.0 - 90.0 + rng.float() * 30.0
    seen.push(through(rng.float(), rng.float(), angle, 50.0 + rng.float() * 500.0))
  }

  rng.shuffle(edit seen)
  :direction(found) = find(seen.map(streak => some(streak))) else panic("no direction")
  var pull_x = 0.0, pull_y = 0.0
  for streak in seen {
    Ellipse { x, y, angle, .. } = streak.ellipse
    (across_x, across_y) = (-angle.to_radians().sin(), angle.to_radians().cos())
    miss = (found.x - x) * across_x + (found.y - y) * across_y
    pull_x += streak.charge * miss * across_x
    pull_y += streak.charge * miss * across_y
  }

  expect pull_x.hypot(pull_y) < 1e-9 and found.streak_count == 4
}
