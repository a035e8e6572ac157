import random
import ./correction { no_correction }
import ./events { centered, find, is_at, level_streak, through }
import ./selection { default_selection }

// This finds each crossing from the lines' equations, and tells parallel axes by their sine.
fn plain_direction(streaks: [(Streak, Correction)]) -> (F64, F64)? {
  lines = streaks.map(((streak, correction)) => {
    Ellipse { x, y, length, width, angle } = streak.ellipse

    // A turn about (0, 0) keeps a line's distance from there.
    distance = y * angle.to_radians().cos() - x * angle.to_radians().sin()
    heading = (angle + correction.turn).to_radians()
    (a, b) = (-heading.sin(), heading.cos())
    c = distance + a * correction.x + b * correction.y
    (a, b, c, streak.charge * (length - width) / length, angle)
  })

  var x = 0.0, y = 0.0, total = 0.0
  for (a1, b1, c1, weight1, given1) in lines {
    for (a2, b2, c2, weight2, given2) in lines {
      if (given1 - given2).to_radians().sin().abs() < 10.0.to_radians().sin() { continue }

      sine = a1 * b2 - a2 * b1
      if sine < 10.0.to_radians().sin() { continue }

      x += weight1 * weight2 * sine * (c1 * b2 - c2 * b1)
      y += weight1 * weight2 * sine * (a1 * c2 - a2 * c1)
      total += weight1 * weight2 * sine * sine
    }
  }

  if total == 0.0 { none } else { (x / total, y / total) }
}

fn random_correction(edit rng: random.Rng) -> Correction {
  Correction {
    x: rng.float() * 2.0 - 1.0,
    y: rng.float() * 2.0 - 1.0,
    turn: rng.float() * 10.0 - 5.0,
  }
}

test "an event of any size and brightness has the plain model's direction" (seed: u32) {
  var rng = random.new(seed), seen = List<Streak?>(), trusted = List<(Streak, Int)>()
  for _ in 0..rng.below(each(6, 100)) {
    charge = 10.0.pow(rng.float() * 6.0)
    var streak = through(rng.float(), rng.float(), rng.float() * 180.0 - 90.0, charge)
    streak.ellipse.width = rng.float() * 0.2
    streak.pixel_count = 1 + rng.below(12)
    streak.is_cut_off = rng.below(5) == 0
    if rng.below(3) == 0 { streak.rival_pixels = rng.below(streak.pixel_count + 1) }
    if streak.ellipse.width < 0.18
        and streak.pixel_count > 2
        and not streak.is_cut_off
        and 2 * streak.rival_pixels <= streak.pixel_count {
      trusted.push((streak, seen.size))
    }

    seen.push(streak)
    if rng.below(4) == 0 { seen.push(none) }
  }

  expect_plain_finding(find(seen), trusted.map(((streak, _)) => (streak, no_correction)))

  corrections = seen.map(_ => random_correction(edit rng))
  expect_plain_finding(
    find(seen, corrections),
    trusted.map(((streak, at)) => (streak, corrections[at])),
  )
}

fn expect_plain_finding(finding: Finding, trusted: [(Streak, Correction)]) {
  if plain_direction(trusted) is some((x, y)) {
    expect is_at(finding, x, y, trusted.size)
  } else {
    expect finding == if trusted.size < 2 { :too_few_streaks } else { :nearly_parallel }
  }
}

test "the most extreme streaks that are accepted give a finite direction" {
  var a = through(-179.0, 179.0, 0.0, each(1e-50, 1e60))
  var b = through(179.0, -179.0, each(0.001, 90.0), each(1e-50, 1e60))
  a.ellipse.width = each(0.0, (0.999 * 0.2).nextafter(0.0))
  b.ellipse.width = a.ellipse.width
  finding = find_direction([a, b], Selection {
    min_pixels: 2,
    max_roundness: 1.0,
    min_angle: 0.001,
    max_rival: 1.0,
  })

  expect finding is :direction(found) and found.x.is_finite() and found.y.is_finite()
}

test "a streak that can't have been measured is refused, even if it's cut off" {
  var bad = through(0.0, 0.0, 70.0)
  bad.is_cut_off = each(false, true)
  number = each(F64.nan(), F64.infinity(), -200.0, 1e300)
  match each(0..6) {
    0 => bad.ellipse.x = number
    1 => bad.ellipse.y = number
    2 => bad.ellipse.length = number
    3 => bad.ellipse.width = number
    4 => bad.ellipse.angle = number
    else => bad.charge = number
  }

  expect find([none, through(0.0, 0.0, 20.0), bad]) fails :bad_streak(2)
}

test "the first bad streak is named" {
  seen: List<Streak?> = [level_streak, none, centered(0.0, 1.0, 91.0), centered(181.0, 0.0, 45.0)]
  expect find(seen) fails :bad_streak(2)
}

test "a streak with no pixels is refused" {
  var streak = through(0.0, 0.0, 70.0)
  streak.pixel_count = 1
  expect find([streak, through(0.0, 0.0, 20.0)]) == :too_few_streaks
  streak.pixel_count = each(0, -5, Int.min_value())
  expect find([streak, through(0.0, 0.0, 20.0)]) fails :bad_streak(0)
}

test "impossible stray light refuses its event, even if the streak is cut off" {
  most = Streak {
    ..through(0.0, 0.0, 70.0),
    is_cut_off: each(false, true),
    stray_islands: Int.max_value(),
    stray_charge: 1e60,
    rival_pixels: 10,
  }

  expect find([none, most]) == :too_few_streaks

  bad = each(
    Streak { ..most, stray_islands: -1 },
    Streak { ..most, stray_charge: 0.0.nextafter(-1.0) },
    Streak { ..most, stray_charge: 1e60.nextafter(1e61) },
    Streak { ..most, stray_charge: F64.nan() },
    Streak { ..most, rival_pixels: -1 },
    Streak { ..most, rival_pixels: 11 },
  )
  expect find([none, bad]) fails :bad_streak(1)
}
