import ./direction { find_direction }
import ./events { centered, find, is_at, level_streak, through, upright_streak }
import ./selection { Selection, default_selection }
import ./streaks { Streak }

const slanted_streak = centered(1.0, 0.0, 45.0)

fn moved(x: F64, y: F64, turn: F64 = 0.0) -> Correction { Correction { x, y, turn } }
fn turned(turn: F64) -> Correction { moved(0.0, 0.0, turn) }

test "an empty list corrects nothing, and nor do zeros" {
  corrections: List<Correction> = each([], [no_correction, no_correction])
  expect is_at(find([level_streak, upright_streak], corrections), 0.0, 0.0, 2)
}

test "a correction moves its streak's center" {
  finding = find([level_streak, upright_streak], [moved(0.3, 0.1), moved(-0.2, 0.4)])
  expect is_at(finding, -0.2, 0.1, 2)
}

test "a correction turns its streak before it moves it, and may turn it past 90" {
  finding = find([level_streak, upright_streak], [no_correction, moved(0.5, 0.5, turn: 5.0)])
  expect is_at(finding, 0.5437, 0.0, 2, places: 4)
}

test "a correction turns its streak about (0, 0)" {
  seen: List<Streak?> = [centered(0.0, 1.0, 0.0), centered(2.0, 0.0, 90.0)]
  expect is_at(find(seen), 2.0, 1.0, 2)
  expect is_at(find(seen, [moved(0.1, 0.0, turn: 3.0); 2]), 2.0449, 1.1033, 2, places: 4)
}

test "each telescope keeps its own correction when others are left out" {
  seen: List<Streak?> = [
    none,
    level_streak,
    Streak { ..slanted_streak, is_cut_off: true },
    upright_streak,
  ]
  corrections = [moved(1.0, 1.0, 5.0), moved(0.3, 0.1), moved(-1.0, -1.0, -5.0), moved(-0.2, 0.4)]
  expect is_at(find(seen, corrections), -0.2, 0.1, 2)
}

test "pairs are weighted by their corrected axes" {
  seen: List<Streak?> = [level_streak, upright_streak, slanted_streak]
  expect is_at(find(seen), 0.25, -0.25, 3)

  finding = find(seen, [no_correction, no_correction, turned(5.0)])
  expect is_at(finding, 0.2708, -0.2273, 3, places: 4)
}

test "corrections never bring in a pair that was nearly parallel" {
  expect find([level_streak, centered(0.0, 1.0, 9.0)], [turned(-5.0), turned(5.0)])
    == :nearly_parallel
}

test "axes that are nearly parallel once corrected give no direction" {
  (a, b) = each((0.0, 10.0), (85.0, -85.0))
  seen: List<Streak?> = [centered(-1.0, 0.0, a), centered(0.0, 1.0, b)]
  expect find(seen) is :direction(_)

  turn = each(0.001, 4.999, 5.0)
  expect find(seen, [turned(turn), turned(-turn)]) == :nearly_parallel
}

test "a pair that's nearly parallel once corrected isn't averaged in with the others" {
  // The first two end up 2 degrees apart, and meet the third at (0, -1) and (0, 1).
  seen: List<Streak?> = [centered(0.0, 0.0, 6.0), centered(0.0, 0.0, -6.0), upright_streak]
  corrections = [moved(0.0, -1.0, turn: -5.0), moved(0.0, 1.0, turn: 5.0), no_correction]
  expect is_at(find(seen, corrections), 0.0, 0.0, 3)
}

test "axes that are turned past each other still cross, even across the vertical" {
  (a, b) = each((-1.0, 1.0), (89.0, -89.0))
  seen: List<Streak?> = [through(0.0, 0.0, a), through(0.0, 0.0, b)]
  selection = Selection { ..default_selection, min_angle: 2.0 }
  corrections = [moved(0.1, 0.2, turn: 5.0), moved(0.1, 0.2, turn: -5.0)]
  expect is_at(find_direction(seen, selection, corrections), 0.1, 0.2, 2)
}

test "equal turns keep a pair that's exactly 10 degrees apart" {
  (a, b) = each((0.0, 10.0), (30.0, 40.0), (85.0, -85.0))
  correction = moved(0.1, 0.2, turn: F64(each(-50..51)) / 10.0)
  finding = find([through(0.0, 0.0, a), through(0.0, 0.0, b)], [correction; 2])
  expect is_at(finding, 0.1, 0.2, 2)
}

test "the most extreme corrections give a finite direction, though the centers leave their range" {
  a = Streak { ..centered(-180.0, 180.0, 90.0), charge: each(1e-50, 1e60) }
  (angle, turn) = each((0.0, -5.0), (89.998, 5.0), (-80.002, -5.0), (-79.998, -5.0))
  b = Streak { ..centered(180.0, -180.0, angle), charge: each(1e-50, 1e60) }
  selection = Selection { ..default_selection, min_angle: 0.001 }
  finding = find_direction([a, b], selection, [moved(-1.0, 1.0, 5.0), moved(1.0, -1.0, turn)])
  expect finding is :direction(found) and found.x.is_finite() and found.y.is_finite()
}

test "a correction's limits include their ends, and nothing beyond" {
  sign = each(-1.0, 1.0)
  var correction = moved(sign, sign, turn: sign * 5.0)
  expect find([none], [correction]) == :too_few_streaks

  beyond = each(1.0.nextafter(2.0), F64.infinity(), F64.nan())
  match each(0..3) {
    0 => correction.x *= beyond
    1 => correction.y *= beyond
    else => correction.turn *= beyond
  }

  expect find([none], [correction]) fails :bad_correction(0)
}

test "a list of corrections of the wrong length is refused" {
  corrections = List.filled(each(1, 3), each(no_correction, turned(6.0)))
  expect find([level_streak, upright_streak], corrections) fails :wrong_correction_count
  expect find([], corrections) fails :wrong_correction_count
}

test "the first bad correction is named, even if its telescope saw nothing" {
  bad = each(moved(1.01, 0.0), moved(0.0, -1.01), turned(5.01), moved(F64.nan(), 0.0))
  seen: List<Streak?> = [level_streak, upright_streak, none]
  expect find(seen, [no_correction, no_correction, bad]) fails :bad_correction(2)
  expect find(seen, [no_correction, bad, bad]) fails :bad_correction(1)
}

test "a bad selection or streak is reported ahead of the corrections" {
  bad = each(moved(1.01, 0.0), moved(0.0, -1.01), turned(5.01), moved(F64.nan(), 0.0))
  corrections: List<Correction> = each([no_correction, no_correction, bad], [no_correction])
  seen: List<Streak?> = [level_streak, centered(0.0, 1.0, 91.0), none]
  expect find(seen, corrections) fails :bad_streak(1)
  selection = Selection { ..default_selection, max_rival: 2.0 }
  expect find_direction(seen, selection, corrections) fails :bad_selection
}
