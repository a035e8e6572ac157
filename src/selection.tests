import ./direction { find_direction }
import ./events { find, is_at, level_streak, through, upright_streak }

test "a streak that's cut off, tiny or round is left out" {
  var bad = through(1.0, 1.0, -45.0, charge: 1e6)
  match each(0, 1, 2) {
    0 => bad.is_cut_off = true
    1 => bad.pixel_count = 2
    else => bad.ellipse.width = 0.19
  }

  expect find([through(0.0, 0.0, 20.0), bad]) == :too_few_streaks
  expect is_at(find([through(0.0, 0.0, 20.0), bad, through(0.0, 0.0, 70.0)]), 0.0, 0.0, 2)
}

test "by default a streak needs 3 pixels, and a width under 0.9 of its length" {
  var least = through(0.0, 0.0, 70.0)
  least.pixel_count = 3
  least.ellipse.length = 1.0
  least.ellipse.width = 0.9.nextafter(0.0)
  expect is_at(find([through(0.0, 0.0, 20.0), least]), 0.0, 0.0, 2)

  if each(true, false) { least.pixel_count = 2 } else { least.ellipse.width = 0.9 }
  expect find([through(0.0, 0.0, 20.0), least]) == :too_few_streaks
}

test "no selection trusts a streak whose width is 0.999 of its length" {
  var round = through(0.0, 0.0, 70.0)
  round.ellipse.width = each(0.999 * 0.2, 0.2.nextafter(0.0), 0.2)
  selection = Selection { ..default_selection, max_roundness: 1.0 }
  expect find_direction([through(0.0, 0.0, 20.0), round], selection) == :too_few_streaks
}

test "a selection that would let parallel or round streaks through is refused" {
  selection = each(
    Selection { ..default_selection, min_angle: 0.0 },
    Selection { ..default_selection, min_angle: F64.nan() },
    Selection { ..default_selection, min_angle: 91.0 },
    Selection { ..default_selection, max_roundness: 1.1 },
    Selection { ..default_selection, max_roundness: 0.0 },
    Selection { ..default_selection, min_pixels: 1 },
  )
  expect find_direction([], selection) fails :bad_selection
}

test "a selection's limits include their ends, and nothing beyond" {
  (end, beyond) = each((0.001, 0.001.nextafter(0.0)), (90.0, 90.0.nextafter(91.0)))
  selection = Selection { min_pixels: 2, max_roundness: 1.0, min_angle: end, max_rival: 1.0 }
  expect find_direction([], selection) == :too_few_streaks
  expect find_direction([], Selection { ..selection, min_angle: beyond }) fails :bad_selection
  expect find_direction([], Selection {
    ..selection,
    max_roundness: 1.0.nextafter(2.0),
  }) fails :bad_selection
}

// Returns two streaks that point to (0, 0). The second has this rival.
fn with_rival(rival_pixels: Int, pixel_count: Int = 6) -> List<Streak?> {
  [(level_streak, 1), (upright_streak, rival_pixels)].map(((streak, rival)) => some(Streak {
    ..streak,
    pixel_count,
    stray_islands: 1,
    stray_charge: 50.0,
    rival_pixels: rival,
  }))
}

fn allowing(max_rival: F64) -> Selection { Selection { ..default_selection, max_rival } }

test "by default a rival may have half of the streak's pixels" {
  expect is_at(find(with_rival(3)), 0.0, 0.0, 2)
  expect find(with_rival(4)) == :too_few_streaks
  expect is_at(find_direction(with_rival(each(4, 6)), allowing(1.0)), 0.0, 0.0, 2)
  expect find(with_rival(7)) fails :bad_streak(1)
}

test "a rival that's right at the limit is trusted, and one more pixel isn't" {
  percent = each(1..100)
  selection = allowing("0.{percent.zero_pad(2)}".to_float() else panic("it's a number"))
  expect find_direction(with_rival(percent, 100), selection) is :direction(_)
  expect find_direction(with_rival(percent + 1, 100), selection) == :too_few_streaks
  expect find_direction(with_rival(63, 90), allowing(0.7)) is :direction(_)
}

test "a tiny max_rival trusts just the streaks that have no rival" {
  seen = with_rival(0) + [through(0.0, 0.0, 20.0)]
  expect is_at(find_direction(seen, allowing(each(1e-9, 0.0.nextafter(1.0)))), 0.0, 0.0, 2)
}

test "a rival is judged at the largest pixel count too" {
  most = Int.max_value()
  expect find(with_rival(each(0, most / 2), most)) is :direction(_)
  expect find(with_rival(most, most)) == :too_few_streaks
}

test "max_rival has to be above 0 and at most 1" {
  max_rival = each(0.0, -0.1, 1.1, F64.nan(), 0.0.nextafter(-1.0), 1.0.nextafter(2.0))
  expect find_direction(with_rival(3), allowing(max_rival)) fails :bad_selection
}

test "a selection with no max_rival is refused, and a tiny one allows no rival" {
  with_afterpulse = Streak {
    ..upright_streak,
    stray_islands: 1,
    stray_charge: 12.0,
    rival_pixels: 1,
  }

  seen: List<Streak?> = [level_streak, with_afterpulse]
  expect is_at(find(seen), 0.0, 0.0, 2)
  expect find_direction(seen, allowing(each(0.0, -0.0))) fails :bad_selection
  expect find_direction(seen, allowing(1e-9)) == :too_few_streaks
  expect is_at(find_direction([level_streak, upright_streak], allowing(1e-9)), 0.0, 0.0, 2)
}
