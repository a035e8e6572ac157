// Tests of the whole chain, from charges to a direction.

import random
import ./src/camera { Camera, Pixel }
import ./src/cleaning { Thresholds, clean, default_thresholds }
import ./src/direction { find_direction }
import ./src/events { centered, is_at, level_streak, upright_streak }
import ./src/honeycomb { Cell, cell, cells, hexagon, paint, spacing, steps }
import ./src/intersection { Finding }
import ./src/selection { Selection, default_selection }
import ./src/streaks { MeasureOptions, Streak, measure }

// Cleans a batch whose times are all zero, and measures it.
fn clean_and_measure(
  camera: Camera,
  take charges: List<F32>,
  main_island_only: Bool = false,
  thresholds: Thresholds = default_thresholds,
) -> List<Streak?> {
  clean(camera, thresholds, edit charges, List.filled(charges.size, F32(0)))
  measure(camera, charges, MeasureOptions { main_island_only })
}

// Takes a bright line of pixels from each telescope, with noise on every other pixel.
fn observe(camera: Camera, lines: [List<Cell>], main_island_only: Bool = false) -> Finding {
  charges = lines.flat_map(line => cells(4).map(at => if line.has(at) { F32(30) } else { F32(3) }))
  find_direction(clean_and_measure(camera, charges, main_island_only), default_selection)
}

const along_row: List<Cell> = [cell(-3, 0), cell(-2, 0), cell(-1, 0)]
const along_diagonal: List<Cell> = [cell(1, -3), cell(1, -2), cell(1, -1)]

test "two noisy images give the place that their streaks point to" {
  expect observe(hexagon(4), [along_row, [], along_diagonal]) is :direction(found)
    and (found.x - spacing).hypot(found.y) < 1e-12
}

test "an afterpulse doesn't turn a main island's axis" {
  lines = [along_row + [cell(0, 3)], along_diagonal]
  under_dark_sky = observe(hexagon(4), [along_row, along_diagonal])
  expect observe(hexagon(4), lines) != under_dark_sky
  expect observe(hexagon(4), lines, main_island_only: true) == under_dark_sky
}

// Returns an image's main island, and checks that it shows no stray light. README.md warns of the
// three images below.
fn innocent_streak(lit: [(Cell, F32)], times: [(Cell, F32)] = [], broken: [Cell] = []) -> Streak {
  camera = hexagon(6, broken)
  var charges = paint(6, lit)
  clean(camera, default_thresholds, edit charges, paint(6, times))
  seen = measure(camera, charges, MeasureOptions { main_island_only: true })
  streak = seen[0] else panic("the image is lit")
  expect streak.stray_islands == 0 and streak.stray_charge == 0.0 and streak.rival_pixels == 0
  streak
}

test "a bright afterpulse that touches a streak joins it, however late it is" {
  streak = innocent_streak(
    [(cell(-1, 0), 20.0), (cell(0, 0), 40.0), (cell(1, 0), 20.0), (cell(1, 1), 100.0)],
    times: [(cell(1, 1), 30.0)],
  )
  expect streak.pixel_count == 4 and streak.ellipse.angle.to_fixed(4) == "23.6347"
}

test "broken pixels can join a star to a streak" {
  streak = innocent_streak(
    [(cell(-3, 0), 20.0), (cell(-2, 0), 40.0), (cell(-1, 0), 20.0), (cell(-1, 3), 500.0)],
    broken: [cell(-1, 1), cell(-1, 2)],
  )
  expect streak.pixel_count == 4 and streak.ellipse.angle.to_fixed(4) == "44.8236"
}

test "a star is trusted in a telescope that missed the shower" {
  star = innocent_streak([(cell(0, 3), 500.0), (cell(1, 3), 200.0), (cell(0, 4), 100.0)])
  finding = find_direction([level_streak, upright_streak, star], default_selection)
  expect is_at(finding, -0.0567, 0.2945, 3, places: 4)
}

test "a broken pixel gives a round star an axis, which is taken for the shower's" {
  shower: List<(Cell, F32)> = [(cell(-1, -2), 20.0), (cell(0, -2), 40.0), (cell(1, -2), 20.0)]
  halo = cells(6).filter(at => steps(at, cell(-1, 2)) == 1).map(at => (at, F32(100)))
  with_star = shower + halo + [(cell(-1, 2), F32(300))]
  expect is_at(cross_with_diagonal(shower), 0.2771, -0.2771, 2, places: 4)
  expect cross_with_diagonal(with_star) == :too_few_streaks
  expect is_at(cross_with_diagonal(with_star, broken: [cell(0, 2)]), -0.02, 0.02, 2, places: 4)
}

// Returns the finding of an image's main island and a second telescope's streak.
fn cross_with_diagonal(lit: [(Cell, F32)], broken: [Cell] = []) -> Finding {
  seen = clean_and_measure(hexagon(6, broken), paint(6, lit), main_island_only: true)
  find_direction([seen[0], centered(-1.0, 1.0, -45.0)], default_selection)
}

test "a tail isn't followed over two gaps" {
  core = [0, 1, 2].map(q => (cell(q, 0), F32(30)))
  image = paint(6, core + [4, 6].map(q => (cell(q, 0), F32(12))))
  main = clean_and_measure(hexagon(6), image, main_island_only: true)[0] else panic("it's dark")
  expect main.pixel_count == 3 and not main.is_cut_off
  expect main.stray_islands == 2 and main.stray_charge == 24.0 and main.rival_pixels == 1

  all = clean_and_measure(hexagon(6), image)[0] else panic("it's dark")
  expect all.pixel_count == 5 and all.is_cut_off
}

test "a main island with a large rival, or a tail on the rim, gives no direction" {
  stray: List<Cell> = each([cell(0, 3), cell(1, 2)], [cell(-4, 2)])
  expect observe(hexagon(4), [along_row + stray, along_diagonal], main_island_only: true)
    == :too_few_streaks
}

test "a streak that reaches the edge gives no direction, even if the pixel there is broken" {
  camera = hexagon(4, broken: each(List<Cell>(), [cell(-4, 0)]))
  expect observe(camera, [along_row + [cell(-4, 0)], along_diagonal]) == :too_few_streaks
}

test "a streak that reaches the edge gives no direction if the pixel just inside is broken" {
  camera = hexagon(4, broken: each(List<Cell>(), [cell(-3, 0)]))
  row = along_row + [cell(0, 0)]
  charges = paint(4, row.map(at => (at, F32(30))) + [(cell(-4, 0), F32(9))])
    + paint(4, along_diagonal.map(at => (at, F32(30))))
  expect find_direction(clean_and_measure(camera, charges), default_selection) == :too_few_streaks
}

test "thresholds with no max_delay are refused, so they can't make a cut-off streak look whole" {
  image = paint(6, [(cell(3, 0), 50.0), (cell(4, 0), 50.0), (cell(5, 0), 50.0), (cell(6, 0), 9.0)])
  times = paint(6, [(cell(6, 0), 0.5)])
  var charges = copy image
  forgetful = Thresholds { ..default_thresholds, max_delay: each(F32(0), -F32(0)) }
  expect clean(hexagon(6), forgetful, edit charges, times) fails :bad_thresholds
  expect charges == image

  clean(hexagon(6), default_thresholds, edit charges, times)
  expect measure(hexagon(6), charges, MeasureOptions { main_island_only: true })[0] is some(streak)
    and streak.pixel_count == 4
    and streak.is_cut_off
}

// The flash is a bright core in one piece, which grows until its dim fringe is on the outer ring.
test "a flash that reaches the rim never looks whole, whichever pixels are broken" (seed: u32) {
  var rng = random.new(seed), core: List<Cell> = [cell(0, 0)], tip = cell(0, 0)
  while steps(tip, cell(0, 0)) < 4 {
    tip = cells(5).filter(at => steps(at, tip) == 1)[rng.below(6)]
    core.push(tip)
  }

  image = cells(5).map(at => {
    if core.has(at) { return F32(30) }
    if core.any(bright => steps(at, bright) == 1) { F32(7) } else { F32(0) }
  })

  one_in = each(2, 5, 20)
  broken = cells(5).filter(_ => rng.below(one_in) == 0)
  seen = clean_and_measure(hexagon(5, broken), image, main_island_only: each(false, true))[0]
  expect not (seen is some(streak) and not streak.is_cut_off)
}

test "streaks along two rows give no direction" {
  expect observe(hexagon(4), [along_row, [cell(-2, 2), cell(-1, 2), cell(0, 2)]])
    == :nearly_parallel
}

test "a round flash gives no direction" {
  expect observe(hexagon(4), [along_row, cells(1)]) == :too_few_streaks
}

test "a round flash gives no direction, even under the loosest selection" {
  middle = each(cells(2))
  flash = cells(4).filter(at => steps(at, middle) <= 1)
  charges = [along_row, flash].flat_map(lit => paint(4, lit.map(at => (at, F32(30)))))
  selection = Selection { ..default_selection, max_roundness: 1.0 }
  expect find_direction(measure(hexagon(4), charges), selection) == :too_few_streaks
}

// Light that looks the same after a third of a turn is exactly round. The positions have been
// stored as floats, as they often are in a pipeline's files.
test "no round flash has an axis, wherever it is and however the camera is turned" (seed: u32) {
  var rng = random.new(seed), lit = List<(Cell, F32)>()
  (q, r) = (rng.below(5) - 2, rng.below(5) - 2)
  for arm in [cell(1, 0), cell(0, 1), cell(1, 1), cell(2, 0)] {
    charge = F32(10.0.pow(rng.float() * 4.0))
    for at in [arm, cell(-arm.q - arm.r, arm.q), cell(arm.r, -arm.q - arm.r)] {
      lit.push((cell(q + at.q, r + at.r), charge))
    }
  }

  turn = rng.float() * 7.0
  pixels = honeycomb.pixels(7).map(it => Pixel {
    x: F32(it.x * turn.cos() - it.y * turn.sin()),
    y: F32(it.x * turn.sin() + it.y * turn.cos()),
  })

  charges = paint(7, lit) + paint(7, along_row.map(at => (at, F32(30))))
  selection = Selection { min_pixels: 2, max_roundness: 1.0, min_angle: 0.001, max_rival: 1.0 }
  expect find_direction(measure(Camera.new(pixels, spacing), charges), selection)
    == :too_few_streaks
}

// Checks that images with these charges in the camera's middle are never refused further on.
fn expect_sound_finding(camera: Camera, images: [[F32; 7]]) {
  charges = images.flat_map(image => paint(2, List.filled_by(7, at => (cells(1)[at], image[at]))))
  least = F32.from_bits(1)
  thresholds = Thresholds { bright: least, dim: least, max_delay: least }
  main_island_only = each(false, true)
  seen = clean_and_measure(camera, charges, main_island_only, thresholds)

  selection = Selection { min_pixels: 2, max_roundness: 1.0, min_angle: 0.001, max_rival: 1.0 }
  finding = find_direction(seen, selection)
  expect if finding is :direction(found) {
    found.x.is_finite() and found.y.is_finite()
  } else {
    true
  }
}

test "any finite charges give a finite direction or none" (images: [[F32; 7]]) {
  if images.all(image => image.all(charge => charge.is_finite())) {
    expect_sound_finding(hexagon(2), images)
  } else {
    expect expect_sound_finding(hexagon(2), images) fails BadBatch.bad_charge(_)
  }
}

test "the most extreme charges and cameras give a finite direction or none" {
  scale = each(1e-100, 1.0, 280.0)
  a = each(F32.max_value(), F32.from_bits(1))
  b = each(F32.max_value(), F32.from_bits(1))
  expect_sound_finding(hexagon(2, apart: spacing * scale), [
    [a, 0, 0, b, 0, 0, a],
    [0, 0, b, b, a, 0, 0],
    [a; 7],
  ])
}

// Returns the widest camera that there can be: two pixels in each corner of the view. All eight are
// on its edge, and they come before the seven in its middle.
fn four_corners() -> Camera {
  corners = [(-90.0, -90.0), (90.0, 90.0), (-90.0, 90.0), (90.0, -90.0)]
  pairs = corners.flat_map(((x, y)) => [Pixel { x, y }, Pixel { x: x - x / 90.0, y }])
  Camera.new(pairs + honeycomb.pixels(1, apart: 1.0), 1.0)
}

// Checks that an event has the same finding with and without the cut-off streaks of this batch. A
// number out of range would refuse the event. No proof rules that out, since the prover can't
// follow `hypot` or `atan2`.
fn expect_no_part(camera: Camera, charges: [F32]) {
  whole = measure(
    hexagon(4),
    [along_row, along_diagonal].flat_map(line => paint(4, line.map(at => (at, F32(30))))),
  )
  finding = find_direction(whole, default_selection)
  expect finding is :direction(_)
  for main_island_only in [false, true] {
    cut_off = measure(camera, charges, MeasureOptions { main_island_only })
    expect find_direction(cut_off + whole, default_selection) == finding
  }
}

test "the longest cut-off streaks that can be measured don't refuse their event" {
  levels = [F32(0), F32.from_bits(1), F32(1), F32.max_value()]
  charges = List.filled_by(4, _ => each(levels)).flat_map(charge => [charge, F32(0)])
  expect_no_part(four_corners(), charges + List.filled(7, F32(0)))
}

test "a cut-off streak never refuses its event, whatever its charges and camera" (seed: u32) {
  var rng = random.new(seed)
  scale = each(1e-155, 1.0, 560.0)
  small = hexagon(1, apart: spacing * scale)
  for camera in [small, four_corners()] {
    // The wide camera's middle stays dark, so that its streaks are long.
    size = camera.pixel_count()
    bits = List.filled_by(20 * size, at => if at % size < 8 {
      rng.below(F32.infinity().bits())
    } else {
      0
    })

    expect_no_part(camera, bits.map(it => F32.from_bits(u32(it))))
  }
}
