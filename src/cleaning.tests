import random
import ./batch { Place }
import ./honeycomb { Cell, cell, cells, hexagon, paint, steps }

// Cleans an image in which only the middle row has light, and returns that row's first pixels.
fn clean_row(charges: [F32], times: [F32], broken: [Int] = []) -> List<F32> {
  camera = hexagon(2, broken.map(at => cell(at - 2, 0)))
  start = 7
  var image = List.filled(19, F32(0)), image_times = List.filled(19, F32(0))
  image[start..start + charges.size].copy_from(charges)
  image_times[start..start + times.size].copy_from(times)
  clean(camera, default_thresholds, edit image, image_times)
  copy image[start..start + charges.size]
}

test "a dim pixel survives beside a bright one, and doesn't pass that on" {
  expect clean_row([6.1, 20.3, 7.7, 8.0, 9.0], []) == [6.1, 20.3, 7.7, 0.0, 0.0]
}

test "a bright pixel survives alone, and whenever it arrived" {
  expect clean_row([0.0, 12.0, 0.0, 30.0, 40.0], [0.0, 99.0, 0.0, -50.0, 50.0])
    == [0.0, 12.0, 0.0, 30.0, 40.0]
}

test "noise is zeroed even beside a bright pixel" {
  expect clean_row([4.999, 20.0, -7.0], []) == [0.0, 20.0, 0.0]
}

test "each threshold includes its own value" {
  expect clean_row([5.0, 10.0, 5.0], [28.0, 30.0, 32.0]) == [5.0, 10.0, 5.0]
  expect clean_row([5.0, 10.0, 5.0], [27.99, 30.0, 32.01]) == [0.0, 10.0, 0.0]
  expect clean_row([5.0, 9.999, 5.0], []) == [0.0, 0.0, 0.0]
}

test "a tiny max_delay keeps just the dim pixels that arrive with a bright neighbor" {
  var charges = paint(6, [(cell(0, 0), 20.0), (cell(-1, 0), 6.0), (cell(1, 0), 6.0)])
  strictest = Thresholds { ..default_thresholds, max_delay: 1e-9 }
  clean(hexagon(6), strictest, edit charges, paint(6, [(cell(1, 0), 0.5)]))
  expect charges == paint(6, [(cell(0, 0), 20.0), (cell(-1, 0), 6.0)])
}

test "one neighbor has to be both bright and close in time" {
  expect clean_row([20.0, 6.0, 6.0], [9.0, 0.0, 0.0]) == [20.0, 0.0, 0.0]
  expect clean_row([20.0, 6.0, 20.0], [9.0, 0.0, 0.0]) == [20.0, 6.0, 20.0]
}

test "a broken pixel supports neither neighbor, and is zeroed whatever it holds" {
  reading = each(F32(500), F32(6), F32.nan(), F32.infinity())
  expect clean_row([6.0, reading, 6.0], [], broken: [1]) == [0.0, 0.0, 0.0]
  expect clean_row([20.0, reading, 20.0], [], broken: [1]) == [20.0, 0.0, 20.0]
}

test "a time that isn't finite is close to no other" {
  time = each(F32.nan(), F32.infinity())
  expect clean_row([6.0, 20.0, 6.0], [0.0, time, time]) == [0.0, 20.0, 0.0]
}

// Cleans an image that has 20 in pixel 63 and 6 in pixel 64, and returns those two.
fn clean_pair(bright_time: F32, dim_time: F32) -> List<F32> {
  var charges = paint(6, [(cell(0, 0), 20.0), (cell(1, 0), 6.0)])
  times = paint(6, [(cell(0, 0), bright_time), (cell(1, 0), dim_time)])
  clean(hexagon(6), default_thresholds, edit charges, times)
  copy charges[63..65]
}

test "times are subtracted as floats, so 2.3 and 4.3 are just over 2 ns apart" {
  expect clean_pair(2.5, 4.5) == [20.0, 6.0]
  expect clean_pair(2.3, 4.3) == [20.0, 0.0]
}

test "the limit on times includes its ends, and nothing beyond" {
  expect clean_pair(1_000_000.0, 999_998.0) == [20.0, 6.0]
  expect clean_pair(-1_000_000.0, -999_970.0) == [20.0, 0.0]
  expect clean_pair(1e9, F32(1e9 + 30.0)) fails :bad_time(Place { image: 0, pixel: 63 })
  expect clean_pair(1_000_000.0, 1_000_001.0) fails :bad_time(Place { image: 0, pixel: 64 })
  expect clean_pair(0.0, -1_000_001.0) fails :bad_time(Place { image: 0, pixel: 64 })

  beyond = each(F32(1), F32(-1)) * each(F32(1_000_000.0625), F32.max_value())
  expect clean_pair(0.0, beyond) fails :bad_time(Place { image: 0, pixel: 64 })
}

test "a broken or faint pixel may hold any time, and so may any pixel if it isn't finite" {
  camera = hexagon(6, broken: [cell(0, 1)])
  image =
    paint(6, [(cell(0, 0), 20.0), (cell(1, 0), 4.9), (cell(-1, 0), 6.0), (cell(0, 1), 4095.0)])
  not_finite = each(F32.infinity(), -F32.infinity(), F32.nan())
  times = paint(6, [(cell(1, 0), 1e30), (cell(-1, 0), not_finite), (cell(0, 1), 1e30)])
  var charges = copy image
  clean(camera, default_thresholds, edit charges, times)
  expect charges == paint(6, [(cell(0, 0), 20.0)])

  charges = copy image
  charges[64] = 5.0
  expect clean(camera, default_thresholds, edit charges, times) fails :bad_time(Place {
    image: 0,
    pixel: 64,
  })
}

// Returns why a batch is refused, and checks that it's left as it was.
fn refusal(camera: Camera, thresholds: Thresholds, charges: [F32], times: [F32]) -> BadBatch? {
  var after = copy charges
  clean(camera, thresholds, edit after, times) catch problem {
    expect after.map(charge => charge.bits()) == charges.map(charge => charge.bits())
    return problem
  }

  none
}

test "the first bad time is named, unless the batch has any other fault" {
  (camera, usual) = (hexagon(6), default_thresholds)
  image = paint(6, [(cell(0, 0), 20.0), (cell(1, 0), 6.0), (cell(2, 0), 3.0)])
  var charges = image + image + image
  times = List.filled(127, F32(0)) + List.filled(2 * 127, F32(1e9))
  expect refusal(camera, usual, charges, times) == :bad_time(Place { image: 1, pixel: 63 })
  expect refusal(camera, usual, charges[..300], times[..300]) == :partial_image
  expect refusal(camera, usual, charges[..254], times) == :sizes_differ
  expect refusal(camera, Thresholds { ..usual, max_delay: 0.0 }, charges, times) == :bad_thresholds

  charges[2 * 127 + 62] = F32.nan()
  expect refusal(camera, usual, charges, times) == :bad_charge(Place { image: 2, pixel: 62 })
}

test "a batch is refused for its thresholds, then its count of times, then a partial image" {
  (camera, usual) = (hexagon(6), default_thresholds)
  var charges = List.filled(128, F32(3))
  charges[0] = F32.nan()
  times = List.filled(128, F32(0))
  dim_above_bright = Thresholds { ..usual, dim: 11.0 }
  expect refusal(camera, dim_above_bright, charges, times[..127]) == :bad_thresholds
  expect refusal(camera, usual, charges, times[..127]) == :sizes_differ
  expect refusal(camera, usual, charges, times) == :partial_image
}

test "an empty batch is accepted" {
  var charges = List<F32>()
  expect clean(hexagon(1), default_thresholds, edit charges, []) succeeds
}

test "a bad charge in a later image leaves the whole batch as it was" {
  var charges = List.filled(21, F32(1))
  charges[18] = each(F32.nan(), F32.infinity(), -F32.infinity())
  before = copy charges
  expect clean(
    hexagon(1),
    default_thresholds,
    edit charges,
    List.filled(21, F32(0)),
  ) fails :bad_charge(Place { image: 2, pixel: 4 })
  expect charges.map(charge => charge.bits()) == before.map(charge => charge.bits())
}

test "a batch of the wrong size is refused" {
  var charges = List.filled(8, F32(1))
  expect clean(
    hexagon(1),
    default_thresholds,
    edit charges,
    List.filled(8, F32(0)),
  ) fails :partial_image
  expect clean(
    hexagon(1),
    default_thresholds,
    edit charges[..7],
    List.filled(14, F32(0)),
  ) fails :sizes_differ
}

test "thresholds that make no sense are refused" {
  thresholds = each(
    Thresholds { bright: 5.0, dim: 10.0, max_delay: 2.0 },
    Thresholds { bright: 10.0, dim: 0.0, max_delay: 2.0 },
    Thresholds { bright: 10.0, dim: 5.0, max_delay: -1.0 },
    Thresholds { bright: F32.infinity(), dim: 5.0, max_delay: 2.0 },
    Thresholds { bright: 10.0, dim: F32.nan(), max_delay: 2.0 },
    Thresholds { bright: 10.0, dim: 5.0, max_delay: F32.infinity() },
  )
  var charges = paint(1, [])
  expect clean(hexagon(1), thresholds, edit charges, paint(1, [])) fails :bad_thresholds
}

// The model starts from a dark image, and has each bright pixel light itself and its neighbors.
fn plain_clean(grid: [Cell], broken: [Cell], charges: [F32], times: [F32]) -> List<F32> {
  var kept = List.filled(grid.size, F32(0))
  for core, here in grid {
    if broken.has(here) or charges[core] < 10.0 { continue }

    for at, there in grid {
      is_close = times[core] - 2.0 <= times[at] <= times[core] + 2.0
      if steps(here, there) <= 1 and is_close and charges[at] >= 5.0 and not broken.has(there) {
        kept[at] = charges[at]
      }
    }
  }

  kept
}

test "a batch is cleaned as the plain model cleans each image, and only once" (seed: u32) {
  var rng = random.new(seed), broken = List<Cell>()
  grid = cells(3)
  for at in grid {
    if rng.below(6) == 0 { broken.push(at) }
  }

  var charges = List<F32>(), times = List<F32>(), expected = List<F32>()
  for _ in 0..3 {
    start = charges.size
    for _ in grid {
      charges.push(F32(rng.below(28) - 4) / 2.0)
      times.push(F32(rng.below(8)))
    }

    expected.append(plain_clean(grid, broken, charges[start..], times[start..]))
  }

  camera = hexagon(3, broken)
  for _ in 0..2 {
    clean(camera, default_thresholds, edit charges, times)
    expect charges == expected
  }
}

test "an image that's nearly all noise is cleaned as the plain model says, wherever its light is" {
  grid = cells(4)
  var charges = List.filled(grid.size, F32(4.9))
  times = List.filled(grid.size, F32(0))
  at = each(1..grid.size)
  charges[at - 1..at + 1].copy_from(each([F32(5), F32(10)], [F32(10), F32(5)]))
  expected = plain_clean(grid, [], charges, times)
  clean(hexagon(4), default_thresholds, edit charges, times)
  expect charges == expected
}

test "a batch is refused for the time that a plain search finds, whatever is dim" (seed: u32) {
  var rng = random.new(seed)
  grid = cells(3)
  broken = grid.filter(_ => rng.below(6) == 0)
  thresholds = Thresholds { ..default_thresholds, dim: F32(1 + rng.below(10)) }
  odd_times: [F32; 6] = [1e6, -1e6, 1_000_001.0, -1e30, F32.infinity(), F32.nan()]
  charges = List.filled_by(3 * grid.size, _ => F32(rng.below(14) - 2))
  times = charges.map(_ => if rng.below(20) == 0 { odd_times[rng.below(6)] } else { F32(0) })

  var expected: BadBatch? = none
  for at, time in reverse times {
    place = Place { image: at / grid.size, pixel: at % grid.size }
    is_used = charges[at] >= thresholds.dim and not broken.has(grid[place.pixel])
    if is_used and time.is_finite() and not -1e6 <= time <= 1e6 { expected = :bad_time(place) }
  }

  expect refusal(hexagon(3, broken), thresholds, charges, times) == expected
}
