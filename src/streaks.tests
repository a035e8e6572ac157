import random
import ./batch { Place }
import ./honeycomb { Cell, cell, cells, hexagon, paint, spacing, steps }

fn streak_of(lit: [(Cell, F32)], broken: [Cell] = []) -> Streak {
  measure(hexagon(3, broken), paint(3, lit))[0] else panic("the image is dark")
}

test "a streak along the honeycomb's diagonal" {
  streak = streak_of([(cell(1, -1), 10.0), (cell(1, 0), 20.0), (cell(1, 1), 10.0)])
  expect streak.charge == 40.0 and streak.pixel_count == 3 and not streak.is_cut_off

  Ellipse { x, y, length, width, angle } = streak.ellipse
  expect (x - spacing).abs() < 1e-12 and y.abs() < 1e-12
  expect (length - spacing * 0.5.sqrt()).abs() < 1e-12 and width < 1e-8
  expect (angle - 60.0).abs() < 1e-9
}

test "a bright shower's pixels count by their whole charges" {
  streak = streak_of([(cell(0, 0), 45_000.0), (cell(1, 0), 5000.0)])
  expect streak.charge == 50_000.0 and streak.pixel_count == 2
  expect (streak.ellipse.x - 0.1 * spacing).abs() < 1e-12
  expect (streak.ellipse.length - 0.3 * spacing).abs() < 1e-12
}

// The model takes its moments about the camera's middle, and checks the ellipse by turning it back
// into those, so it shares no formula with `fit`.
test "a streak has the moments of its working pixels, however bright they are" (seed: u32) {
  var rng = random.new(seed), broken = List<Cell>(), charges = List<F32>(), lit = List<Spot>()
  for at, pixel in honeycomb.pixels(9) {
    charge = if rng.below(4) == 0 { F32(0) } else { F32(10.0.pow(rng.float() * 7.0 - 2.0)) }
    charges.push(charge)
    if rng.below(10) == 0 {
      broken.push(cells(9)[at])
    } else if charge != 0.0 {
      lit.push(Spot { x: pixel.x, y: pixel.y, charge })
    }
  }

  streak = measure(hexagon(9, broken), charges)[0] else panic("the image is dark")
  expect streak.pixel_count == lit.size and streak.charge == lit.sum(spot => spot.charge)

  Ellipse { x, y, length, width, angle } = streak.ellipse
  (cos, sin) = (angle.to_radians().cos(), angle.to_radians().sin())
  (along, across) = (length * length, width * width)
  expect width <= length
  expect has_mean(lit, spot => spot.x, x) and has_mean(lit, spot => spot.y, y)
  expect has_mean(lit, spot => spot.x * spot.x, x * x + along * cos * cos + across * sin * sin)
  expect has_mean(lit, spot => spot.y * spot.y, y * y + along * sin * sin + across * cos * cos)
  expect has_mean(lit, spot => spot.x * spot.y, x * y + (along - across) * cos * sin)
}

fn has_mean(spots: [Spot], value: fn(Spot) -> F64, mean: F64) -> Bool {
  (spots.sum(spot => spot.charge * value(spot)) / spots.sum(spot => spot.charge) - mean).abs()
    < 1e-12
}

test "each image of a batch is measured by itself" {
  batch = paint(3, [(cell(3, 0), 11.0), (cell(2, 0), 6.0)])
    + paint(3, [])
    + paint(3, [(cell(0, 0), 12.0)])
  found = measure(hexagon(3), batch)
  expect found.map(streak => streak?.charge) == [17.0, none, 12.0]
  expect found.map(streak => streak?.is_cut_off) == [true, none, false]
  expect measure(hexagon(3), []).is_empty()
}

test "one pixel in the outer ring cuts a streak off" {
  for at in cells(3) {
    expect streak_of([(cell(0, 1), 99.0), (at, 5.0)]).is_cut_off == (steps(at, cell(0, 0)) == 3)
  }
}

test "a streak that leaves over a broken part of the edge is cut off" {
  lit = [(cell(0, 0), F32(20)), (cell(1, 0), F32(20))]
  expect streak_of(lit, broken: [cell(2, 0), cell(3, 0)]).is_cut_off
  expect streak_of(lit, broken: [cell(2, 0)]).is_cut_off
  expect not streak_of(lit, broken: [cell(0, 1)]).is_cut_off
}

test "broken pixels and negative charges are no part of a streak" {
  lit = [(cell(0, 0), F32(20)), (cell(1, 0), F32(8))]
  extra = [(cell(-3, 0), each(F32(500), F32.nan())), (cell(0, 3), F32(-2))]
  expect streak_of(lit[..] + extra, broken: [cell(-3, 0)]) == streak_of(lit)
}

test "a bad batch is refused" {
  expect measure(hexagon(1), [1.0]) fails :partial_image
  expect measure(hexagon(1), paint(1, [(cell(0, 0), F32.nan())])) fails :bad_charge(Place {
    image: 0,
    pixel: 3,
  })
}

test "a refusal doesn't blame a broken pixel" {
  charges = paint(1, [(cell(-1, 0), F32.nan()), (cell(0, 0), F32.nan())])
  expect measure(hexagon(1, [cell(-1, 0)]), charges) fails :bad_charge(Place { image: 0, pixel: 3 })
}

const main_island = MeasureOptions { main_island_only: true }
const shower: List<(Cell, F32)> = [(cell(-1, 0), 20.0), (cell(0, 0), 40.0), (cell(1, 0), 20.0)]
const star_and_afterpulse: List<(Cell, F32)> = [(cell(0, 4), 500.0), (cell(-6, 0), 12.0)]

// Returns a camera of six rings, with a spacing of 1.
fn unit_camera(broken: [Cell] = []) -> Camera { hexagon(6, broken, apart: 1.0) }

fn main_streak(lit: [(Cell, F32)], broken: [Cell] = []) -> Streak {
  measure(unit_camera(broken), paint(6, lit), main_island)[0] else panic("the image is dark")
}

fn middle_row(places: [Int], charge: F32) -> List<(Cell, F32)> {
  places.map(q => (cell(q, 0), charge))
}

fn Streak.is_at(self, x: F64, y: F64) -> Bool { (@ellipse.x - x).hypot(@ellipse.y - y) < 5e-5 }

fn Streak.strays(self) -> (Int, F64, Int) { (@stray_islands, @stray_charge, @rival_pixels) }

test "a star and an afterpulse are left out of the main island" {
  streak = main_streak(shower + star_and_afterpulse)
  expect streak.ellipse == Ellipse { x: 0.0, y: 0.0, length: 0.5.sqrt(), width: 0.0, angle: 0.0 }
  expect streak.charge == 80.0 and streak.pixel_count == 3 and not streak.is_cut_off
  expect streak.strays() == (2, 512.0, 1)
}

test "without main_island_only, a star and an afterpulse are part of the streak" {
  streak = measure(unit_camera(), paint(6, shower + star_and_afterpulse))[0] else panic("it's dark")
  expect streak.charge == 592.0 and streak.pixel_count == 5 and streak.is_cut_off
  expect streak.strays() == (0, 0.0, 0)
}

test "in an image that wasn't cleaned, any charge above zero is light" {
  image = paint(6, shower + [(cell(0, 3), F32(0.5)), (cell(6, 0), F32(-3))])
  all = measure(hexagon(6), image)[0] else panic("the image is dark")
  expect all.pixel_count == 4 and all.charge == 80.5 and not all.is_cut_off

  main = measure(hexagon(6), image, main_island)[0] else panic("the image is dark")
  expect main.pixel_count == 3 and main.charge == 80.0 and main.strays() == (1, 0.5, 1)
}

test "a tie goes to the greater charge, and then to the island that's listed first" {
  ends = [(cell(-2, 3), F32(20)), (cell(0, 3), F32(20))]
  brighter = main_streak(shower + ends + [(cell(-1, 3), F32(41))])
  expect brighter.is_at(0.5, 2.5981) and brighter.charge == 81.0
  expect brighter.strays() == (1, 80.0, 3)

  first = main_streak(shower + ends + [(cell(-1, 3), F32(40))])
  expect first.ellipse == main_streak(shower).ellipse and first.strays() == (1, 80.0, 3)
}

test "a broken pixel that's listed first wins no tie" {
  lit = [(cell(-3, 0), F32(20)), (cell(2, 1), F32(20))]
  expect main_streak(lit, broken: [cell(2, -1), cell(2, 0)]).is_at(-3.0, 0.0)
}

test "dead pixels don't split a streak, but a dark one does" {
  lit = middle_row([-1, 0, 3], 20.0)
  joined = main_streak(lit + middle_row([1, 2], 4095.0), broken: [cell(1, 0), cell(2, 0)])
  expect joined.is_at(0.6667, 0.0) and (joined.ellipse.length - 1.6997).abs() < 5e-5
  expect joined.charge == 60.0 and joined.pixel_count == 3 and not joined.is_cut_off
  expect joined.strays() == (0, 0.0, 0)

  split = main_streak(lit + middle_row([1], 4095.0), broken: [cell(1, 0)])
  expect split.is_at(-0.5, 0.0) and split.charge == 40.0 and split.pixel_count == 2
  expect split.strays() == (1, 20.0, 1)
}

test "a tail on the rim cuts its streak off, if they share a neighbor" {
  (places, is_cut_off): (List<Int>, Bool) = each(
    ([2, 3, 4, 6], true),
    ([1, 2, 3, 6], false),
    ([1, 2, 3, 5, 6], true),
    ([1, 2, 3, 5], false),
  )
  streak = main_streak(middle_row(places, 20.0))
  expect streak.pixel_count == 3 and streak.stray_islands == 1 and streak.is_cut_off == is_cut_off
}

test "a broken pixel doesn't bring a tail any nearer" {
  streak = main_streak(middle_row([-2, -1, 0, 1, 4, 5, 6], 20.0), broken: [cell(each(2, 3), 0)])
  expect streak.strays() == (1, 60.0, 3) and not streak.is_cut_off
}

test "a main island that's cut off isn't replaced by a smaller one" {
  streak = main_streak(shower + middle_row([3, 4, 5, 6], 10.0))
  expect streak.is_at(4.5, 0.0) and streak.charge == 40.0 and streak.pixel_count == 4
  expect streak.is_cut_off and streak.strays() == (1, 80.0, 3)
}

test "faint stray light isn't lost beside a bright streak" {
  streak = main_streak(middle_row([0, 1], F32.max_value()) + middle_row([4], F32.from_bits(1)))
  expect streak.strays() == (1, F64(F32.from_bits(1)), 1)
}

test "each image of a batch has its own islands" {
  (first, last) = (shower + star_and_afterpulse, shower + middle_row([3, 4, 5, 6], 10.0))
  var batch = paint(6, first) + paint(6, []) + paint(6, last)
  expect measure(unit_camera(), batch, main_island) == [main_streak(first), none, main_streak(last)]
  expect measure(unit_camera(), batch[1..], main_island) fails :partial_image

  image = each(0..3)
  batch[image * 127 + 9] = F32.nan()
  expect measure(unit_camera(), batch, main_island) fails :bad_charge(at)
    and at == Place { image, pixel: 9 }
}

data Light { at: Cell, charge: F32 }

fn total(lights: [Light]) -> F64 { lights.sum(light => F64(light.charge)) }

// Returns the islands in the order of their first pixels. It merges groups of cells, so it shares
// neither the flood nor the camera's neighbors with the code.
fn plain_islands(lit: [Light], broken: [Cell]) -> List<List<Light>> {
  passable = lit.map(light => light.at) + broken
  var groups = List.filled_by(passable.size, index => index)
  for i, a in passable {
    for j, b in passable[..i] {
      (low, high) = (min(groups[i], groups[j]), max(groups[i], groups[j]))
      if steps(a, b) == 1 {
        groups = groups.map(group => if group == high { low } else { group })
      }
    }
  }

  var found = List.filled(lit.size, List<Light>())
  for index, light in lit { found[groups[index]].push(light) }
  found.filter(island => not island.is_empty())
}

// Measures the plain model's main island without the option, and adds what the others tell.
fn plain_main_streak(camera: Camera, lit: [Light], broken: [Cell]) -> Streak? {
  ranked = plain_islands(lit, broken).sorted_by(island => (-island.size, -total(island)))
  main = try ranked.first()
  strays = ranked[1..]

  all = cells(6)
  edge = all.filter(at => all.find(at) is some(pixel) and camera.is_on_edge[pixel])
  around = all.filter(at => main.any(light => steps(at, light.at) == 1))
  has_tail = strays
    .filter(island => island.any(light => edge.has(light.at)))
    .any(island => island.any(light => around.any(at => steps(at, light.at) == 1)))

  alone = try measure(camera, paint(6, main.map(light => (light.at, light.charge))))[0]
  Streak {
    ..alone,
    is_cut_off: main.any(light => edge.has(light.at)) or has_tail,
    stray_islands: strays.size,
    stray_charge: total(lit.filter(light => not main.has(light))),
    rival_pixels: strays.map(island => island.size).max() else 0,
  }
}

// With two levels of charge, islands often tie. With a wide range, the order of a sum matters.
test "main islands are the plain model's, bit for bit" (seed: u32) {
  var rng = random.new(seed), batch = List<F32>(), expected = List<Streak?>()
  broken_percent = each(0, 8, 35)
  broken = cells(6).filter(_ => rng.below(100) < broken_percent)
  camera = hexagon(6, broken)
  for lit_percent in [1, 5, 10, 20, 30, 60] {
    has_ties = rng.below(2) == 0
    image = cells(6).map(at => Light {
      at,
      charge: if rng.below(100) >= lit_percent {
        F32(-rng.below(2))
      } else if has_ties {
        F32(10 + rng.below(2))
      } else {
        F32(10.0.pow(rng.float() * 20.0 - 10.0))
      },
    })

    batch += image.map(light => light.charge)
    lit = image.filter(light => light.charge > 0.0 and not broken.has(light.at))
    expected.push(plain_main_streak(camera, lit, broken))
  }

  expect measure(camera, batch, main_island) == expected
}
