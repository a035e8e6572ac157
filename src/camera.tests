import random
import ./honeycomb { cell, cells, hexagon, steps }

fn neighbors_on_grid(grid: [honeycomb.Cell]) -> List<List<Size>> {
  grid.map(here => {
    var found = List<Size>()
    for at, there in grid {
      if steps(here, there) == 1 { found.push(at) }
    }

    found
  })
}

test "neighbors are the pixels that are one step away" {
  expect hexagon(3).pixel_count() == 37
  expect hexagon(3, broken: [cell(0, 0)]).pixel_count() == 37
  expect hexagon(3).neighbors == neighbors_on_grid(cells(3))
}

test "a camera may be turned, slightly uneven and listed in any order" (seed: u32) {
  var rng = random.new(seed), grid = cells(3)
  rng.shuffle(edit grid)
  turn = rng.float() * 7.0

  var pixels = List<Pixel>()
  for at in grid {
    x = F64(at.q) + F64(at.r) / 2.0 + rng.float() * 0.1
    y = F64(at.r) * 0.75.sqrt() + rng.float() * 0.1
    pixels.push(Pixel { x: x * turn.cos() - y * turn.sin(), y: x * turn.sin() + y * turn.cos() })
  }

  expect Camera.new(pixels, 1.0).neighbors == neighbors_on_grid(grid)
}

test "a camera needs pixels and a spacing" {
  expect Camera.new([], 0.16) fails :no_pixels
  spacing = each(0.0, -0.16, 91.0, F64.nan(), F64.infinity())
  expect Camera.new(honeycomb.pixels(1), spacing) fails :bad_spacing
}

test "a pixel that isn't on the sky is refused" {
  var pixels = honeycomb.pixels(1)
  bad = each(90.5, -90.5, F64.nan(), F64.infinity())
  if each(true, false) { pixels[4].x = bad } else { pixels[4].y = bad }
  expect Camera.new(pixels, 0.16) fails :bad_position(4)
}

test "a spacing that doesn't fit the positions is refused" {
  expect Camera.new(honeycomb.pixels(2), each(0.042, 0.12, 0.21, 42.0)) fails :off_the_honeycomb(0)
}

// Returns the neighbors in a row of pixels, which lies apart from the rest of a camera whose
// spacing is one degree.
fn row(xs: [F64]) -> List<List<Size>> {
  camera = Camera.new(xs.map(x => Pixel { x, y: 10.0 }) + honeycomb.pixels(1, apart: 1.0), 1.0)
  copy camera.neighbors[..xs.size]
}

test "a neighbor is more than 0.8 spacings away, and at most 1.2" {
  expect row([0.0, each(0.8000001, 1.2)]) == [[1], [0]]
  expect row([0.0, each(0.8, 1.2000001)]) fails :off_the_honeycomb(0)
}

test "a pixel that isn't a neighbor is at least 1.5 spacings away" {
  expect row([-1.0, 0.0, 1.5, 2.5]) == [[1], [0], [3], [2]]
  expect row([-1.0, 0.0, each(1.2000001, 1.4999999), 2.4]) fails :off_the_honeycomb(1)
}

test "a camera may reach 90 degrees from the pointing, and no further" {
  side = each(90.0, -90.0)
  corner = Pixel { x: side, y: side }
  expect Camera.new(
    honeycomb.pixels(1, apart: 1.0) + [corner, Pixel { x: side - side / 90.0, y: side }],
    1.0,
  ) succeeds
  expect Camera.new(honeycomb.pixels(1, apart: 90.0), 90.0) succeeds
  expect Camera.new([corner, Pixel { x: 0.0, y: side }], 90.000001) fails :bad_spacing
  expect Camera.new([corner, Pixel { x: 0.0, y: side * 1.000001 }], 90.0) fails :bad_position(1)
}

test "a spacing so small that its square is zero is refused" {
  pixels = [Pixel { x: 0.0, y: 0.0 }, Pixel { x: each(0.0, 1e-200), y: 0.0 }]
  expect Camera.new(pixels, 1e-200) fails :off_the_honeycomb(0)
}

test "a pixel that's listed twice is refused" {
  pixels = honeycomb.pixels(1)
  expect Camera.new(pixels + [pixels[0]], 0.16) fails :off_the_honeycomb(0)
}

test "a square grid is refused" {
  pixels = List.filled_by(9, at => Pixel { x: F64(at % 3), y: F64(at / 3) })
  expect Camera.new(pixels, 1.0) fails :off_the_honeycomb(0)
  expect Camera.new(pixels, 0.9) fails :no_inside
}

test "a honeycomb whose y is in another unit is refused" {
  stretch = each(2.0, 60.0)
  pixels = honeycomb.pixels(3).map(pixel => Pixel { ..pixel, y: pixel.y * stretch })
  expect Camera.new(pixels, honeycomb.spacing) fails :no_inside
}

test "a pixel with seven neighbors is refused" {
  ring = List.filled_by(7, at => {
    angle = (F64(at) * 360.0 / 7.0).to_radians()
    Pixel { x: angle.cos(), y: angle.sin() }
  })

  expect Camera.new([Pixel { x: 0.0, y: 0.0 }] + ring, 1.0) fails :off_the_honeycomb(0)
}

// Returns the cells that are on the edge of a hexagon, although they aren't in its outer ring.
fn inner_edge(rings: Int, broken: [honeycomb.Cell]) -> List<honeycomb.Cell> {
  camera = hexagon(rings, broken)
  var found = List<honeycomb.Cell>()
  for pixel, at in cells(rings) {
    if camera.is_on_edge[pixel] and steps(at, cell(0, 0)) < rings { found.push(at) }
  }

  found
}

test "the edge of a working camera is its outer ring" {
  expect hexagon(3).is_on_edge == cells(3).map(at => steps(at, cell(0, 0)) == 3)
}

test "a broken pixel well inside the camera makes no edge" {
  expect inner_edge(4, [cell(0, 0), cell(2, 0)]).is_empty()
}

test "a broken pixel just inside the outer ring is on the edge, and so are its neighbors" {
  expect inner_edge(3, [cell(0, 0), cell(2, 0)])
    == cells(2).filter(at => steps(at, cell(2, 0)) <= 1)
}

test "the edge moves inward behind broken pixels that reach it" {
  expect inner_edge(3, [cell(3, 0)]) == [cell(2, 0)]

  // The crack runs against the order that the pixels are listed in.
  crack = [cell(0, 3), cell(0, 2), cell(0, 1), cell(0, 0)]
  expect inner_edge(3, crack) == cells(2).filter(at => crack.any(broken => steps(at, broken) <= 1))
}

test "a hole in the honeycomb has an edge" {
  pixels = honeycomb.pixels(3).filter(pixel => pixel.x != 0.0 or pixel.y != 0.0)
  expect Camera.new(pixels, honeycomb.spacing).is_on_edge.count(is_on => is_on) == 18 + 6
}

// The model lets the outside flow in through broken pixels, starting with any that are within two
// steps of it. The edge is whatever it touches.
test "the edge is what the outside touches, for any holes and broken pixels" (seed: u32) {
  var rng = random.new(seed), grid = List<honeycomb.Cell>(), pixels = List<Pixel>()
  holes = List.filled_by(2, _ => cell(rng.below(5) - 2, rng.below(5) - 2))
  for at, pixel in honeycomb.pixels(5) {
    if holes.has(cells(5)[at]) { continue }
    grid.push(cells(5)[at])
    pixels.push(Pixel { ..pixel, is_broken: rng.below(3) == 0 })
  }

  var outside = cells(6).filter(at => not grid.has(at))
  var is_touched = List.filled_by(
    grid.size,
    at => pixels[at].is_broken and outside.any(here => steps(here, grid[at]) <= 2),
  )
  for at, here in grid {
    if is_touched[at] { outside.push(here) }
  }

  while outside.pop() is some(here) {
    for at, there in grid {
      if is_touched[at] or steps(here, there) != 1 { continue }
      is_touched[at] = true
      if pixels[at].is_broken { outside.push(there) }
    }
  }

  expect Camera.new(pixels, honeycomb.spacing).is_on_edge == is_touched
}
