import random
import ./honeycomb { cells, hexagon, steps }

fn neighbors_on_grid(grid: [honeycomb.Cell]) -> List<List<Size>> {
  grid.map(here => {
    var found = List<Size>()
    for at, there in grid {
      if steps(here, there) == 1 { found.push(at) }
    }

    found
  })
}

test "neighbors are the pixels that are one step away" {
  expect hexagon(3).pixel_count() == 37
  expect hexagon(3).neighbors == neighbors_on_grid(cells(3))
}

test "a camera may be turned, slightly uneven and listed in any order" (seed: u32) {
  var rng = random.new(seed), grid = cells(3)
  rng.shuffle(edit grid)
  turn = rng.float() * 7.0

  var pixels = List<Pixel>()
  for at in grid {
    x = F64(at.q) + F64(at.r) / 2.0 + rng.float() * 0.1
    y = F64(at.r) * 0.75.sqrt() + rng.float() * 0.1
    pixels.push(Pixel { x: x * turn.cos() - y * turn.sin(), y: x * turn.sin() + y * turn.cos() })
  }

  expect Camera.new(pixels, 1.0).neighbors == neighbors_on_grid(grid)
}

test "a camera needs pixels and a spacing" {
  expect Camera.new([], 0.16) fails :no_pixels
  spacing = each(0.0, -0.16, 91.0, F64.nan(), F64.infinity())
  expect Camera.new(honeycomb.pixels(1), spacing) fails :bad_spacing
}

test "a pixel that isn't on the sky is refused" {
  var pixels = honeycomb.pixels(1)
  bad = each(90.5, -90.5, F64.nan(), F64.infinity())
  if each(true, false) { pixels[4].x = bad } else { pixels[4].y = bad }
  expect Camera.new(pixels, 0.16) fails :bad_position(4)
}

test "a spacing that doesn't fit the positions is refused" {
  expect Camera.new(honeycomb.pixels(2), each(0.042, 0.12, 0.21, 42.0)) fails :off_the_honeycomb(0)
}

test "a pixel that's listed twice is refused" {
  pixels = honeycomb.pixels(1)
  expect Camera.new(pixels + [pixels[0]], 0.16) fails :off_the_honeycomb(0)
}

test "a square grid is refused" {
  pixels = List.filled_by(9, at => Pixel { x: F64(at % 3), y: F64(at / 3) })
  expect Camera.new(pixels, 1.0) fails :off_the_honeycomb(0)
}

test "a pixel with seven neighbors is refused" {
  ring = List.filled_by(7, at => {
    angle = (F64(at) * 360.0 / 7.0).to_radians()
    Pixel { x: angle.cos(), y: angle.sin() }
  })

  expect Camera.new([Pixel { x: 0.0, y: 0.0 }] + ring, 1.0) fails :off_the_honeycomb(0)
}
