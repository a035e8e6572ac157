// Cameras for tests. They're laid out on a grid of whole numbers, so that a test can tell which
// pixels touch without measuring a distance.

import ./camera { Camera, Pixel }

pub const spacing = 0.16

// A place on the honeycomb. `q` counts along a row, and each row `r` starts half a pixel further
// right than the one below it.
pub data Cell { q: Int, r: Int }

pub fn cell(q: Int, r: Int) -> Cell { Cell { q, r } }

// Returns how many steps it takes to walk from one cell to the other.
pub fn steps(a: Cell, b: Cell) -> Int {
  ((a.q - b.q).abs() + (a.r - b.r).abs() + (a.q + a.r - b.q - b.r).abs()) / 2
}

// Returns the cells of a hexagon: one in the middle, and `rings` rings around it.
pub fn cells(rings: Int) -> List<Cell> {
  var all = List<Cell>()
  for r in -rings..=rings {
    for q in -rings..=rings {
      if steps(cell(q, r), cell(0, 0)) <= rings { all.push(cell(q, r)) }
    }
  }

  all
}

// `apart` is the spacing between the pixels.
pub fn pixels(rings: Int, broken: [Cell] = [], apart: F64 = spacing) -> List<Pixel> {
  cells(rings).map(at => Pixel {
    x: apart * (F64(at.q) + F64(at.r) / 2.0),
    y: apart * F64(at.r) * 0.75.sqrt(),
    is_broken: broken.has(at),
  })
}

pub fn hexagon(rings: Int, broken: [Cell] = [], apart: F64 = spacing) -> Camera {
  Camera.new(pixels(rings, broken, apart), apart)
}

// Returns an image that has these values, and zero everywhere else.
pub fn paint(rings: Int, values: [(Cell, F32)]) -> List<F32> {
  by_cell = Map.of(values, ((at, value)) => ((at.q, at.r), value))
  cells(rings).map(at => by_cell.get((at.q, at.r)) else 0.0)
}
