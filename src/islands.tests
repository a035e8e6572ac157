import ./honeycomb { Cell, cell, cells, hexagon, paint, steps }

// Returns the pixel count of each island that these cells make.
fn sizes(lit: [Cell], broken: [Cell] = []) -> List<Int> {
  chart = chart_islands(hexagon(4, broken), paint(4, lit.map(at => (at, F32(20)))))
  chart.islands.map(island => island.pixel_count)
}

test "two lit pixels are one island just if they're neighbors" {
  for at in cells(4).filter(it => it != cell(1, 0)) {
    expect (sizes([cell(1, 0), at]) == [2]) == (steps(at, cell(1, 0)) == 1)
  }
}

test "an island may wind, or surround another" {
  ring = cells(3).filter(at => steps(at, cell(0, 0)) == 3 and at != cell(1, -3))
  expect sizes(ring + [cell(0, 0)]) == [17, 1]
}

test "a chain of broken pixels joins two lit ones, unless it has a gap" {
  (ends, chain) = ([cell(-2, 0), cell(2, 0)], [cell(-1, 0), cell(0, 0), cell(1, 0)])
  expect sizes(ends, broken: chain) == [2]

  gap = each(chain)
  expect sizes(ends, broken: chain.filter(at => at != gap)) == [1, 1]
}

test "broken pixels make no island, whatever they read" {
  expect sizes(cells(1), broken: cells(1)).is_empty()
}

test "an island's numbers come from its lit pixels alone" {
  image = paint(3, [(cell(-1, 0), each(F32(4095), F32(-3), F32.nan())), (cell(0, 0), F32(12))])
  expect chart_islands(hexagon(3, [cell(-1, 0)]), image).islands
    == [Island { first_pixel: 18, pixel_count: 1, charge: 12.0, is_on_edge: false }]
}
