import ./batch { Place }
import ./honeycomb { Cell, cell, cells, hexagon, paint, spacing, steps }

fn streak_of(lit: [(Cell, F32)], broken: [Cell] = []) -> Streak {
  measure(hexagon(3, broken), paint(3, lit))[0] else panic("the image is dark")
}

test "a streak along the honeycomb's diagonal" {
  streak = streak_of([(cell(1, -1), 10.0), (cell(1, 0), 20.0), (cell(1, 1), 10.0)])
  expect streak.charge == 40.0 and streak.pixel_count == 3 and not streak.is_cut_off

  Ellipse { x, y, length, width, angle } = streak.ellipse
  expect (x - spacing).abs() < 1e-12 and y.abs() < 1e-12
  expect (length - spacing * 0.5.sqrt()).abs() < 1e-12 and width < 1e-8
  expect (angle - 60.0).abs() < 1e-9
}

test "each image of a batch is measured by itself" {
  batch = paint(3, [(cell(3, 0), 11.0), (cell(2, 0), 6.0)])
    + paint(3, [])
    + paint(3, [(cell(0, 0), 12.0)])
  found = measure(hexagon(3), batch)
  expect found.map(streak => streak?.charge) == [17.0, none, 12.0]
  expect found.map(streak => streak?.is_cut_off) == [true, none, false]
  expect measure(hexagon(3), []).is_empty()
}

test "one pixel in the outer ring cuts a streak off" {
  for at in cells(3) {
    expect streak_of([(cell(0, 1), 99.0), (at, 5.0)]).is_cut_off == (steps(at, cell(0, 0)) == 3)
  }
}

test "a streak that leaves over a broken part of the edge is cut off" {
  lit = [(cell(0, 0), F32(20)), (cell(1, 0), F32(20))]
  expect streak_of(lit, broken: [cell(2, 0), cell(3, 0)]).is_cut_off
  expect not streak_of(lit, broken: [cell(2, 0)]).is_cut_off
}

test "broken pixels and negative charges are no part of a streak" {
  lit = [(cell(0, 0), F32(20)), (cell(1, 0), F32(8))]
  extra = [(cell(-3, 0), each(F32(500), F32.nan())), (cell(0, 3), F32(-2))]
  expect streak_of(lit[..] + extra, broken: [cell(-3, 0)]) == streak_of(lit)
}

test "a bad batch is refused" {
  expect measure(hexagon(1), [1.0]) fails :partial_image
  expect measure(hexagon(1), paint(1, [(cell(0, 0), F32.nan())])) fails :bad_charge(Place {
    image: 0,
    pixel: 3,
  })
}
