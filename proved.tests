// The laws only cover calls that return, so this shows that real events do.

import ./src/cleaning { default_thresholds }
import ./src/honeycomb { Cell, cell, hexagon, paint, spacing }
import ./src/selection { default_selection }

// Returns an exposure whose second image has these charges. Its first is cut off.
fn expose(lit: [(Cell, F32)]) -> Exposure {
  charges = paint(4, [(cell(4, 0), 99.0)]) + paint(4, lit)
  Exposure { camera: hexagon(4), charges, times: List.filled(charges.size, F32(0)), image: 1 }
}

fn bright(line: [Cell]) -> List<(Cell, F32)> { line.map(at => (at, F32(20_000))) }

fn find(event: [Exposure]) -> Finding { reconstruct(event, default_thresholds, default_selection) }

test "a pixel on the edge takes its image out of the event just if it survives cleaning" {
  (rim_charge, is_cut_off) = each((F32(4.9), false), (F32(5), true))
  row = expose(bright([cell(-3, 0), cell(-2, 0), cell(-1, 0)]) + [(cell(-4, 0), rim_charge)])
  diagonal = expose(bright([cell(1, -3), cell(1, -2), cell(1, -1)]))
  other_diagonal = expose(bright([cell(-1, 3), cell(0, 2), cell(1, 1)]))

  if is_cut_off {
    expect find([row, diagonal]) == :too_few_streaks
    expect find([row, diagonal, other_diagonal]) == find([expose([]), diagonal, other_diagonal])
  } else {
    expect find([row, diagonal]) is :direction(found) and (found.x - spacing).hypot(found.y) < 1e-12
    expect find([row, diagonal, other_diagonal]) is :direction(all) and all.streak_count == 3
  }
}

test "an afterpulse on the far rim only takes its image out if all the light is measured" {
  var row = expose(bright([cell(-3, 0), cell(-2, 0), cell(-1, 0), cell(4, 0)]))
  diagonal = expose(bright([cell(1, -3), cell(1, -2), cell(1, -1)]))
  expect find([row, diagonal]) == :too_few_streaks

  row.options.main_island_only = true
  expect find([row, diagonal]) is :direction(found) and (found.x - spacing).hypot(found.y) < 1e-12
}

test "an image that's cut off takes its correction out with it" {
  event = [
    expose(bright([cell(-4, 0), cell(-3, 0), cell(-2, 0)])),
    expose(bright([cell(-3, 0), cell(-2, 0), cell(-1, 0)])),
    expose(bright([cell(1, -3), cell(1, -2), cell(1, -1)])),
  ]
  shift = Correction { x: 0.1, y: 0.2, turn: 0.0 }
  corrections = [Correction { x: -1.0, y: 1.0, turn: 5.0 }, shift, shift]
  expect reconstruct(event, default_thresholds, default_selection, corrections) is :direction(found)
    and (found.x - spacing - 0.1).hypot(found.y - 0.2) < 1e-12
}
