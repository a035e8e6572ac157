// Splits an image's light into islands, to tell a shower from stars and afterpulses.

part chart_lemmas, island_lemmas, island_rules

import ./camera { Camera, are_beside, is_lit, neighbors_are_mutual }

pub data MainIsland {
  // The claims name the island by this.
  first_pixel: Size,
  // The image, with everything but this island zeroed.
  charges: List<F32>,
  // Another island is on the edge, and is near enough to be this one's tail.
  has_tail_on_edge: Bool,
  stray_islands: Size,
  stray_charge: F64,
  rival_pixels: Size,
}

// Returns none if the image is dark.
pub fn find_main_island(camera: Camera, charges: [F32]) -> MainIsland? {
  require charges.size == camera.pixel_count()
  claim (result is not none) == any pixel in 0..charges.size { is_lit(camera, charges, pixel) }
  claim if result is some(found) {
    is_main(camera, charges, found.first_pixel)
      and identical(found.charges, island_alone(camera, charges, found.first_pixel))
      and found.has_tail_on_edge == has_tail(camera, charges, found.first_pixel)
      and found.stray_islands == island_count(camera, charges) - 1
      and identical(
        found.stray_charge,
        charge_outside(camera, charges, found.first_pixel, charges.size),
      )
      and is_rival_size(found.rival_pixels, camera, charges, found.first_pixel)
      and found.rival_pixels <= island_size(camera, charges, found.first_pixel)
  }

  chart = chart_islands(camera, charges)
  main = try choose_main(chart.islands)
  first_pixel = chart.islands[main].first_pixel
  (kept, strays) = split_light(camera, charges, chart, main)

  proof chart_tells_of_each_lit_pixel(camera, charges, chart)
  proof strays_show_any_tail(camera, charges, chart, first_pixel, strays)
  prove is_main(camera, charges, first_pixel)

  MainIsland {
    first_pixel,
    has_tail_on_edge: has_tail_among(camera, chart, kept, strays),
    charges: kept,
    stray_islands: chart.islands.size - 1,
    stray_charge: total_charge(charges, strays),
    rival_pixels: count_rival_pixels(chart.islands, main),
  }
}

// Returns the index of the first island that has the most pixels, and then the most charge.
fn choose_main(islands: [Island]) -> Size? {
  islands.find_max_by(island => (island.pixel_count, island.charge))
}

// Returns the image with everything but the main island zeroed, and the other islands' pixels.
fn split_light(
  camera: Camera,
  charges: [F32],
  chart: Chart,
  main: Size,
) -> (List<F32>, List<Size>) {
  require charges.size == camera.pixel_count(), chart.island_at.size == charges.size
  proved require is_chart_of(camera, charges, chart), main < chart.islands.size

  spec first = chart.islands[main].first_pixel

  claim identical(result.0, island_alone(camera, charges, first))
  claim are_strays(camera, charges, first, result.1, charges.size)

  var kept = List.filled(charges.size, F32(0)), strays = List<Size>()
  for pixel, charge in charges {
    invariant are_strays(camera, charges, first, strays, pixel)
    invariant every at in 0..charges.size {
      is_kept = at < pixel and share_island(camera, charges, first, at)
      identical(kept[at], if is_kept { charges[at] } else { F32(0) })
    }

    if not camera.pixel_is_lit(charges, pixel) { continue }
    if chart.island_at[pixel] == main { kept[pixel] = charge } else { strays.push(pixel) }
  }

  (kept, strays)
}

fn total_charge(charges: [F32], pixels: [Size]) -> F64 {
  proved require every pixel in pixels { pixel < charges.size }
  claim identical(result, charge_of(charges, pixels))

  var total = 0.0
  for pixel in pixels { total += charges[pixel] }

  total
}

// One of the stray pixels is near the light that's kept, and its island is on the edge.
fn has_tail_among(camera: Camera, chart: Chart, kept: [F32], strays: [Size]) -> Bool {
  require kept.size == camera.pixel_count(), chart.island_at.size == kept.size
  proved require every pixel in strays { pixel < kept.size }
  proved require every found in chart.island_at {
    if found is some(index) { index < chart.islands.size }
  }

  claim result == shows_a_tail(camera, chart, kept, strays)

  if not chart.islands.any(island => island.is_on_edge) { return false }

  strays.any(
    pixel => chart.island_at[pixel] is some(index)
      and chart.islands[index].is_on_edge
      and is_near_light(camera, kept, pixel)
  )
}

// The pixel shares a neighbor with one whose charge is above zero.
fn is_near_light(camera: Camera, charges: [F32], pixel: Size) -> Bool {
  require charges.size == camera.pixel_count(), pixel < charges.size
  claim result == any other in 0..charges.size {
    charges[other] > 0.0 and share_neighbor(camera, pixel, other)
  }

  camera.neighbors[pixel].any(
    between => camera.neighbors[between].any(other => charges[other] > 0.0)
  )
}

fn count_rival_pixels(islands: [Island], main: Size) -> Size {
  claim every index, island in islands { index == main or island.pixel_count <= result }
  claim result == 0
    or any index, island in islands { index != main and island.pixel_count == result }

  var most: Size = 0
  for index, island in islands {
    if index != main { most = max(most, island.pixel_count) }
  }

  most
}

// An island's pixels are its lit ones. The broken pixels that join them add nothing.
data Island {
  first_pixel: Size,
  pixel_count: Size = 0,
  charge: F64 = 0.0,
  is_on_edge: Bool = false,
}

data Chart {
  // These are in the order of their first pixels.
  islands: List<Island>,
  // The index of each lit pixel's island. A broken pixel has one too, if it's joined to an island.
  island_at: List<Size?>,
}

fn chart_islands(camera: Camera, charges: [F32]) -> Chart {
  require charges.size == camera.pixel_count()
  claim is_chart_of(camera, charges, result)

  var islands = List<Island>(), island_at: List<Size?> = List.filled(charges.size, none)
  var waiting = List<Size>()
  for pixel, charge in charges {
    invariant are_charted(camera, charges, islands, island_at)
    invariant every done in 0..pixel {
      if is_lit(camera, charges, done) { island_at[done] is not none }
    }

    invariant every island in islands { island.first_pixel < pixel }
    invariant every island in islands { is_tallied(camera, charges, island, pixel) }
    invariant islands.size
      == range_list(0, pixel).count(done => starts_island(camera, charges, done))

    if not camera.pixel_is_lit(charges, pixel) { continue }

    index = island_at[pixel] else islands.size
    if index == islands.size {
      proof island_is_new(camera, charges, islands, island_at, pixel)
      flood(camera, charges, pixel, index, edit island_at, edit waiting)
      islands.push(Island { first_pixel: pixel })
    }

    // Adding up here, and not as the flood goes, rounds the charge just as its streak's will be.
    edit island = islands[index]
    island.pixel_count += 1
    island.charge += charge
    if camera.is_on_edge[pixel] { island.is_on_edge = true }
  }

  Chart { islands, island_at }
}

// Marks all that's joined to `start`. Broken pixels are marked too, so none is visited twice.
// `waiting` is only scratch space, which an image's floods share.
fn flood(
  camera: Camera,
  charges: [F32],
  start: Size,
  index: Size,
  edit island_at: [Size?],
  edit waiting: List<Size>,
) {
  require charges.size == camera.pixel_count(), island_at.size == charges.size, start < charges.size

  // This spares the loop a test of each index.
  require camera.is_broken.size == charges.size, camera.neighbors.size == charges.size
  proved require is_lit(camera, charges, start)
  proved require every pixel, found in island_at {
    found is none or (found != index and not are_joined(camera, charges, start, pixel))
  }

  claim every pixel in 0..charges.size {
    if are_joined(camera, charges, start, pixel) {
      island_at[pixel] == index
    } else {
      island_at[pixel] == (old island_at)[pixel]
    }
  }

  claim terminates

  proof step_joins(camera, charges, start, start)
  island_at[start] = index
  waiting.clear()
  waiting.push(start)
  while waiting.pop() is some(pixel) {
    decreases island_at.count(found => found is none) + waiting.size
    invariant is_flooding(camera, charges, old island_at, island_at, start, index)
    invariant every at in waiting { at < charges.size and island_at[at] == index }
    invariant every at in 0..charges.size {
      if island_at[at] == index {
        waiting.has(at) or has_spread(camera, charges, island_at, at, index)
      }
    }

    spec work_left = island_at.count(found => found is none) + waiting.size
    for side, other in camera.neighbors[pixel] {
      invariant island_at.count(found => found is none) + waiting.size == work_left
      invariant is_flooding(camera, charges, old island_at, island_at, start, index)
      invariant every at in waiting { at < charges.size and island_at[at] == index }
      invariant every at in 0..charges.size {
        if island_at[at] == index and at != pixel {
          waiting.has(at) or has_spread(camera, charges, island_at, at, index)
        }
      }

      invariant every done in camera.neighbors[pixel][..side] {
        if is_passable(camera, charges, done) { island_at[done] == index }
      }

      if island_at[other] is none and (charges[other] > 0.0 or camera.is_broken[other]) {
        proof step_joins(camera, charges, pixel, other)
        proof joins_add_up(camera, charges, start, pixel, other)
        island_at[other] = index
        waiting.push(other)
      }
    }
  }

  proof flood_covers_joins(camera, charges, island_at, start, index)
}
