// Splits an image's light into islands, to tell a shower from stars and afterpulses.

part island_lemmas, island_rules

import ./camera { Camera, are_beside, is_lit, neighbors_are_mutual }

pub data MainIsland {
  // The claims name the island by this.
  first_pixel: Size,
  // The image, with everything but this island zeroed.
  charges: List<F32>,
  // Another island is on the edge, and is near enough to be this one's tail.
  has_tail_on_edge: Bool,
  stray_islands: Size,
  stray_charge: F64,
  rival_pixels: Size,
}

// Returns none if the image is dark.
pub fn find_main_island(camera: Camera, charges: [F32]) -> MainIsland? {
  require charges.size == camera.pixel_count()
  claim (result is not none) == any pixel in 0..charges.size { is_lit(camera, charges, pixel) }
  claim if result is some(found) {
    is_main(camera, charges, found.first_pixel)
      and identical(found.charges, island_alone(camera, charges, found.first_pixel))
      and found.has_tail_on_edge == has_tail(camera, charges, found.first_pixel)
      and found.stray_islands == island_count(camera, charges) - 1
      and identical(
        found.stray_charge,
        charge_outside(camera, charges, found.first_pixel, charges.size),
      )
      and is_rival_size(found.rival_pixels, camera, charges, found.first_pixel)
      and found.rival_pixels <= island_size(camera, charges, found.first_pixel)
  }

  Chart { islands, island_at } = chart_islands(camera, charges)
  main = try choose_main(islands)
  first_pixel = islands[main].first_pixel
  prove every pixel in 0..charges.size {
    if is_lit(camera, charges, pixel) and island_at[pixel] is some(index) {
      islands[index].pixel_count == island_size(camera, charges, pixel)
        and islands[index].is_on_edge == reaches_edge(camera, charges, pixel)
        and starts_island(camera, charges, pixel) == (pixel == islands[index].first_pixel)
    }
  } by {
    if island_at[pixel] is some(at) {
      any_member_names_island(camera, charges, islands[at].first_pixel, pixel)
    }
  }

  prove is_main(camera, charges, first_pixel)

  var kept = List.filled(charges.size, F32(0)), stray_charge = 0.0, strays_on_edge = List<Size>()
  for pixel, charge in charges {
    invariant identical(stray_charge, charge_outside(camera, charges, first_pixel, pixel))
    invariant every at in 0..charges.size {
      identical(
        kept[at],
        if at < pixel and share_island(camera, charges, first_pixel, at) {
          charges[at]
        } else {
          F32(0)
        },
      )
    }

    invariant every at in strays_on_edge {
      is_stray(camera, charges, first_pixel, at) and reaches_edge(camera, charges, at)
    }

    invariant every at in 0..pixel {
      if is_stray(camera, charges, first_pixel, at) and reaches_edge(camera, charges, at) {
        strays_on_edge.has(at)
      }
    }

    if not camera.pixel_is_lit(charges, pixel) { continue }

    if island_at[pixel] is some(index) and index != main {
      stray_charge += charge
      if islands[index].is_on_edge { strays_on_edge.push(pixel) }
    } else {
      kept[pixel] = charge
    }
  }

  has_tail_on_edge = strays_on_edge.any(pixel => is_near_light(camera, kept, pixel))
  MainIsland {
    first_pixel,
    charges: kept,
    has_tail_on_edge,
    stray_islands: islands.size - 1,
    stray_charge,
    rival_pixels: count_rival_pixels(islands, main),
  }
}

// An island's pixels are its lit ones. The broken pixels that join them add nothing.
data Island {
  first_pixel: Size,
  pixel_count: Size = 0,
  charge: F64 = 0.0,
  is_on_edge: Bool = false,
}

data Chart {
  // These are in the order of their first pixels.
  islands: List<Island>,
  // The index of each lit pixel's island. A broken pixel has one too, if it's joined to an island.
  island_at: List<Size?>,
}

// Each island is listed once, and its index is on just the pixels that are joined to it.
spec fn are_charted(camera: Camera, charges: [F32], islands: [Island], island_at: [Size?]) -> Bool {
  island_at.size == charges.size
    and (every found in island_at {
      if found is some(index) { index < islands.size }
    })
    and every index, island in islands {
      starts_island(camera, charges, island.first_pixel)
        and island_at[island.first_pixel] == index
        and (every earlier in 0..index { islands[earlier].first_pixel < island.first_pixel })
        and every pixel in 0..charges.size {
          (island_at[pixel] == index) == are_joined(camera, charges, island.first_pixel, pixel)
        }
    }
}

// The island's numbers come from its pixels before `end`.
spec fn is_tallied(camera: Camera, charges: [F32], island: Island, end: Int) -> Bool {
  Island { first_pixel: first, pixel_count, charge, is_on_edge } = island
  pixel_count == range_list(0, end).count(pixel => share_island(camera, charges, first, pixel))
    and identical(charge, island_charge(camera, charges, first, end))
    and is_on_edge == any pixel in 0..end {
      share_island(camera, charges, first, pixel) and camera.is_on_edge[pixel]
    }
}

fn chart_islands(camera: Camera, charges: [F32]) -> Chart {
  require charges.size == camera.pixel_count()
  claim are_charted(camera, charges, result.islands, result.island_at)
  claim every pixel in 0..charges.size {
    if is_lit(camera, charges, pixel) { result.island_at[pixel] is not none }
  }

  claim every island in result.islands { is_tallied(camera, charges, island, charges.size) }
  claim result.islands.size == island_count(camera, charges)

  var islands = List<Island>(), island_at: List<Size?> = List.filled(charges.size, none)
  for pixel, charge in charges {
    invariant are_charted(camera, charges, islands, island_at)
    invariant every done in 0..pixel {
      if is_lit(camera, charges, done) { island_at[done] is not none }
    }

    invariant every island in islands { island.first_pixel < pixel }
    invariant every island in islands { is_tallied(camera, charges, island, pixel) }
    invariant islands.size
      == range_list(0, pixel).count(done => starts_island(camera, charges, done))

    if not camera.pixel_is_lit(charges, pixel) { continue }

    index = island_at[pixel] else islands.size
    if index == islands.size {
      proof island_is_new(camera, charges, islands, island_at, pixel)
      flood(camera, charges, pixel, index, edit island_at)
      islands.push(Island { first_pixel: pixel })
    }

    // Adding up here, and not as the flood goes, rounds the charge just as its streak's will be.
    edit island = islands[index]
    island.pixel_count += 1
    island.charge += charge
    if camera.is_on_edge[pixel] { island.is_on_edge = true }
  }

  Chart { islands, island_at }
}

// Marks all that's joined to `start`. Broken pixels are marked too, so none is visited twice.
fn flood(camera: Camera, charges: [F32], start: Size, index: Size, edit island_at: [Size?]) {
  require charges.size == camera.pixel_count(), island_at.size == charges.size, start < charges.size
  proved require is_lit(camera, charges, start)
  proved require every pixel, found in island_at {
    found is none or (found != index and not are_joined(camera, charges, start, pixel))
  }

  claim every pixel in 0..charges.size {
    if are_joined(camera, charges, start, pixel) {
      island_at[pixel] == index
    } else {
      island_at[pixel] == (old island_at)[pixel]
    }
  }

  claim terminates

  proof step_joins(camera, charges, start, start)
  island_at[start] = index
  var waiting: List<Size> = [start]
  while waiting.pop() is some(pixel) {
    decreases island_at.count(found => found is none) + waiting.size
    invariant is_flooding(camera, charges, old island_at, island_at, start, index)
    invariant every at in waiting { at < charges.size and island_at[at] == index }
    invariant every at in 0..charges.size {
      if island_at[at] == index {
        waiting.has(at) or has_spread(camera, charges, island_at, at, index)
      }
    }

    spec work_left = island_at.count(found => found is none) + waiting.size
    for side, other in camera.neighbors[pixel] {
      invariant island_at.count(found => found is none) + waiting.size == work_left
      invariant is_flooding(camera, charges, old island_at, island_at, start, index)
      invariant every at in waiting { at < charges.size and island_at[at] == index }
      invariant every at in 0..charges.size {
        if island_at[at] == index and at != pixel {
          waiting.has(at) or has_spread(camera, charges, island_at, at, index)
        }
      }

      invariant every done in camera.neighbors[pixel][..side] {
        if is_passable(camera, charges, done) { island_at[done] == index }
      }

      if island_at[other] is none and (charges[other] > 0.0 or camera.is_broken[other]) {
        proof step_joins(camera, charges, pixel, other)
        proof joins_add_up(camera, charges, start, pixel, other)
        island_at[other] = index
        waiting.push(other)
      }
    }
  }

  proof flood_covers_joins(camera, charges, island_at, start, index)
}

// Returns the index of the first island that has the most pixels, and then the most charge.
fn choose_main(islands: [Island]) -> Size? {
  islands.find_max_by(island => (island.pixel_count, island.charge))
}

fn count_rival_pixels(islands: [Island], main: Size) -> Size {
  claim every index, island in islands { index == main or island.pixel_count <= result }
  claim result == 0
    or any index, island in islands { index != main and island.pixel_count == result }

  var most: Size = 0
  for index, island in islands {
    if index != main { most = max(most, island.pixel_count) }
  }

  most
}

// The pixel shares a neighbor with one whose charge is above zero.
fn is_near_light(camera: Camera, charges: [F32], pixel: Size) -> Bool {
  require charges.size == camera.pixel_count(), pixel < charges.size
  claim result == any other in 0..charges.size {
    charges[other] > 0.0 and share_neighbor(camera, pixel, other)
  }

  camera.neighbors[pixel].any(
    between => camera.neighbors[between].any(other => charges[other] > 0.0)
  )
}
