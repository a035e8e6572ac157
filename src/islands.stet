// Splits an image's light into islands, to tell a shower from stars and afterpulses.

part island_lemmas

import ./camera { Camera, are_beside, neighbors_are_mutual }

pub spec fn is_lit(camera: Camera, charges: [F32], pixel: Int) -> Bool {
  0 <= pixel < min(charges.size, camera.pixels.size)
    and charges[pixel] > 0.0
    and not camera.pixels[pixel].is_broken
}

spec fn is_passable(camera: Camera, charges: [F32], pixel: Int) -> Bool {
  0 <= pixel < min(charges.size, camera.pixels.size)
    and (is_lit(camera, charges, pixel) or camera.pixels[pixel].is_broken)
}

// A path of this many steps between neighbors runs over pixels that are lit or broken.
spec fn leads_to(camera: Camera, charges: [F32], from: Int, to: Int, steps: Int) -> Bool {
  decreases max(steps, 0)
  claim if result {
    steps >= 0 and is_passable(camera, charges, from) and is_passable(camera, charges, to)
  }

  is_passable(camera, charges, to)
    and ((steps == 0 and from == to)
      or (steps > 0 and any last in 0..camera.pixels.size {
        leads_to(camera, charges, from, last, steps - 1)
          and are_beside(camera.pixels, camera.spacing, last, to)
      }))
}

// It's a spec type so that its length has no limit.
spec data Walk { steps: Int }

spec fn are_joined(camera: Camera, charges: [F32], a: Int, b: Int) -> Bool {
  opaque

  claim if result {
    is_passable(camera, charges, a) and is_passable(camera, charges, b)
  }

  any walk: Walk { leads_to(camera, charges, a, b, walk.steps) }
}

pub spec fn share_island(camera: Camera, charges: [F32], a: Int, b: Int) -> Bool {
  is_lit(camera, charges, a) and is_lit(camera, charges, b) and are_joined(camera, charges, a, b)
}

pub proof fn lit_pixel_is_in_exactly_one_island(
  camera: Camera,
  charges: [F32],
  pixel: Int,
  a: Int,
  b: Int,
) {
  claim share_island(camera, charges, pixel, pixel) == is_lit(camera, charges, pixel)
  claim if share_island(camera, charges, a, pixel) {
    share_island(camera, charges, b, pixel) == share_island(camera, charges, a, b)
  }

  if is_lit(camera, charges, pixel) { step_joins(camera, charges, pixel, pixel) }
  if are_joined(camera, charges, a, pixel) { joined_alike(camera, charges, a, pixel, b) }
}

// The specs name an island by the lit pixel that it lists first.
spec fn starts_island(camera: Camera, charges: [F32], first: Int) -> Bool {
  is_lit(camera, charges, first)
    and every earlier in 0..first { not share_island(camera, charges, first, earlier) }
}

pub spec fn island_size(camera: Camera, charges: [F32], first: Int) -> Int {
  range_list(0, charges.size).count(pixel => share_island(camera, charges, first, pixel))
}

// Adds up the charges of an island's pixels before `end`.
spec fn island_charge(camera: Camera, charges: [F32], first: Int, end: Int) -> F64 {
  claim result >= 0.0

  if end <= 0 { return 0.0 }

  earlier = island_charge(camera, charges, first, end - 1)
  if share_island(camera, charges, first, end - 1) { earlier + charges[end - 1] } else { earlier }
}

// Any other island has fewer pixels, or else less charge, or else starts later.
pub spec fn is_main(camera: Camera, charges: [F32], first: Int) -> Bool {
  starts_island(camera, charges, first) and every other in 0..charges.size {
    if starts_island(camera, charges, other) and other != first {
      outranks(camera, charges, first, other)
    }
  }
}

spec fn outranks(camera: Camera, charges: [F32], a: Int, b: Int) -> Bool {
  (a_size, b_size) = (island_size(camera, charges, a), island_size(camera, charges, b))
  a_charge = island_charge(camera, charges, a, charges.size)
  b_charge = island_charge(camera, charges, b, charges.size)
  a_size > b_size
    or (a_size == b_size and (a_charge > b_charge or (a_charge == b_charge and a < b)))
}

// Returns the image with everything but this island zeroed.
pub spec fn island_alone(camera: Camera, charges: [F32], first: Int) -> [F32] {
  range_list(0, charges.size)
    .map(pixel => if share_island(camera, charges, first, pixel) { charges[pixel] } else { F32(0) })
}

pub spec fn reaches_edge(camera: Camera, charges: [F32], member: Int) -> Bool {
  any pixel in 0..charges.size {
    share_island(camera, charges, member, pixel) and camera.is_on_edge[pixel]
  }
}

spec fn is_stray(camera: Camera, charges: [F32], main: Int, pixel: Int) -> Bool {
  is_lit(camera, charges, pixel) and not share_island(camera, charges, main, pixel)
}

// Another island has a pixel on the edge, and any of its pixels shares a neighbor with this one's.
pub spec fn has_tail(camera: Camera, charges: [F32], main: Int) -> Bool {
  any stray in 0..charges.size {
    is_stray(camera, charges, main, stray)
      and reaches_edge(camera, charges, stray)
      and any own in 0..charges.size {
        share_island(camera, charges, main, own) and share_neighbor(camera, stray, own)
      }
  }
}

spec fn share_neighbor(camera: Camera, a: Int, b: Int) -> Bool {
  any between in 0..camera.pixels.size {
    are_beside(camera.pixels, camera.spacing, a, between)
      and are_beside(camera.pixels, camera.spacing, between, b)
  }
}

pub spec fn island_count(camera: Camera, charges: [F32]) -> Int {
  range_list(0, charges.size).count(pixel => starts_island(camera, charges, pixel))
}

// Adds up the charges of the other islands' pixels before `end`.
pub spec fn charge_outside(camera: Camera, charges: [F32], main: Int, end: Int) -> F64 {
  if end <= 0 { return 0.0 }

  earlier = charge_outside(camera, charges, main, end - 1)
  if is_stray(camera, charges, main, end - 1) { earlier + charges[end - 1] } else { earlier }
}

// That's the most pixels in any other island, or 0 if there's none.
pub spec fn is_rival_size(size: Int, camera: Camera, charges: [F32], main: Int) -> Bool {
  (every other in 0..charges.size {
    if is_stray(camera, charges, main, other) { island_size(camera, charges, other) <= size }
  })
    and (size == 0 or any other in 0..charges.size {
      is_stray(camera, charges, main, other) and island_size(camera, charges, other) == size
    })
}

pub data MainIsland {
  // The claims name the island by this.
  first_pixel: Size,
  // The image, with everything but this island zeroed.
  charges: List<F32>,
  // Another island is on the edge, and is near enough to be this one's tail.
  has_tail_on_edge: Bool,
  stray_islands: Size,
  stray_charge: F64,
  rival_pixels: Size,
}

// Returns none if the image is dark.
pub fn find_main_island(camera: Camera, charges: [F32]) -> MainIsland? {
  require charges.size == camera.pixels.size
  claim (result is not none) == any pixel in 0..charges.size { is_lit(camera, charges, pixel) }
  claim if result is some(found) {
    is_main(camera, charges, found.first_pixel)
      and identical(found.charges, island_alone(camera, charges, found.first_pixel))
      and found.has_tail_on_edge == has_tail(camera, charges, found.first_pixel)
      and found.stray_islands == island_count(camera, charges) - 1
      and identical(
        found.stray_charge,
        charge_outside(camera, charges, found.first_pixel, charges.size),
      )
      and is_rival_size(found.rival_pixels, camera, charges, found.first_pixel)
      and found.rival_pixels <= island_size(camera, charges, found.first_pixel)
  }

  Chart { islands, island_at } = chart_islands(camera, charges)
  main = try choose_main(islands)
  first_pixel = islands[main].first_pixel
  prove every pixel in 0..charges.size {
    if is_lit(camera, charges, pixel) and island_at[pixel] is some(index) {
      islands[index].pixel_count == island_size(camera, charges, pixel)
        and islands[index].is_on_edge == reaches_edge(camera, charges, pixel)
        and starts_island(camera, charges, pixel) == (pixel == islands[index].first_pixel)
    }
  } by {
    if island_at[pixel] is some(at) {
      any_member_names_island(camera, charges, islands[at].first_pixel, pixel)
    }
  }

  prove is_main(camera, charges, first_pixel)

  var kept = List.filled(charges.size, F32(0)), stray_charge = 0.0, strays_on_edge = List<Size>()
  for pixel, charge in charges {
    invariant identical(stray_charge, charge_outside(camera, charges, first_pixel, pixel))
    invariant every at in 0..charges.size {
      identical(
        kept[at],
        if at < pixel and share_island(camera, charges, first_pixel, at) {
          charges[at]
        } else {
          F32(0)
        },
      )
    }

    invariant every at in strays_on_edge {
      is_stray(camera, charges, first_pixel, at) and reaches_edge(camera, charges, at)
    }

    invariant every at in 0..pixel {
      if is_stray(camera, charges, first_pixel, at) and reaches_edge(camera, charges, at) {
        strays_on_edge.has(at)
      }
    }

    if not charge > 0.0 or camera.pixels[pixel].is_broken { continue }

    if island_at[pixel] is some(index) and index != main {
      stray_charge += charge
      if islands[index].is_on_edge { strays_on_edge.push(pixel) }
    } else {
      kept[pixel] = charge
    }
  }

  has_tail_on_edge = strays_on_edge.any(pixel => is_near_light(camera, kept, pixel))
  MainIsland {
    first_pixel,
    charges: kept,
    has_tail_on_edge,
    stray_islands: islands.size - 1,
    stray_charge,
    rival_pixels: count_rival_pixels(islands, main),
  }
}

// An island's pixels are its lit ones. The broken pixels that join them add nothing.
data Island {
  first_pixel: Size,
  pixel_count: Size = 0,
  charge: F64 = 0.0,
  is_on_edge: Bool = false,
}

data Chart {
  // These are in the order of their first pixels.
  islands: List<Island>,
  // The index of each lit pixel's island. A broken pixel has one too, if it's joined to an island.
  island_at: List<Size?>,
}

// Each island is listed once, and its index is on just the pixels that are joined to it.
spec fn are_charted(camera: Camera, charges: [F32], islands: [Island], island_at: [Size?]) -> Bool {
  island_at.size == charges.size
    and (every found in island_at {
      if found is some(index) { index < islands.size }
    })
    and every index, island in islands {
      starts_island(camera, charges, island.first_pixel)
        and island_at[island.first_pixel] == index
        and (every earlier in 0..index { islands[earlier].first_pixel < island.first_pixel })
        and every pixel in 0..charges.size {
          (island_at[pixel] == index) == are_joined(camera, charges, island.first_pixel, pixel)
        }
    }
}

// The island's numbers come from its pixels before `end`.
spec fn is_tallied(camera: Camera, charges: [F32], island: Island, end: Int) -> Bool {
  Island { first_pixel: first, pixel_count, charge, is_on_edge } = island
  pixel_count == range_list(0, end).count(pixel => share_island(camera, charges, first, pixel))
    and identical(charge, island_charge(camera, charges, first, end))
    and is_on_edge == any pixel in 0..end {
      share_island(camera, charges, first, pixel) and camera.is_on_edge[pixel]
    }
}

fn chart_islands(camera: Camera, charges: [F32]) -> Chart {
  require charges.size == camera.pixels.size
  claim are_charted(camera, charges, result.islands, result.island_at)
  claim every pixel in 0..charges.size {
    if is_lit(camera, charges, pixel) { result.island_at[pixel] is not none }
  }

  claim every island in result.islands { is_tallied(camera, charges, island, charges.size) }
  claim result.islands.size == island_count(camera, charges)

  var islands = List<Island>(), island_at: List<Size?> = List.filled(charges.size, none)
  for pixel, charge in charges {
    invariant are_charted(camera, charges, islands, island_at)
    invariant every done in 0..pixel {
      if is_lit(camera, charges, done) { island_at[done] is not none }
    }

    invariant every island in islands { island.first_pixel < pixel }
    invariant every island in islands { is_tallied(camera, charges, island, pixel) }
    invariant islands.size
      == range_list(0, pixel).count(done => starts_island(camera, charges, done))

    if not charge > 0.0 or camera.pixels[pixel].is_broken { continue }

    index = island_at[pixel] else islands.size
    if index == islands.size {
      proof island_is_new(camera, charges, islands, island_at, pixel)
      flood(camera, charges, pixel, index, edit island_at)
      islands.push(Island { first_pixel: pixel })
    }

    // Adding up here, and not as the flood goes, rounds the charge just as its streak's will be.
    edit island = islands[index]
    island.pixel_count += 1
    island.charge += charge
    if camera.is_on_edge[pixel] { island.is_on_edge = true }
  }

  Chart { islands, island_at }
}

// Marks all that's joined to `start`. Broken pixels are marked too, so none is visited twice.
fn flood(camera: Camera, charges: [F32], start: Size, index: Size, edit island_at: [Size?]) {
  require charges.size == camera.pixels.size, island_at.size == charges.size, start < charges.size
  proved require is_lit(camera, charges, start)
  proved require every pixel, found in island_at {
    found is none or (found != index and not are_joined(camera, charges, start, pixel))
  }

  claim every pixel in 0..charges.size {
    if are_joined(camera, charges, start, pixel) {
      island_at[pixel] == index
    } else {
      island_at[pixel] == (old island_at)[pixel]
    }
  }

  claim terminates

  proof step_joins(camera, charges, start, start)
  island_at[start] = index
  var waiting: List<Size> = [start]
  while waiting.pop() is some(pixel) {
    decreases island_at.count(found => found is none) + waiting.size
    invariant is_flooding(camera, charges, old island_at, island_at, start, index)
    invariant every at in waiting { at < charges.size and island_at[at] == index }
    invariant every at in 0..charges.size {
      if island_at[at] == index {
        waiting.has(at) or has_spread(camera, charges, island_at, at, index)
      }
    }

    spec work_left = island_at.count(found => found is none) + waiting.size
    for side, other in camera.neighbors[pixel] {
      invariant island_at.count(found => found is none) + waiting.size == work_left
      invariant is_flooding(camera, charges, old island_at, island_at, start, index)
      invariant every at in waiting { at < charges.size and island_at[at] == index }
      invariant every at in 0..charges.size {
        if island_at[at] == index and at != pixel {
          waiting.has(at) or has_spread(camera, charges, island_at, at, index)
        }
      }

      invariant every done in camera.neighbors[pixel][..side] {
        if is_passable(camera, charges, done) { island_at[done] == index }
      }

      if island_at[other] is none and (charges[other] > 0.0 or camera.pixels[other].is_broken) {
        proof step_joins(camera, charges, pixel, other)
        proof joins_add_up(camera, charges, start, pixel, other)
        island_at[other] = index
        waiting.push(other)
      }
    }
  }

  proof flood_covers_joins(camera, charges, island_at, start, index)
}

// Returns the index of the first island that has the most pixels, and then the most charge.
fn choose_main(islands: [Island]) -> Size? {
  islands.find_max_by(island => (island.pixel_count, island.charge))
}

fn count_rival_pixels(islands: [Island], main: Size) -> Size {
  claim every index, island in islands { index == main or island.pixel_count <= result }
  claim result == 0
    or any index, island in islands { index != main and island.pixel_count == result }

  var most: Size = 0
  for index, island in islands {
    if index != main { most = max(most, island.pixel_count) }
  }

  most
}

// The pixel shares a neighbor with one whose charge is above zero.
fn is_near_light(camera: Camera, charges: [F32], pixel: Size) -> Bool {
  require charges.size == camera.pixels.size, pixel < charges.size
  claim result == any other in 0..charges.size {
    charges[other] > 0.0 and share_neighbor(camera, pixel, other)
  }

  camera.neighbors[pixel].any(
    between => camera.neighbors[between].any(other => charges[other] > 0.0)
  )
}
