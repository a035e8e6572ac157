// Defines islands for the claims, by the pixels' positions and without the code's flood.

part of islands

spec fn is_passable(camera: Camera, charges: [F32], pixel: Int) -> Bool {
  0 <= pixel < min(charges.size, camera.pixel_count())
    and (is_lit(camera, charges, pixel) or camera.is_broken[pixel])
}

// A path of this many steps between neighbors runs over pixels that are lit or broken.
spec fn leads_to(camera: Camera, charges: [F32], from: Int, to: Int, steps: Int) -> Bool {
  decreases max(steps, 0)
  claim if result {
    steps >= 0 and is_passable(camera, charges, from) and is_passable(camera, charges, to)
  }

  is_passable(camera, charges, to)
    and ((steps == 0 and from == to)
      or (steps > 0 and any last in 0..camera.pixel_count() {
        leads_to(camera, charges, from, last, steps - 1)
          and are_beside(camera.pixels(), camera.spacing, last, to)
      }))
}

// It's a spec type so that its length has no limit.
spec data Walk { steps: Int }

spec fn are_joined(camera: Camera, charges: [F32], a: Int, b: Int) -> Bool {
  opaque

  claim if result {
    is_passable(camera, charges, a) and is_passable(camera, charges, b)
  }

  any walk: Walk { leads_to(camera, charges, a, b, walk.steps) }
}

pub spec fn share_island(camera: Camera, charges: [F32], a: Int, b: Int) -> Bool {
  is_lit(camera, charges, a) and is_lit(camera, charges, b) and are_joined(camera, charges, a, b)
}

pub proof fn lit_pixel_is_in_exactly_one_island(
  camera: Camera,
  charges: [F32],
  pixel: Int,
  a: Int,
  b: Int,
) {
  claim share_island(camera, charges, pixel, pixel) == is_lit(camera, charges, pixel)
  claim if share_island(camera, charges, a, pixel) {
    share_island(camera, charges, b, pixel) == share_island(camera, charges, a, b)
  }

  if is_lit(camera, charges, pixel) { step_joins(camera, charges, pixel, pixel) }
  if are_joined(camera, charges, a, pixel) { joined_alike(camera, charges, a, pixel, b) }
}

// The specs name an island by the lit pixel that it lists first.
spec fn starts_island(camera: Camera, charges: [F32], first: Int) -> Bool {
  is_lit(camera, charges, first)
    and every earlier in 0..first { not share_island(camera, charges, first, earlier) }
}

pub spec fn island_size(camera: Camera, charges: [F32], first: Int) -> Int {
  range_list(0, charges.size).count(pixel => share_island(camera, charges, first, pixel))
}

// Adds up the charges of an island's pixels before `end`.
spec fn island_charge(camera: Camera, charges: [F32], first: Int, end: Int) -> F64 {
  claim result >= 0.0

  if end <= 0 { return 0.0 }

  earlier = island_charge(camera, charges, first, end - 1)
  if share_island(camera, charges, first, end - 1) { earlier + charges[end - 1] } else { earlier }
}

// Any other island has fewer pixels, or else less charge, or else starts later.
pub spec fn is_main(camera: Camera, charges: [F32], first: Int) -> Bool {
  starts_island(camera, charges, first) and every other in 0..charges.size {
    if starts_island(camera, charges, other) and other != first {
      outranks(camera, charges, first, other)
    }
  }
}

spec fn outranks(camera: Camera, charges: [F32], a: Int, b: Int) -> Bool {
  (a_size, b_size) = (island_size(camera, charges, a), island_size(camera, charges, b))
  a_charge = island_charge(camera, charges, a, charges.size)
  b_charge = island_charge(camera, charges, b, charges.size)
  a_size > b_size
    or (a_size == b_size and (a_charge > b_charge or (a_charge == b_charge and a < b)))
}

pub proof fn main_island_is_unique(camera: Camera, charges: [F32], main: Int) {
  require is_main(camera, charges, main)
  claim every other in 0..charges.size { is_main(camera, charges, other) == (other == main) }
}

pub proof fn main_island_is_largest(camera: Camera, charges: [F32], main: Int) {
  require is_main(camera, charges, main)
  claim every pixel in 0..charges.size {
    island_size(camera, charges, pixel) <= island_size(camera, charges, main)
  } by {
    no_island_is_larger(camera, charges, main, pixel)
  }
}

// Returns the image with everything but this island zeroed.
pub spec fn island_alone(camera: Camera, charges: [F32], first: Int) -> [F32] {
  range_list(0, charges.size)
    .map(pixel => if share_island(camera, charges, first, pixel) { charges[pixel] } else { F32(0) })
}

pub spec fn reaches_edge(camera: Camera, charges: [F32], member: Int) -> Bool {
  any pixel in 0..charges.size {
    share_island(camera, charges, member, pixel) and camera.is_on_edge[pixel]
  }
}

spec fn is_stray(camera: Camera, charges: [F32], main: Int, pixel: Int) -> Bool {
  is_lit(camera, charges, pixel) and not share_island(camera, charges, main, pixel)
}

// Another island has a pixel on the edge, and any of its pixels shares a neighbor with this one's.
pub spec fn has_tail(camera: Camera, charges: [F32], main: Int) -> Bool {
  any stray in 0..charges.size {
    is_stray(camera, charges, main, stray)
      and reaches_edge(camera, charges, stray)
      and any own in 0..charges.size {
        share_island(camera, charges, main, own) and share_neighbor(camera, stray, own)
      }
  }
}

spec fn share_neighbor(camera: Camera, a: Int, b: Int) -> Bool {
  any between in 0..camera.pixel_count() {
    are_beside(camera.pixels(), camera.spacing, a, between)
      and are_beside(camera.pixels(), camera.spacing, between, b)
  }
}

pub spec fn island_count(camera: Camera, charges: [F32]) -> Int {
  range_list(0, charges.size).count(pixel => starts_island(camera, charges, pixel))
}

// Adds up the charges of the other islands' pixels before `end`.
pub spec fn charge_outside(camera: Camera, charges: [F32], main: Int, end: Int) -> F64 {
  if end <= 0 { return 0.0 }

  earlier = charge_outside(camera, charges, main, end - 1)
  if is_stray(camera, charges, main, end - 1) { earlier + charges[end - 1] } else { earlier }
}

// That's the most pixels in any other island, or 0 if there's none.
pub spec fn is_rival_size(size: Int, camera: Camera, charges: [F32], main: Int) -> Bool {
  (every other in 0..charges.size {
    if is_stray(camera, charges, main, other) { island_size(camera, charges, other) <= size }
  })
    and (size == 0 or any other in 0..charges.size {
      is_stray(camera, charges, main, other) and island_size(camera, charges, other) == size
    })
}
