// Shows that being joined is an equivalence, and that a flood misses nothing that's joined.

part of islands

proof fn walk_joins(camera: Camera, charges: [F32], from: Int, to: Int, walk: Walk) {
  claim if leads_to(camera, charges, from, to, walk.steps) { are_joined(camera, charges, from, to) }
}

proof fn walks_add_up(
  camera: Camera,
  charges: [F32],
  a: Int,
  b: Int,
  c: Int,
  first: Int,
  second: Int,
) {
  require leads_to(camera, charges, a, b, first), leads_to(camera, charges, b, c, second)
  decreases max(second, 0)
  claim leads_to(camera, charges, a, c, first + second)

  if second > 0 {
    prove every last in 0..camera.pixel_count() {
      if leads_to(camera, charges, b, last, second - 1) {
        leads_to(camera, charges, a, last, first + second - 1)
      }
    } by {
      walks_add_up(camera, charges, a, b, last, first, second - 1)
    }
  }
}

proof fn joins_add_up(camera: Camera, charges: [F32], a: Int, b: Int, c: Int) {
  require are_joined(camera, charges, a, b), are_joined(camera, charges, b, c)
  claim are_joined(camera, charges, a, c)

  prove every first: Walk {
    every second: Walk {
      if leads_to(camera, charges, a, b, first.steps)
          and leads_to(camera, charges, b, c, second.steps) {
        are_joined(camera, charges, a, c)
      }
    }
  } by {
    walks_add_up(camera, charges, a, b, c, first.steps, second.steps)
  }
}

proof fn step_joins(camera: Camera, charges: [F32], a: Int, b: Int) {
  require is_passable(camera, charges, a), is_passable(camera, charges, b)
  require a == b or are_beside(camera.pixels(), camera.spacing, a, b)
  claim are_joined(camera, charges, a, b)

  prove leads_to(camera, charges, a, a, 0)

  walk_joins(camera, charges, a, b, Walk { steps: Int(a != b) })
}

proof fn walk_reverses(camera: Camera, charges: [F32], a: Int, b: Int, steps: Int) {
  require leads_to(camera, charges, a, b, steps)
  decreases max(steps, 0)
  claim are_joined(camera, charges, b, a)

  if steps > 0 {
    prove every last in 0..camera.pixel_count() {
      if leads_to(camera, charges, a, last, steps - 1)
          and are_beside(camera.pixels(), camera.spacing, last, b) {
        are_joined(camera, charges, b, a)
      }
    } by {
      // The way back starts by undoing the last step.
      neighbors_are_mutual(camera.pixels(), camera.spacing, last, b)
      step_joins(camera, charges, b, last)
      walk_reverses(camera, charges, a, last, steps - 1)
      joins_add_up(camera, charges, b, last, a)
    }
  }
}

proof fn join_reverses(camera: Camera, charges: [F32], a: Int, b: Int) {
  require are_joined(camera, charges, a, b)
  claim are_joined(camera, charges, b, a)

  prove every walk: Walk {
    if leads_to(camera, charges, a, b, walk.steps) { are_joined(camera, charges, b, a) }
  } by {
    walk_reverses(camera, charges, a, b, walk.steps)
  }
}

proof fn joined_alike(camera: Camera, charges: [F32], a: Int, b: Int, other: Int) {
  require are_joined(camera, charges, a, b)
  claim are_joined(camera, charges, a, other) == are_joined(camera, charges, b, other)
  claim are_joined(camera, charges, a, other) == are_joined(camera, charges, other, b)

  join_reverses(camera, charges, a, b)
  if are_joined(camera, charges, a, other) { joins_add_up(camera, charges, b, a, other) }
}

// The flood has marked its start, and only pixels that are joined to that.
spec fn is_flooding(
  camera: Camera,
  charges: [F32],
  before: [Size?],
  now: [Size?],
  start: Size,
  index: Size,
) -> Bool {
  start < now.size
    and now[start] == index
    and now.size == before.size
    and every pixel in 0..now.size {
      if now[pixel] == index {
        are_joined(camera, charges, start, pixel)
      } else {
        now[pixel] == before[pixel]
      }
    }
}

// All that's one step from the pixel has this index.
spec fn has_spread(
  camera: Camera,
  charges: [F32],
  island_at: [Size?],
  pixel: Int,
  index: Size,
) -> Bool {
  every other in 0..island_at.size {
    if are_beside(camera.pixels(), camera.spacing, pixel, other)
        and is_passable(camera, charges, other) {
      island_at[other] == index
    }
  }
}

spec fn is_flooded(
  camera: Camera,
  charges: [F32],
  island_at: [Size?],
  start: Size,
  index: Size,
) -> Bool {
  start < island_at.size
    and island_at[start] == index
    and island_at.size == charges.size
    and every pixel in 0..island_at.size {
      if island_at[pixel] == index { has_spread(camera, charges, island_at, pixel, index) }
    }
}

proof fn flood_covers_walks(
  camera: Camera,
  charges: [F32],
  island_at: [Size?],
  start: Size,
  index: Size,
  steps: Int,
) {
  require is_flooded(camera, charges, island_at, start, index)
  decreases max(steps, 0)
  claim every pixel in 0..island_at.size {
    if leads_to(camera, charges, start, pixel, steps) { island_at[pixel] == index }
  }

  if steps > 0 {
    flood_covers_walks(camera, charges, island_at, start, index, steps - 1)
  }
}

proof fn flood_covers_joins(
  camera: Camera,
  charges: [F32],
  island_at: [Size?],
  start: Size,
  index: Size,
) {
  require is_flooded(camera, charges, island_at, start, index)
  claim every pixel in 0..island_at.size {
    if are_joined(camera, charges, start, pixel) { island_at[pixel] == index }
  }

  prove every walk: Walk {
    every pixel in 0..island_at.size {
      if leads_to(camera, charges, start, pixel, walk.steps) { island_at[pixel] == index }
    }
  } by {
    flood_covers_walks(camera, charges, island_at, start, index, walk.steps)
  }
}

// The first lit pixel that no flood has reached starts an island, which overlaps no other.
proof fn island_is_new(
  camera: Camera,
  charges: [F32],
  islands: [Island],
  island_at: [Size?],
  first: Size,
) {
  require are_charted(camera, charges, islands, island_at)
  require is_lit(camera, charges, first), island_at[first] is none
  require every done in 0..first {
    if is_lit(camera, charges, done) { island_at[done] is not none }
  }

  claim every pixel, found in island_at {
    if found is not none { not are_joined(camera, charges, first, pixel) }
  }

  claim starts_island(camera, charges, first)
  claim is_tallied(camera, charges, Island { first_pixel: first }, first)

  prove every pixel, found in island_at {
    if found is not none { not are_joined(camera, charges, first, pixel) }
  } by {
    if found is some(index) {
      joined_alike(camera, charges, islands[index].first_pixel, pixel, first)
    }
  }

  prove every end in 0..=first { identical(island_charge(camera, charges, first, end), 0.0) }
}

proof fn any_member_names_island(camera: Camera, charges: [F32], a: Int, b: Int) {
  require share_island(camera, charges, a, b)
  claim island_size(camera, charges, b) == island_size(camera, charges, a)
  claim reaches_edge(camera, charges, b) == reaches_edge(camera, charges, a)
  claim if starts_island(camera, charges, a) { starts_island(camera, charges, b) == (b == a) }

  join_reverses(camera, charges, a, b)
}

proof fn no_island_is_larger(camera: Camera, charges: [F32], main: Int, member: Int) {
  require is_main(camera, charges, main)
  decreases max(member, 0)
  claim island_size(camera, charges, member) <= island_size(camera, charges, main)

  prove every earlier in 0..member {
    if share_island(camera, charges, member, earlier) {
      island_size(camera, charges, member) <= island_size(camera, charges, main)
    }
  } by {
    any_member_names_island(camera, charges, member, earlier)
    no_island_is_larger(camera, charges, main, earlier)
  }
}
