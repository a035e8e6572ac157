// Relates the code's chart of the islands, and its list of stray pixels, to the island rules.

part of islands

spec fn is_chart_of(camera: Camera, charges: [F32], chart: Chart) -> Bool {
  are_charted(camera, charges, chart.islands, chart.island_at)
    and (every pixel in 0..charges.size {
      if is_lit(camera, charges, pixel) { chart.island_at[pixel] is not none }
    })
    and (every island in chart.islands { is_tallied(camera, charges, island, charges.size) })
    and chart.islands.size == island_count(camera, charges)
}

// Each island is listed once, and its index is on just the pixels that are joined to it.
spec fn are_charted(camera: Camera, charges: [F32], islands: [Island], island_at: [Size?]) -> Bool {
  island_at.size == charges.size
    and (every found in island_at {
      if found is some(index) { index < islands.size }
    })
    and every index, island in islands {
      starts_island(camera, charges, island.first_pixel)
        and island_at[island.first_pixel] == index
        and (every earlier in 0..index { islands[earlier].first_pixel < island.first_pixel })
        and every pixel in 0..charges.size {
          (island_at[pixel] == index) == are_joined(camera, charges, island.first_pixel, pixel)
        }
    }
}

// The island's numbers come from its pixels before `end`.
spec fn is_tallied(camera: Camera, charges: [F32], island: Island, end: Int) -> Bool {
  Island { first_pixel: first, pixel_count, charge, is_on_edge } = island
  pixel_count == range_list(0, end).count(pixel => share_island(camera, charges, first, pixel))
    and identical(charge, island_charge(camera, charges, first, end))
    and is_on_edge == any pixel in 0..end {
      share_island(camera, charges, first, pixel) and camera.is_on_edge[pixel]
    }
}

proof fn chart_tells_of_each_lit_pixel(camera: Camera, charges: [F32], chart: Chart) {
  require is_chart_of(camera, charges, chart)
  claim every pixel in 0..charges.size {
    if is_lit(camera, charges, pixel) and chart.island_at[pixel] is some(index) {
      chart.islands[index].pixel_count == island_size(camera, charges, pixel)
        and chart.islands[index].is_on_edge == reaches_edge(camera, charges, pixel)
        and starts_island(camera, charges, pixel) == (pixel == chart.islands[index].first_pixel)
    }
  } by {
    if chart.island_at[pixel] is some(at) {
      any_member_names_island(camera, charges, chart.islands[at].first_pixel, pixel)
    }
  }
}

// The list has just the other islands' pixels before `end`, in an order that gives their charge.
spec fn are_strays(camera: Camera, charges: [F32], main: Int, strays: [Size], end: Int) -> Bool {
  (every pixel in strays { is_stray(camera, charges, main, pixel) })
    and (every pixel in 0..end {
      if is_stray(camera, charges, main, pixel) { strays.has(pixel) }
    })
    and identical(charge_of(charges, strays), charge_outside(camera, charges, main, end))
}

// Adds up these pixels' charges, in the order that they're listed.
spec fn charge_of(charges: [F32], pixels: [Size]) -> F64 {
  last = pixels.last() else return 0.0
  charge_of(charges, pixels[..pixels.size - 1]) + (charges.get(last) else 0.0)
}

spec fn shows_a_tail(camera: Camera, chart: Chart, kept: [F32], strays: [Size]) -> Bool {
  any pixel in strays {
    pixel < chart.island_at.size
      and chart.island_at[pixel] is some(index)
      and index < chart.islands.size
      and chart.islands[index].is_on_edge
      and any own in 0..kept.size { kept[own] > 0.0 and share_neighbor(camera, pixel, own) }
  }
}

proof fn strays_show_any_tail(
  camera: Camera,
  charges: [F32],
  chart: Chart,
  main: Int,
  strays: [Size],
) {
  require is_chart_of(camera, charges, chart),
    are_strays(camera, charges, main, strays, charges.size)

  spec kept = island_alone(camera, charges, main)

  claim shows_a_tail(camera, chart, kept, strays) == has_tail(camera, charges, main)

  chart_tells_of_each_lit_pixel(camera, charges, chart)
  prove every own in 0..charges.size {
    (kept[own] > 0.0) == share_island(camera, charges, main, own)
  }
}
