// Splits an image's light into islands, to tell a shower from stars and afterpulses.

import ./camera { Camera }

pub data MainIsland {
  // The image, with everything but this island zeroed.
  charges: List<F32>,
  // Another island is on the edge, and is near enough to be this one's tail.
  has_tail_on_edge: Bool,
  stray_islands: Size,
  stray_charge: F64,
  rival_pixels: Size,
}

// Returns none if the image is dark.
pub fn find_main_island(camera: Camera, charges: [F32]) -> MainIsland? {
  require charges.size == camera.pixels.size

  Chart { islands, island_at } = chart_islands(camera, charges)
  main = try choose_main(islands)

  var kept = List.filled(charges.size, F32(0)), stray_charge = 0.0, strays_on_edge = List<Size>()
  for pixel, charge in charges {
    if not charge > 0.0 or camera.pixels[pixel].is_broken { continue }

    if island_at[pixel] is some(index) and index != main {
      stray_charge += charge
      if islands[index].is_on_edge { strays_on_edge.push(pixel) }
    } else {
      kept[pixel] = charge
    }
  }

  has_tail_on_edge = strays_on_edge.any(pixel => is_near_light(camera, kept, pixel))
  MainIsland {
    charges: kept,
    has_tail_on_edge,
    stray_islands: islands.size - 1,
    stray_charge,
    rival_pixels: count_rival_pixels(islands, main),
  }
}

// An island's pixels are its lit ones. The broken pixels that join them add nothing.
data Island {
  first_pixel: Size,
  pixel_count: Size = 0,
  charge: F64 = 0.0,
  is_on_edge: Bool = false,
}

data Chart {
  // These are in the order of their first pixels.
  islands: List<Island>,
  // The index of each lit pixel's island. A broken pixel has one too, if it's joined to an island.
  island_at: List<Size?>,
}

fn chart_islands(camera: Camera, charges: [F32]) -> Chart {
  require charges.size == camera.pixels.size

  var islands = List<Island>(), island_at: List<Size?> = List.filled(charges.size, none)
  for pixel, charge in charges {
    if not charge > 0.0 or camera.pixels[pixel].is_broken { continue }

    index = island_at[pixel] else islands.size
    if index == islands.size {
      flood(camera, charges, pixel, index, edit island_at)
      islands.push(Island { first_pixel: pixel })
    }

    // Adding up here, and not as the flood goes, rounds the charge just as its streak's will be.
    edit island = islands[index]
    island.pixel_count += 1
    island.charge += charge
    if camera.is_on_edge[pixel] { island.is_on_edge = true }
  }

  Chart { islands, island_at }
}

// Marks all that's joined to `start`. Broken pixels are marked too, so none is visited twice.
fn flood(camera: Camera, charges: [F32], start: Size, index: Size, edit island_at: [Size?]) {
  require charges.size == camera.pixels.size, island_at.size == charges.size, start < charges.size

  island_at[start] = index
  var waiting: List<Size> = [start]
  while waiting.pop() is some(pixel) {
    for other in camera.neighbors[pixel] {
      if island_at[other] is none and (charges[other] > 0.0 or camera.pixels[other].is_broken) {
        island_at[other] = index
        waiting.push(other)
      }
    }
  }
}

// Returns the index of the first island that has the most pixels, and then the most charge.
fn choose_main(islands: [Island]) -> Size? {
  islands.find_max_by(island => (island.pixel_count, island.charge))
}

fn count_rival_pixels(islands: [Island], main: Size) -> Size {
  var most: Size = 0
  for index, island in islands {
    if index != main { most = max(most, island.pixel_count) }
  }

  most
}

// The pixel shares a neighbor with one whose charge is above zero.
fn is_near_light(camera: Camera, charges: [F32], pixel: Size) -> Bool {
  require charges.size == camera.pixels.size, pixel < charges.size

  camera.neighbors[pixel].any(
    between => camera.neighbors[between].any(other => charges[other] > 0.0)
  )
}
