// Measures the light that's left in each cleaned image.

import ./batch { BadBatch, count_images, image_of, is_readable }
import ./camera { Camera, is_lit }
import ./ellipse { Ellipse, Spot, is_ellipse_of }
import ./islands { find_main_island, island_alone, island_size, reaches_edge }

pub data MeasureOptions {
  // Measures only the island that has the most pixels in each image. That leaves out stray light
  // that lies apart from it, but not any that's joined to it.
  main_island_only: Bool = false,
}

pub data Streak {
  ellipse: Ellipse,
  // The sum of its pixels' charges.
  charge: F64,
  pixel_count: Int,
  // It has a pixel on the camera's edge, or a stray island that could be its tail has, so some of
  // its light may be missing.
  is_cut_off: Bool,
  // How many other islands of light were left out of it. Even with none, it may hold stray light.
  stray_islands: Int = 0,
  // The total charge of those islands.
  stray_charge: F64 = 0.0,
  // The most pixels in any one of them.
  rival_pixels: Int = 0,
}

// These ranges hold whatever `measure` can return, and keep the sums that give a direction finite.
pub fn Streak.is_valid(self) -> Bool {
  Ellipse { x, y, length, width, angle } = @ellipse
  x.abs() <= 180.0
    and y.abs() <= 180.0
    and 0.0 <= width <= length <= 180.0
    and angle.abs() <= 90.0
    and 1e-50 <= @charge <= 1e60
    and @pixel_count >= 1
    and @stray_islands >= 0
    and 0.0 <= @stray_charge <= 1e60
    and 0 <= @rival_pixels <= @pixel_count
}

// What a telescope saw is nothing, or a streak whose numbers are in the ranges that a camera gives.
pub spec fn is_valid_streak(seen: Streak?) -> Bool {
  streak = seen else return true

  // These patterns name every field, so that a new one can't be overlooked.
  Streak {
    ellipse: shape,
    charge,
    pixel_count,
    is_cut_off: _,
    stray_islands,
    stray_charge,
    rival_pixels,
  } = streak

  Ellipse { x, y, length, width, angle } = shape
  x.abs() <= 180.0
    and y.abs() <= 180.0
    and 0.0 <= width <= length <= 180.0
    and angle.abs() <= 90.0
    and 1e-50 <= charge <= 1e60
    and pixel_count >= 1
    and stray_islands >= 0
    and 0.0 <= stray_charge <= 1e60
    and 0 <= rival_pixels <= pixel_count
}

// Returns the streak in each image of a cleaned batch, or none for an image that's dark. A streak
// is made of all the working pixels whose charge is above zero, or just those of the main island.
export fn measure(
  camera: Camera,
  charges: [F32],
  options: MeasureOptions = MeasureOptions {},
) -> List<Streak?> fails BadBatch {
  claim succeeds == is_readable(charges, camera)
  claim if succeeds {
    result.size * camera.pixel_count() == charges.size and every image, streak in result {
      if options.main_island_only {
        describes_main_island(streak, camera, image_of(charges, camera, image))
      } else {
        describes(streak, camera, image_of(charges, camera, image))
      }
    }
  }

  size = camera.pixel_count()
  var streaks = List<Streak?>(), spots = List<Spot>()
  for image in 0..count_images(camera, charges) {
    (start, end) = (image * size, (image + 1) * size)
    streaks.push(
      if options.main_island_only {
        measure_main_island(camera, charges[start..end], edit spots)
      } else {
        measure_image(camera, charges[start..end], edit spots)
      }
    )
  }

  streaks
}

// A main island's streak has the very numbers that its image gives without the option, once the
// other islands are zeroed.
pub proof fn main_island_is_measured_as_if_alone(
  camera: Camera,
  batch: [F32],
  image: Size,
  main: Size,
  alone: [F32],
) {
  require islands.is_main(camera, image_of(batch, camera, image), main)
  require identical(alone, island_alone(camera, image_of(batch, camera, image), main))

  claim if measure(camera, batch, MeasureOptions { main_island_only: true }) returns streaks {
    if measure(camera, alone) returns plain { have_same_light(streaks[image], plain[0]) }
  }

  prove every found: Streak? {
    every plain: Streak? {
      if describes_main_island(found, camera, image_of(batch, camera, image))
          and describes(plain, camera, alone) {
        have_same_light(found, plain)
      }
    }
  } by {
    descriptions_agree(camera, image_of(batch, camera, image), main, found, plain)
  }
}

spec fn have_same_light(a: Streak?, b: Streak?) -> Bool {
  a is some(first)
    and b is some(second)
    and identical(first.ellipse, second.ellipse)
    and identical(first.charge, second.charge)
    and first.pixel_count == second.pixel_count
}

proof fn descriptions_agree(
  camera: Camera,
  charges: [F32],
  main: Int,
  found: Streak?,
  plain: Streak?,
) {
  require islands.is_main(camera, charges, main), describes_main_island(found, camera, charges)
  require describes(plain, camera, island_alone(camera, charges, main))
  claim have_same_light(found, plain)

  islands.main_island_is_unique(camera, charges, main)
  islands.lit_pixel_is_in_exactly_one_island(camera, charges, main, main, main)
  prove every pixel in 0..charges.size {
    is_lit(camera, island_alone(camera, charges, main), pixel)
      == islands.share_island(camera, charges, main, pixel)
  }

  prove is_lit(camera, island_alone(camera, charges, main), main)
  prove found is some(streak) and is_streak_of_island(streak, camera, charges, main)
}

// There's a streak exactly if a pixel is lit, and it's cut off exactly if one on the edge is. Its
// numbers come from all the lit pixels, and from no others.
spec fn describes(streak: Streak?, camera: Camera, charges: [F32]) -> Bool {
  spots = lit_spots(camera, charges, charges.size)
  charges.size == camera.pixel_count() and match streak {
    none => not any pixel in 0..charges.size { is_lit(camera, charges, pixel) }
    some(found) => (any pixel in 0..charges.size { is_lit(camera, charges, pixel) })
      and found.pixel_count
        == range_list(0, charges.size).count(pixel => is_lit(camera, charges, pixel))
      and identical(found.charge, spots.sum(spot => spot.charge))
      and is_ellipse_of(found.ellipse, spots)
      and found.stray_islands == 0
      and identical(found.stray_charge, 0.0)
      and found.rival_pixels == 0
      and found.is_cut_off == any pixel in 0..charges.size {
        is_lit(camera, charges, pixel) and camera.is_on_edge[pixel]
      }
  }
}

spec fn describes_main_island(streak: Streak?, camera: Camera, charges: [F32]) -> Bool {
  charges.size == camera.pixel_count() and match streak {
    none => not any pixel in 0..charges.size { is_lit(camera, charges, pixel) }
    some(found) => any main in 0..charges.size {
      islands.is_main(camera, charges, main) and is_streak_of_island(found, camera, charges, main)
    }
  }
}

// The ellipse and the charge are pinned just as in `describes`, for the image of this island alone.
spec fn is_streak_of_island(streak: Streak, camera: Camera, charges: [F32], main: Int) -> Bool {
  spots = lit_spots(camera, island_alone(camera, charges, main), charges.size)
  is_ellipse_of(streak.ellipse, spots)
    and identical(streak.charge, spots.sum(spot => spot.charge))
    and streak.pixel_count == island_size(camera, charges, main)
    and streak.is_cut_off
      == (reaches_edge(camera, charges, main) or islands.has_tail(camera, charges, main))
    and streak.stray_islands == islands.island_count(camera, charges) - 1
    and identical(streak.stray_charge, islands.charge_outside(camera, charges, main, charges.size))
    and islands.is_rival_size(streak.rival_pixels, camera, charges, main)
    and streak.rival_pixels <= streak.pixel_count
}

// Returns the position and the exact charge of each lit pixel before `end`.
spec fn lit_spots(camera: Camera, charges: [F32], end: Int) -> [Spot] {
  if end <= 0 { return [] }

  last = end - 1
  earlier = lit_spots(camera, charges, last)
  if not is_lit(camera, charges, last) { return earlier }
  earlier + [Spot { x: camera.centers[last].x, y: camera.centers[last].y, charge: charges[last] }]
}

// `spots` is only scratch space, which a batch's images share.
fn measure_image(camera: Camera, charges: [F32], edit spots: List<Spot>) -> Streak? {
  require charges.size == camera.pixel_count()
  claim describes(result, camera, charges)

  spots.clear()
  var is_cut_off = false
  for at, charge in charges {
    invariant identical(spots, lit_spots(camera, charges, at))
    invariant spots.size == range_list(0, at).count(pixel => is_lit(camera, charges, pixel))

    if camera.pixel_is_lit(charges, at) {
      spots.push(Spot { x: camera.centers[at].x, y: camera.centers[at].y, charge })
      if camera.is_on_edge[at] { is_cut_off = true }
    }
  }

  if spots.is_empty() { return none }
  Streak {
    ellipse: ellipse.fit(spots),
    charge: spots.sum(spot => spot.charge),
    pixel_count: spots.size,
    is_cut_off,
  }
}

fn measure_main_island(camera: Camera, charges: [F32], edit spots: List<Spot>) -> Streak? {
  require charges.size == camera.pixel_count()
  claim describes_main_island(result, camera, charges)

  main = try find_main_island(camera, charges)
  prove every pixel in 0..charges.size {
    is_lit(camera, main.charges, pixel)
      == islands.share_island(camera, charges, main.first_pixel, pixel)
  }

  alone = try measure_image(camera, main.charges, edit spots)
  Streak {
    ..alone,
    is_cut_off: alone.is_cut_off or main.has_tail_on_edge,
    stray_islands: main.stray_islands,
    stray_charge: main.stray_charge,
    rival_pixels: main.rival_pixels,
  }
}
