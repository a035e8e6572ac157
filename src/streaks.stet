// Measures the light that's left in each cleaned image.

import ./batch { BadBatch, count_images, image_of, is_readable }
import ./camera { Camera }
import ./ellipse { Ellipse, Spot }

pub data Streak {
  ellipse: Ellipse,
  // The sum of its pixels' charges.
  charge: F64,
  pixel_count: Int,
  // One of its pixels is on the camera's edge, so some of its light may be missing.
  is_cut_off: Bool,
}

// Returns the streak in each image of a cleaned batch, or none for an image that's dark. A streak
// is made of all the working pixels whose charge is above zero.
export fn measure(camera: Camera, charges: [F32]) -> List<Streak?> fails BadBatch {
  claim succeeds == is_readable(charges, camera)
  claim if succeeds {
    result.size * camera.pixels.size == charges.size and every image, streak in result {
      describes(streak, camera, image_of(charges, camera, image))
    }
  }

  size = camera.pixels.size
  var streaks = List<Streak?>(), spots = List<Spot>()
  for image in 0..count_images(camera, charges) {
    streaks.push(measure_image(camera, charges[image * size..(image + 1) * size], edit spots))
  }

  streaks
}

// There's a streak exactly if a pixel is lit, and it's cut off exactly if one on the edge is.
spec fn describes(streak: Streak?, camera: Camera, charges: [F32]) -> Bool {
  charges.size == camera.pixels.size and match streak {
    none => not any pixel in 0..charges.size { is_lit(camera, charges, pixel) }
    some(found) => (any pixel in 0..charges.size { is_lit(camera, charges, pixel) })
      and found.is_cut_off == any pixel in 0..charges.size {
        is_lit(camera, charges, pixel) and camera.is_on_edge[pixel]
      }
  }
}

spec fn is_lit(camera: Camera, charges: [F32], pixel: Int) -> Bool {
  0 <= pixel < min(charges.size, camera.pixels.size)
    and charges[pixel] > 0.0
    and not camera.pixels[pixel].is_broken
}

// `spots` is only scratch space, which a batch's images share.
fn measure_image(camera: Camera, charges: [F32], edit spots: List<Spot>) -> Streak? {
  require charges.size == camera.pixels.size
  claim describes(result, camera, charges)

  spots.clear()
  var is_cut_off = false
  for at, charge in charges {
    if charge > 0.0 and not camera.pixels[at].is_broken {
      spots.push(Spot { x: camera.pixels[at].x, y: camera.pixels[at].y, charge })
      if camera.is_on_edge[at] { is_cut_off = true }
    }
  }

  if spots.is_empty() { return none }
  Streak {
    ellipse: ellipse.fit(spots),
    charge: spots.sum(spot => spot.charge),
    pixel_count: spots.size,
    is_cut_off,
  }
}
