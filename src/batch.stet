// A batch is any number of images from one camera, one after another, each with a value for every
// pixel. This checks a batch where it comes in.

import ./camera { Camera }

pub type BadBatch =
  | partial_image
  | sizes_differ
  | bad_thresholds
  | bad_charge(Place)
  | bad_time(Place)

// A pixel in one of a batch's images. Both count from 0.
pub data Place { image: Size, pixel: Size }

BadBatch is Shown {
  fn text(self) -> Text {
    match self {
      :partial_image => "the batch isn't a whole number of this camera's images"
      :sizes_differ => "the batch needs one time for each charge"
      :bad_thresholds =>
        "the thresholds have to be finite, with 0 < dim <= bright and 0 < max_delay"
      :bad_charge(at) => "the charge of pixel {at.pixel} in image {at.image} isn't finite"
      :bad_time(at) => "the time of pixel {at.pixel} in image {at.image} isn't from -1,000,000 to 1,000,000 ns: count times from the trigger"
    }
  }
}

// Returns how many images a batch has. A broken pixel may hold anything, since it's never used.
pub fn count_images(camera: Camera, charges: [F32]) -> Size fails BadBatch {
  claim succeeds == is_readable(charges, camera)
  claim if succeeds { result * camera.pixel_count() == charges.size }
  claim if fails :bad_charge(at) {
    not image_of(charges, camera, at.image)[at.pixel].is_finite() and not camera.is_broken[at.pixel]
  }

  size = camera.pixel_count()
  if charges.size % size != 0 { fail :partial_image }

  count = charges.size / size
  for image in 0..count {
    if find_bad_charge(camera, charges[image * size..(image + 1) * size]) is some(pixel) {
      // Without this step, the proof needs a long search.
      prove not image_of(charges, camera, image)[pixel].is_finite() and not camera.is_broken[pixel]
      fail :bad_charge(Place { image, pixel })
    }
  }

  count
}

fn find_bad_charge(camera: Camera, charges: [F32]) -> Size? {
  require charges.size == camera.pixel_count()

  if are_all_finite(charges) { return none }

  for pixel, charge in charges {
    if not charge.is_finite() and not camera.is_broken[pixel] { return pixel }
  }

  none
}

// This has no early exit, so that it can test many charges at once.
simd fn are_all_finite(charges: [F32]) -> Bool {
  claim result == every charge in charges { charge.is_finite() }

  var any_bad: u32 = 0
  for charge in charges { any_bad |= u32(not charge.is_finite()) }
  any_bad == 0
}

// Up to here, floats are at most 1/16 ns apart. At 1e9, they're 64 ns apart.
const max_time: F32 = 1_000_000.0

// Refuses a batch for its first bad time. A pixel whose charge is below `dim` may hold any time,
// and so may a broken one, since those times are never used.
pub fn check_times(camera: Camera, dim: F32, charges: [F32], times: [F32]) fails BadBatch {
  require times.size == charges.size
  claim fails == batch_has_bad_time(camera, dim, charges, times)
  claim succeeds or fails :bad_time(_)
  claim if fails :bad_time(at) { is_first_bad_time(camera, dim, charges, times, at) }

  size = camera.pixel_count()
  for image in 0..charges.size / size {
    (start, end) = (image * size, (image + 1) * size)
    if find_bad_time(camera, dim, charges[start..end], times[start..end]) is some(pixel) {
      prove image_has_bad_time(
        camera,
        dim,
        image_of(charges, camera, image),
        image_of(times, camera, image),
      )
      fail :bad_time(Place { image, pixel })
    }
  }
}

fn find_bad_time(camera: Camera, dim: F32, charges: [F32], times: [F32]) -> Size? {
  require charges.size == camera.pixel_count(), times.size == camera.pixel_count()
  claim match result {
    none => not image_has_bad_time(camera, dim, charges, times)
    some(found) => pixel_has_bad_time(camera, dim, charges, times, found)
      and every pixel in 0..found { not pixel_has_bad_time(camera, dim, charges, times, pixel) }
  }

  if not has_bad_time(camera, dim, charges, times) { return none }

  for pixel, charge in charges {
    if is_bad_time(camera.is_broken[pixel], dim, charge, times[pixel]) { return pixel }
  }

  none
}

// This has no early exit, so that it can test many pixels at once.
simd fn has_bad_time(camera: Camera, dim: F32, charges: [F32], times: [F32]) -> Bool {
  require charges.size == camera.is_broken.size, times.size == charges.size
  claim result == image_has_bad_time(camera, dim, charges, times)

  var any_bad: u32 = 0
  for pixel, charge in charges {
    any_bad |= u32(is_bad_time(camera.is_broken[pixel], dim, charge, times[pixel]))
  }

  any_bad != 0
}

inline fn is_bad_time(is_broken: Bool, dim: F32, charge: F32, time: F32) -> Bool {
  not is_broken and charge >= dim and max_time < time.abs() < F32.infinity()
}

// Returns one image's part of a batch.
pub spec fn image_of(batch: [F32], camera: Camera, image: Int) -> [F32] {
  size = camera.pixel_count()
  if 0 <= image and (image + 1) * size <= batch.size {
    batch[image * size..(image + 1) * size]
  } else {
    []
  }
}

// The batch holds whole images, and every working pixel's charge is a number.
pub spec fn is_readable(charges: [F32], camera: Camera) -> Bool {
  charges.size % camera.pixel_count() == 0
    and every image in 0..charges.size / camera.pixel_count() {
      every pixel, charge in image_of(charges, camera, image) {
        charge.is_finite() or camera.is_broken[pixel]
      }
    }
}

pub spec fn batch_has_bad_time(camera: Camera, dim: F32, charges: [F32], times: [F32]) -> Bool {
  any image in 0..charges.size / camera.pixel_count() {
    image_has_bad_time(
      camera,
      dim,
      image_of(charges, camera, image),
      image_of(times, camera, image),
    )
  }
}

spec fn image_has_bad_time(camera: Camera, dim: F32, charges: [F32], times: [F32]) -> Bool {
  any pixel in 0..camera.pixel_count() { pixel_has_bad_time(camera, dim, charges, times, pixel) }
}

// The pixel works and is dim or bright, and its time is finite but beyond the limit.
spec fn pixel_has_bad_time(
  camera: Camera,
  dim: F32,
  charges: [F32],
  times: [F32],
  pixel: Int,
) -> Bool {
  size = camera.pixel_count()
  if charges.size != size or times.size != size or not 0 <= pixel < size { return false }

  not camera.is_broken[pixel]
    and charges[pixel] >= dim
    and times[pixel].is_finite()
    and not -1_000_000.0 <= times[pixel] <= 1_000_000.0
}

pub spec fn is_first_bad_time(
  camera: Camera,
  dim: F32,
  charges: [F32],
  times: [F32],
  at: Place,
) -> Bool {
  (its_charges, its_times) =
    (image_of(charges, camera, at.image), image_of(times, camera, at.image))
  pixel_has_bad_time(camera, dim, its_charges, its_times, at.pixel)
    and (every pixel in 0..at.pixel {
      not pixel_has_bad_time(camera, dim, its_charges, its_times, pixel)
    })
    and every image in 0..at.image {
      not image_has_bad_time(
        camera,
        dim,
        image_of(charges, camera, image),
        image_of(times, camera, image),
      )
    }
}
