// A batch is any number of images from one camera, one after another, each with a value for every
// pixel. This checks a batch where it comes in.

import ./camera { Camera }

pub type BadBatch =
  | partial_image
  | sizes_differ
  | bad_thresholds
  | bad_charge(Place)
  | bad_time(Place)

// A pixel in one of a batch's images. Both count from 0.
pub data Place { image: Size, pixel: Size }

BadBatch is Shown {
  fn text(self) -> Text {
    match self {
      :partial_image => "the batch isn't a whole number of this camera's images"
      :sizes_differ => "the batch needs one time for each charge"
      :bad_thresholds =>
        "the thresholds have to be finite, with 0 < dim <= bright and 0 < max_delay"
      :bad_charge(at) => "the charge of pixel {at.pixel} in image {at.image} isn't finite"
      :bad_time(at) => "the time of pixel {at.pixel} in image {at.image} isn't from -1,000,000 to 1,000,000 ns: count times from the trigger"
    }
  }
}

// Returns one image's part of a batch.
pub spec fn image_of(batch: [F32], camera: Camera, image: Int) -> [F32] {
  size = camera.pixels.size
  if 0 <= image and (image + 1) * size <= batch.size {
    batch[image * size..(image + 1) * size]
  } else {
    []
  }
}

// The batch holds whole images, and every working pixel's charge is a number.
pub spec fn is_readable(charges: [F32], camera: Camera) -> Bool {
  charges.size % camera.pixels.size == 0 and every image in 0..charges.size / camera.pixels.size {
    every pixel, charge in image_of(charges, camera, image) {
      charge.is_finite() or camera.pixels[pixel].is_broken
    }
  }
}

// Returns how many images a batch has. A broken pixel may hold anything, since it's never used.
pub fn count_images(camera: Camera, charges: [F32]) -> Size fails BadBatch {
  claim succeeds == is_readable(charges, camera)
  claim if succeeds { result * camera.pixels.size == charges.size }
  claim if fails :bad_charge(at) {
    not image_of(charges, camera, at.image)[at.pixel].is_finite()
      and not camera.pixels[at.pixel].is_broken
  }

  size = camera.pixels.size
  if charges.size % size != 0 { fail :partial_image }

  count = charges.size / size
  for image in 0..count {
    if find_bad_charge(camera, charges[image * size..(image + 1) * size]) is some(pixel) {
      fail :bad_charge(Place { image, pixel })
    }
  }

  count
}

fn find_bad_charge(camera: Camera, charges: [F32]) -> Size? {
  require charges.size == camera.pixels.size

  if are_all_finite(charges) { return none }

  for pixel, charge in charges {
    if not charge.is_finite() and not camera.pixels[pixel].is_broken { return pixel }
  }

  none
}

// This has no early exit, so that it can test many charges at once.
simd fn are_all_finite(charges: [F32]) -> Bool {
  claim result == every charge in charges { charge.is_finite() }

  var any_bad: u32 = 0
  for charge in charges { any_bad |= u32(not charge.is_finite()) }
  any_bad == 0
}
