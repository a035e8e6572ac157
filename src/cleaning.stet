// Separates a flash from the noise of the night sky.

import ./batch {
  BadBatch, batch_has_bad_time, check_times, count_images, image_of, is_first_bad_time, is_readable,
}
import ./camera { Camera, are_beside }

// Each limit includes its own value, and has to be above 0.
pub data Thresholds {
  // A pixel with this charge or more is bright.
  bright: F32,
  // A pixel with less charge than this is noise, wherever it is.
  dim: F32,
  // How long before or after a bright neighbor a dim pixel's light may arrive.
  max_delay: F32,
}

// The usual two levels for a camera like H.E.S.S.'s, in photoelectrons, and a delay in nanoseconds.
export const default_thresholds = Thresholds { bright: 10.0, dim: 5.0, max_delay: 2.0 }

// Zeroes every charge in a batch, except those of working pixels that are bright, or that are dim
// and beside a working bright pixel whose time is close. `times` is laid out as `charges` is, and a
// time that isn't finite is close to no other. Count times from the trigger, since a finite one has
// to be from -1,000,000 to 1,000,000 if its pixel works and is dim or bright. A batch that's
// refused isn't changed. If a caller in C passes charges that overlap their times, the process
// ends.
export fn clean(camera: Camera, thresholds: Thresholds, edit charges: [F32], times: [F32])
    fails BadBatch {
  spec is_good_batch = are_valid_thresholds(thresholds)
    and times.size == charges.size
    and is_readable(old charges, camera)

  claim succeeds
    == (is_good_batch and not batch_has_bad_time(camera, thresholds.dim, old charges, times))
  claim if lacks_a_setting(thresholds) { fails :bad_thresholds }

  // A time is only blamed if nothing else is wrong.
  claim if is_good_batch { succeeds or fails :bad_time(_) }
  claim if fails :bad_time(at) {
    is_good_batch and is_first_bad_time(camera, thresholds.dim, old charges, times, at)
  }

  claim if fails { identical(charges, old charges) }
  claim if succeeds {
    every image in 0..charges.size / camera.pixel_count() {
      is_cleaned(
        camera,
        thresholds,
        image_of(old charges, camera, image),
        image_of(times, camera, image),
        image_of(charges, camera, image),
      )
    }
  }

  if not thresholds.are_valid() { fail :bad_thresholds }
  if times.size != charges.size { fail :sizes_differ }

  size = camera.pixel_count()
  count = count_images(camera, charges)
  check_times(camera, thresholds.dim, charges, times)

  for image in 0..count {
    (start, end) = (image * size, (image + 1) * size)
    clean_image(camera, thresholds, edit charges[start..end], times[start..end])
  }
}

fn Thresholds.are_valid(self) -> Bool {
  0.0 < @dim <= @bright and @bright.is_finite() and @max_delay > 0.0 and @max_delay.is_finite()
}

// Most runs of this many pixels hold only noise, and can be zeroed at once.
const run_size = 16

// This needs no copy of the image. Only working bright pixels give support, and those never change.
simd fn clean_image(camera: Camera, thresholds: Thresholds, edit charges: [F32], times: [F32]) {
  require charges.size == camera.pixel_count(), times.size == camera.pixel_count()
  require charges.size == camera.is_broken.size  // This spares the loop a test of each index.
  require thresholds.are_valid()
  claim is_cleaned(camera, thresholds, old charges, times, charges)

  for start in 0..charges.size by run_size {
    end = start + run_size
    if end <= charges.size and is_all_noise(charges[start..end], thresholds.dim) {
      charges[start..end].fill(0.0)
      continue
    }

    for pixel in start..min(end, charges.size) {
      invariant is_cleaned_up_to(pixel, camera, thresholds, old charges, times, charges)

      if not survives(camera, thresholds, charges, times, pixel) { charges[pixel] = 0.0 }
    }
  }
}

inline fn is_all_noise(charges: [F32], dim: F32) -> Bool {
  claim result == every charge in charges { not charge >= dim }

  var any_light: u32 = 0
  for charge in charges { any_light |= u32(charge >= dim) }
  any_light == 0
}

inline fn survives(
  camera: Camera,
  thresholds: Thresholds,
  charges: [F32],
  times: [F32],
  pixel: Size,
) -> Bool {
  require charges.size == camera.pixel_count(),
    times.size == camera.pixel_count(),
    pixel < charges.size

  // Most pixels are noise, so that test comes first.
  if not charges[pixel] >= thresholds.dim or camera.is_broken[pixel] { return false }
  if charges[pixel] >= thresholds.bright { return true }

  camera.neighbors[pixel].any(
    other => charges[other] >= thresholds.bright
      and not camera.is_broken[other]
      and (times[pixel] - times[other]).abs() <= thresholds.max_delay
  )
}

pub spec fn are_valid_thresholds(thresholds: Thresholds) -> Bool {
  Thresholds { bright, dim, max_delay } = thresholds
  0.0 < dim <= bright < F32.infinity() and 0.0 < max_delay < F32.infinity()
}

// C and C++ fill a field that's left out with 0.
spec fn lacks_a_setting(thresholds: Thresholds) -> Bool {
  // This pattern names every field, so that a new one can't be overlooked.
  Thresholds { bright, dim, max_delay } = thresholds
  bright == 0.0 or dim == 0.0 or max_delay == 0.0
}

// The pixel works, and is bright, or dim and beside a working bright pixel that's close in time.
pub spec fn should_survive(
  camera: Camera,
  thresholds: Thresholds,
  charges: [F32],
  times: [F32],
  pixel: Int,
) -> Bool {
  size = camera.pixel_count()
  if charges.size != size or times.size != size or not 0 <= pixel < size { return false }

  is_supported = any other in 0..size {
    are_beside(camera.pixels(), camera.spacing, pixel, other)
      and not camera.is_broken[other]
      and charges[other] >= thresholds.bright
      and (times[pixel] - times[other]).abs() <= thresholds.max_delay
  }

  not camera.is_broken[pixel]
    and (charges[pixel] >= thresholds.bright or (charges[pixel] >= thresholds.dim and is_supported))
}

// Each survivor has the very bits that it had before, and every other pixel is zero.
spec fn is_cleaned(
  camera: Camera,
  thresholds: Thresholds,
  before: [F32],
  times: [F32],
  after: [F32],
) -> Bool {
  size = camera.pixel_count()
  before.size == size and times.size == size and after.size == size and every pixel in 0..size {
    survives = should_survive(camera, thresholds, before, times, pixel)
    identical(after[pixel], if survives { before[pixel] } else { F32(0) })
  }
}

// The pixels before `end` are cleaned, and the rest are as they were.
spec fn is_cleaned_up_to(
  end: Int,
  camera: Camera,
  thresholds: Thresholds,
  before: [F32],
  times: [F32],
  after: [F32],
) -> Bool {
  after.size == before.size and every pixel in 0..before.size {
    is_kept = pixel >= end or should_survive(camera, thresholds, before, times, pixel)
    identical(after[pixel], if is_kept { before[pixel] } else { F32(0) })
  }
}

// README.md gives these, and a pipeline that relies on them would change with them.
pub proof fn default_thresholds_are_as_documented() {
  claim default_thresholds == Thresholds { bright: 10.0, dim: 5.0, max_delay: 2.0 }
}
