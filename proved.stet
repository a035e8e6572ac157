// Laws about the whole chain, from a camera's raw charges to an event's finding. This file makes
// the calls that a pipeline makes, and is only here for its proofs.

import ./showers
import ./src/batch { batch_has_bad_time, image_of, is_readable }
import ./src/camera { Camera, is_edge_pixel, is_lit }
import ./src/cleaning { Thresholds, clean, are_valid_thresholds, should_survive }
import ./src/correction { Correction, are_valid_corrections, turn_between }
import ./src/direction { find_direction, is_usable_streak_pair, untrusted_streak_has_no_part }
import ./src/intersection { Finding }
import ./src/islands { has_tail, is_main, reaches_edge }
import ./src/selection { Selection, is_valid_selection }
import ./src/streaks { MeasureOptions, Streak, is_valid_streak, measure }

// One telescope's raw batch, which of its images belongs to the event, and how that's measured.
pub data Exposure {
  camera: Camera,
  charges: List<F32>,
  times: List<F32>,
  image: Size,
  options: MeasureOptions = MeasureOptions {},
}

// Cleaning should keep this pixel, going by the raw charges and times.
spec fn has_light(exposure: Exposure, thresholds: Thresholds, pixel: Int) -> Bool {
  Exposure { camera, charges, times, image, options: _ } = exposure
  should_survive(
    camera,
    thresholds,
    image_of(charges, camera, image),
    image_of(times, camera, image),
    pixel,
  )
}

// Returns the image as cleaning should leave it.
spec fn cleaned(exposure: Exposure, thresholds: Thresholds) -> [F32] {
  raw = image_of(exposure.charges, exposure.camera, exposure.image)
  range_list(0, raw.size)
    .map(pixel => if has_light(exposure, thresholds, pixel) { raw[pixel] } else { F32(0) })
}

spec fn is_whole(exposure: Exposure, thresholds: Thresholds) -> Bool {
  opaque

  if exposure.options.main_island_only {
    has_whole_main_island(exposure.camera, cleaned(exposure, thresholds))
  } else {
    is_clear_of_edge(exposure, thresholds)
  }
}

spec fn has_whole_main_island(camera: Camera, charges: [F32]) -> Bool {
  any main in 0..charges.size {
    is_main(camera, charges, main)
      and not reaches_edge(camera, charges, main)
      and not has_tail(camera, charges, main)
  }
}

// The image has light, and none of it is on the edge, going by the pixels' positions.
spec fn is_clear_of_edge(exposure: Exposure, thresholds: Thresholds) -> Bool {
  camera = exposure.camera
  (any pixel in 0..camera.pixel_count() { has_light(exposure, thresholds, pixel) })
    and not any pixel in 0..camera.pixel_count() {
      has_light(exposure, thresholds, pixel)
        and is_edge_pixel(camera.pixels(), camera.spacing, pixel)
    }
}

// The streaks pass the selection and aren't nearly parallel before or after the turn, however
// they're marked.
spec fn have_good_axes(a: Streak?, b: Streak?, selection: Selection, turn: F64) -> Bool {
  a is some(first)
    and b is some(second)
    and is_usable_streak_pair(
      Streak { ..first, is_cut_off: false },
      Streak { ..second, is_cut_off: false },
      selection,
      turn,
    )
}

pub fn streak_of(exposure: Exposure, thresholds: Thresholds) -> Streak? {
  // `measure` accepts whatever `clean` has accepted.
  claim succeeds
    == (are_valid_thresholds(thresholds)
      and exposure.times.size == exposure.charges.size
      and is_readable(exposure.charges, exposure.camera)
      and not batch_has_bad_time(exposure.camera, thresholds.dim, exposure.charges, exposure.times))
  claim if succeeds and not exposure.options.main_island_only {
    (result?.pixel_count else 0) == range_list(0, exposure.camera.pixel_count())
      .count(pixel => has_light(exposure, thresholds, pixel))
  }

  claim if succeeds {
    (result is some(streak) and not streak.is_cut_off) == is_whole(exposure, thresholds)
  }

  var charges = copy exposure.charges
  clean(exposure.camera, thresholds, edit charges, exposure.times)
  prove identical(image_of(charges, exposure.camera, exposure.image), cleaned(exposure, thresholds))
  prove every pixel in 0..exposure.camera.pixel_count() {
    is_lit(exposure.camera, image_of(charges, exposure.camera, exposure.image), pixel)
      == has_light(exposure, thresholds, pixel)
  }

  measure(exposure.camera, charges, exposure.options)[exposure.image]
}

// A batch is never cleaned by a finite time that's beyond the limit. If it's accepted, the same
// pixels survive as would with any other times in place of those.
pub proof fn far_time_has_no_part(given: Exposure, other: Exposure, thresholds: Thresholds) {
  require identical(other, Exposure { ..given, times: other.times })
  require other.times.size == given.times.size
  require every at, time in given.times {
    identical(other.times[at], time) or 1e6 < time.abs() < F32.infinity()
  }

  claim if streak_of(given, thresholds) returns _ {
    identical(cleaned(given, thresholds), cleaned(other, thresholds))
  }
}

pub fn reconstruct(
  event: [Exposure],
  thresholds: Thresholds,
  selection: Selection,
  corrections: [Correction] = [],
) -> Finding {
  claim succeeds
    == (is_valid_selection(selection)
      and are_valid_corrections(corrections, event.size)
      and every exposure in event {
        streak_of(exposure, thresholds) returns seen and is_valid_streak(seen)
      })

  // A direction takes two whole images with good axes, and nothing else holds one back.
  claim if succeeds {
    (result is :direction(_)) == any i in 0..event.size {
      any j in 0..i {
        is_whole(event[i], thresholds)
          and is_whole(event[j], thresholds)
          and have_good_axes(
            streak_of(event[i], thresholds),
            streak_of(event[j], thresholds),
            selection,
            turn_between(corrections, i, j),
          )
      }
    }
  }

  seen = event.map(exposure => streak_of(exposure, thresholds))

  prove every i in 0..event.size {
    every j in 0..i {
      is_usable_streak_pair(seen[i], seen[j], selection, turn_between(corrections, i, j))
        == (is_whole(event[i], thresholds)
          and is_whole(event[j], thresholds)
          and have_good_axes(
            streak_of(event[i], thresholds),
            streak_of(event[j], thresholds),
            selection,
            turn_between(corrections, i, j),
          ))
    }
  }

  find_direction(seen, selection, corrections)
}

// An image whose streak is cut off can be swapped for a dark one, or for any other that's cut off.
// If both events are accepted, they have the very same finding.
pub proof fn cut_off_image_has_no_part(
  a: [Exposure],
  b: [Exposure],
  thresholds: Thresholds,
  selection: Selection,
  corrections: [Correction],
) {
  require a.size == b.size
  require every at in 0..a.size {
    identical(a[at], b[at]) or not (is_whole(a[at], thresholds) or is_whole(b[at], thresholds))
  }

  claim if reconstruct(a, thresholds, selection, corrections) returns first {
    if reconstruct(b, thresholds, selection, corrections) returns second {
      identical(first, second)
    }
  }

  if reconstruct(a, thresholds, selection, corrections) returns _
      and reconstruct(b, thresholds, selection, corrections) returns _ {
    untrusted_streak_has_no_part(
      a.map(exposure => streak_of(exposure, thresholds)),
      b.map(exposure => streak_of(exposure, thresholds)),
      selection,
      corrections,
    )
  }
}
