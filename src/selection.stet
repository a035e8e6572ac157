// Decides which streaks can be trusted to point at the source.

import ./ellipse { Ellipse }
import ./streaks { Streak }

// Says which axes can be trusted. Each setting has to be above 0.
pub data Selection {
  // The fewest pixels that a streak may have.
  min_pixels: Int,
  // A streak's width has to be less than this fraction of its length, since round light has no
  // axis. Anything above 0.999 counts as 0.999.
  max_roundness: F64,
  // Two axes are nearly parallel if they meet at fewer degrees than this.
  min_angle: F64,
  // A streak's rival_pixels may be at most this fraction of its own pixel count. With a larger
  // rival, it's doubtful which island is the shower.
  max_rival: F64,
}

export const default_selection = Selection {
  min_pixels: 3,
  max_roundness: 0.9,
  min_angle: 10.0,
  max_rival: 0.5,
}

// Axes that are closer than this may differ only by rounding.
pub const least_angle = 0.001

// A streak that's rounder than this may owe its axis only to rounding.
const roundest = 0.999

pub fn Selection.is_valid(self) -> Bool {
  @min_pixels >= 2
    and 0.0 < @max_roundness <= 1.0
    and least_angle <= @min_angle <= 90.0
    and 0.0 < @max_rival <= 1.0
}

pub fn Selection.trusts(self, streak: Streak) -> Bool {
  Ellipse { length, width, .. } = streak.ellipse
  if streak.is_cut_off or streak.pixel_count < @min_pixels { return false }
  if not (width < @max_roundness * length and width < roundest * length) { return false }

  // This divides so that a rival right at the limit passes: 0.7 * 90 rounds to just under 63.
  F64(streak.rival_pixels) / F64(streak.pixel_count) <= @max_rival
}

pub spec fn is_valid_selection(selection: Selection) -> Bool {
  Selection { min_pixels, max_roundness, min_angle, max_rival } = selection
  2 <= min_pixels
    and 0.0 < max_roundness <= 1.0
    and 0.001 <= min_angle <= 90.0
    and 0.0 < max_rival <= 1.0
}

// C and C++ fill a field that's left out with 0.
pub spec fn lacks_a_setting(selection: Selection) -> Bool {
  // This pattern names every field, so that a new one can't be overlooked.
  Selection { min_pixels, max_roundness, min_angle, max_rival } = selection
  min_pixels == 0 or max_roundness == 0.0 or min_angle == 0.0 or max_rival == 0.0
}

pub spec fn is_trusted(streak: Streak, selection: Selection) -> Bool {
  not streak.is_cut_off
    and has_small_rival(streak, selection)
    and streak.pixel_count >= selection.min_pixels
    and streak.ellipse.width < selection.max_roundness * streak.ellipse.length
    and is_elongated(streak)
}

pub spec fn has_small_rival(streak: Streak, selection: Selection) -> Bool {
  F64(streak.rival_pixels) / F64(streak.pixel_count) <= selection.max_rival
}

pub spec fn is_elongated(streak: Streak) -> Bool {
  streak.ellipse.width < 0.999 * streak.ellipse.length
}

// README.md gives these, and a pipeline that relies on them would change with them.
pub proof fn default_selection_is_as_documented() {
  claim default_selection
    == Selection { min_pixels: 3, max_roundness: 0.9, min_angle: 10.0, max_rival: 0.5 }
}
