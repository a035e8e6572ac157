// Finds where a gamma ray came from. Each telescope sees a streak that points back to that place,
// so it's where their axes cross.

import ./correction {
  Correction, are_valid_corrections, correction_of, is_valid_correction, is_zero, turn_between,
}
import ./ellipse { Ellipse }
import ./intersection {
  Axis, Finding, has_usable_axis_pair, intersect, is_finding_of, is_usable_axis_pair, is_wide_angle,
  stays_wide,
}
import ./selection {
  Selection, has_small_rival, is_elongated, is_trusted, is_valid_selection, lacks_a_setting,
  least_angle,
}
import ./streaks { Streak, is_valid_streak }

part direction_laws, direction_lemmas, direction_rules

// `bad_streak` holds the index of a streak that no camera could have measured, and `bad_correction`
// that of the first correction that's out of range.
pub type BadEvent = bad_selection | bad_streak(Size) | wrong_correction_count | bad_correction(Size)

BadEvent is Shown {
  fn text(self) -> Text {
    match self {
      :bad_selection => "the selection needs 2 <= min_pixels, 0 < max_roundness <= 1, {least_angle} <= min_angle <= 90 and 0 < max_rival <= 1"
      :bad_streak(at) => "streak {at} has a number that's out of range"
      :wrong_correction_count => "the event needs one correction for each telescope, or none at all"
      :bad_correction(at) =>
        "correction {at} needs an x and y from -1 to 1, and a turn from -5 to 5"
    }
  }
}

// Finds the direction of one event, from the streak that each telescope measured, if it saw one.
// The telescopes have to point the same way, with their cameras' x and y lined up once corrected.
// `corrections` is empty, or has one for each telescope. They don't change which streaks and pairs
// are used, except that a pair is left out if they make it nearly parallel.
export fn find_direction(
  streaks: [Streak?],
  selection: Selection,
  corrections: [Correction] = [],
) -> Finding fails BadEvent {
  spec is_good_event = is_valid_selection(selection)
    and every seen in streaks { is_valid_streak(seen) }

  claim succeeds == (is_good_event and are_valid_corrections(corrections, streaks.size))
  claim if lacks_a_setting(selection) { fails :bad_selection }
  claim if fails :bad_streak(at) { not is_valid_streak(streaks[at]) }

  // The corrections are only blamed if the selection and the streaks are good.
  claim (fails :wrong_correction_count)
    == (is_good_event and corrections.size != 0 and corrections.size != streaks.size)
  claim if is_good_event and corrections.size == streaks.size {
    succeeds or fails :bad_correction(_)
  }

  claim if fails :bad_correction(at) {
    is_good_event
      and not is_valid_correction(corrections[at])
      and every earlier in 0..at { is_valid_correction(corrections[earlier]) }
  }

  // Whatever the selection, round light has no axis.
  claim if succeeds and result is :direction(found) {
    found.streak_count <= streaks.count(seen => seen is some(streak) and is_elongated(streak))
  }

  claim if succeeds {
    (result is :direction(_)) == has_usable_streak_pair(streaks, selection, corrections)
  }

  claim if succeeds {
    is_finding_of(result, corrected_axes(streaks, selection, corrections), selection.min_angle)
  }

  if not selection.is_valid() { fail :bad_selection }
  if streaks.find_where(seen => seen is some(streak) and not streak.is_valid()) is some(at) {
    fail :bad_streak(at)
  }

  if not corrections.is_empty() and corrections.size != streaks.size {
    fail :wrong_correction_count
  }

  if corrections.find_where(correction => not correction.is_valid()) is some(at) {
    fail :bad_correction(at)
  }

  intersect(find_corrected_axes(streaks, selection, corrections), selection.min_angle)
}

fn find_corrected_axes(
  streaks: [Streak?],
  selection: Selection,
  corrections: [Correction],
) -> List<Axis> {
  require corrections.is_empty() or corrections.size == streaks.size
  claim identical(result, corrected_axes(streaks, selection, corrections))
  claim has_usable_axis_pair(result, selection.min_angle)
    == has_usable_streak_pair(streaks, selection, corrections)

  spec all = axes_by_telescope(streaks, selection, corrections)

  var axes = List<Axis>()
  for at, seen in streaks {
    invariant identical(axes, all[..at].filter_map(axis => axis))

    axis = find_given_axis(seen, selection) else continue
    axes.push(if corrections.is_empty() { axis } else { corrections[at].apply(axis) })
  }

  proof axes_pair_as_their_streaks_do(streaks, selection, corrections)
  axes
}

fn find_given_axis(seen: Streak?, selection: Selection) -> Axis? {
  claim identical(result, given_axis(seen, selection))

  streak = try seen
  if not selection.trusts(streak) { return none }

  // A bright, narrow streak shows its axis best.
  Ellipse { x, y, length, width, angle } = streak.ellipse
  Axis { x, y, angle, weight: streak.charge * (1.0 - width / length), given_angle: angle }
}
