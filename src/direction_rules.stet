// Defines an event's usable pairs of streaks, and its axes, for the claims.

part of direction

spec fn saw_trusted_streak(seen: Streak?, selection: Selection) -> Bool {
  // This keeps both kinds of streak under `untrusted_streak_has_no_part`.
  claim if seen is some(streak) and (streak.is_cut_off or not has_small_rival(streak, selection)) {
    not result
  }

  seen is some(streak) and is_trusted(streak, selection)
}

spec fn has_usable_streak_pair(
  streaks: [Streak?],
  selection: Selection,
  corrections: [Correction],
) -> Bool {
  any i in 0..streaks.size {
    any j in 0..i {
      is_usable_streak_pair(streaks[i], streaks[j], selection, turn_between(corrections, i, j))
    }
  }
}

// Both streaks are whole and can be trusted, and their axes are apart before and after the turn.
pub spec fn is_usable_streak_pair(a: Streak?, b: Streak?, selection: Selection, turn: F64) -> Bool {
  a is some(first)
    and b is some(second)
    and is_trusted(first, selection)
    and is_trusted(second, selection)
    and stays_wide(first.ellipse.angle - second.ellipse.angle, turn, selection.min_angle)
}

// Returns the corrected axis of each streak that's trusted.
spec fn corrected_axes(
  streaks: [Streak?],
  selection: Selection,
  corrections: [Correction],
) -> [Axis] {
  axes_by_telescope(streaks, selection, corrections).filter_map(axis => axis)
}

spec fn axes_by_telescope(
  streaks: [Streak?],
  selection: Selection,
  corrections: [Correction],
) -> [Axis?] {
  range_list(0, streaks.size)
    .map(at => corrected_axis(streaks[at], selection, correction_of(corrections, at)))
}

spec fn corrected_axis(seen: Streak?, selection: Selection, correction: Correction) -> Axis? {
  given = given_axis(seen, selection) else return none
  if is_zero(correction) { return given }

  radians = correction.turn.to_radians()
  Axis {
    ..given,
    x: (given.x * radians.cos() - given.y * radians.sin()) + correction.x,
    y: (given.x * radians.sin() + given.y * radians.cos()) + correction.y,
    angle: given.angle + correction.turn,
    turn: correction.turn,
  }
}

// An axis counts by its streak's whole charge.
spec fn given_axis(seen: Streak?, selection: Selection) -> Axis? {
  streak = seen else return none
  if not is_trusted(streak, selection) { return none }

  Ellipse { x, y, length, width, angle } = streak.ellipse
  Axis { x, y, angle, weight: streak.charge * (1.0 - width / length), given_angle: angle }
}
