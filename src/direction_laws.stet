// Laws that compare two findings. They say what a streak that isn't trusted, or a correction, can't
// change.

part of direction

// An event has the very same finding if a streak that isn't trusted is left out, added or swapped
// for another. The one exception is a streak that no camera could have measured, which refuses it.
pub proof fn untrusted_streak_has_no_part(
  given: [Streak?],
  swapped: [Streak?],
  selection: Selection,
  corrections: [Correction],
) {
  require swapped.size == given.size
  require every at in 0..given.size {
    identical(swapped[at], given[at])
      or not (saw_trusted_streak(given[at], selection)
        or saw_trusted_streak(swapped[at], selection))
  }

  claim identical(
    axes_by_telescope(swapped, selection, corrections),
    axes_by_telescope(given, selection, corrections),
  )

  claim if every seen in swapped { is_valid_streak(seen) } {
    if find_direction(given, selection, corrections) returns finding {
      find_direction(swapped, selection, corrections) returns other and identical(other, finding)
    }
  }
}

// With an empty list, the axes and their pairs are just those of the streaks as they were given.
pub proof fn empty_list_corrects_nothing(streaks: [Streak?], selection: Selection) {
  spec axes = corrected_axes(streaks, selection, [])

  claim identical(axes, streaks.filter_map(seen => given_axis(seen, selection)))
  claim every a in axes {
    every b in axes {
      is_usable_axis_pair(a, b, selection.min_angle)
        == is_wide_angle(a.angle - b.angle, selection.min_angle)
    }
  }

  closing_gaps_gives_the_given_axes(axes_by_telescope(streaks, selection, []), streaks, selection)
  prove every axis in axes {
    identical(axis.turn, 0.0) and identical(axis.angle, axis.given_angle)
  }
}

pub proof fn zeros_correct_nothing(streaks: [Streak?], selection: Selection, zeros: [Correction]) {
  require zeros.size == streaks.size, every correction in zeros { is_zero(correction) }

  claim if find_direction(streaks, selection) returns finding {
    identical(find_direction(streaks, selection, zeros), finding)
  }

  prove identical(
    axes_by_telescope(streaks, selection, zeros),
    axes_by_telescope(streaks, selection, []),
  )
}

// `a` and `b` differ only in one telescope's correction.
pub proof fn correction_moves_only_its_own_streak(
  streaks: [Streak?],
  selection: Selection,
  a: [Correction],
  b: [Correction],
  telescope: Size,
) {
  require a.size == streaks.size, b.size == streaks.size, telescope < streaks.size
  require every other in 0..streaks.size { other == telescope or identical(a[other], b[other]) }

  spec with_a = axes_by_telescope(streaks, selection, a)
  spec with_b = axes_by_telescope(streaks, selection, b)
  spec is_used = saw_trusted_streak(streaks[telescope], selection)

  claim every other in 0..streaks.size {
    other == telescope or identical(with_a[other], with_b[other])
  }

  claim if not is_used and find_direction(streaks, selection, a) returns first {
    if find_direction(streaks, selection, b) returns second { identical(first, second) }
  }

  prove is_used or identical(with_a, with_b)
}

pub proof fn turns_never_add_a_pair(a: Streak?, b: Streak?, selection: Selection, turn: F64) {
  claim if is_usable_streak_pair(a, b, selection, turn) {
    is_usable_streak_pair(a, b, selection, 0.0)
  }

  claim if turn == 0.0 {
    is_usable_streak_pair(a, b, selection, turn) == is_usable_streak_pair(a, b, selection, 0.0)
  }
}

// Corrections never change how many streaks are trusted, or give a direction to an event that had
// none. They can only take one away if their turns differ.
pub proof fn corrections_only_move_the_answer(
  streaks: [Streak?],
  selection: Selection,
  corrections: [Correction],
) {
  spec turn_alike = every correction in corrections { correction.turn == corrections[0].turn }

  claim if find_direction(streaks, selection) returns given
      and find_direction(streaks, selection, corrections) returns corrected {
    match corrected {
      :too_few_streaks => given is :too_few_streaks
      :nearly_parallel => given is :nearly_parallel or (given is :direction(_) and not turn_alike)
      :direction(after) => given is :direction(before) and after.streak_count == before.streak_count
    }
  }

  same_gaps_leave_as_many_axes(
    axes_by_telescope(streaks, selection, corrections),
    axes_by_telescope(streaks, selection, []),
  )
  same_turns_keep_the_pairs(streaks, selection, corrections)
}
