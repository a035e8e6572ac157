// Lemmas that relate the trusted axes to the telescopes that they came from.

part of direction

spec fn have_usable_axes(a: Axis?, b: Axis?, min_angle: F64) -> Bool {
  a is some(first) and b is some(second) and is_usable_axis_pair(first, second, min_angle)
}

proof fn closing_gaps_keeps_pairs(all: [Axis?], min_angle: F64) {
  claim has_usable_axis_pair(all.filter_map(axis => axis), min_angle) == any i in 0..all.size {
    any j in 0..i { have_usable_axes(all[i], all[j], min_angle) }
  }
}

proof fn only_turns_change_a_pair(
  a: Streak?,
  b: Streak?,
  selection: Selection,
  for_a: Correction,
  for_b: Correction,
) {
  claim have_usable_axes(
    corrected_axis(a, selection, for_a),
    corrected_axis(b, selection, for_b),
    selection.min_angle,
  ) == is_usable_streak_pair(a, b, selection, for_a.turn - for_b.turn)
}

proof fn axes_pair_as_their_streaks_do(
  streaks: [Streak?],
  selection: Selection,
  corrections: [Correction],
) {
  claim has_usable_axis_pair(corrected_axes(streaks, selection, corrections), selection.min_angle)
    == has_usable_streak_pair(streaks, selection, corrections)

  all = axes_by_telescope(streaks, selection, corrections)
  closing_gaps_keeps_pairs(all, selection.min_angle)
  prove every i in 0..all.size {
    every j in 0..i {
      have_usable_axes(all[i], all[j], selection.min_angle)
        == is_usable_streak_pair(streaks[i], streaks[j], selection, turn_between(corrections, i, j))
    }
  } by {
    only_turns_change_a_pair(
      streaks[i],
      streaks[j],
      selection,
      correction_of(corrections, i),
      correction_of(corrections, j),
    )
  }
}

proof fn closing_gaps_gives_the_given_axes(all: [Axis?], streaks: [Streak?], selection: Selection) {
  require all.size == streaks.size
  require every at in 0..all.size { identical(all[at], given_axis(streaks[at], selection)) }
  claim identical(
    all.filter_map(axis => axis),
    streaks.filter_map(seen => given_axis(seen, selection)),
  )

  if all.size > 0 {
    closing_gaps_gives_the_given_axes(all[..all.size - 1], streaks[..all.size - 1], selection)
  }
}

proof fn same_gaps_leave_as_many_axes(a: [Axis?], b: [Axis?]) {
  require a.size == b.size, every at in 0..a.size { (a[at] is none) == (b[at] is none) }
  claim a.filter_map(axis => axis).size == b.filter_map(axis => axis).size

  if a.size > 0 {
    same_gaps_leave_as_many_axes(a[..a.size - 1], b[..a.size - 1])
  }
}

proof fn equal_turns_cancel(a: F64, b: F64) {
  require -5.0 <= a <= 5.0, a == b
  claim a - b == 0.0
}

proof fn same_turns_keep_the_pairs(
  streaks: [Streak?],
  selection: Selection,
  corrections: [Correction],
) {
  spec had_pair = has_usable_streak_pair(streaks, selection, [])
  spec has_pair = has_usable_streak_pair(streaks, selection, corrections)
  spec turn_alike = are_valid_corrections(corrections, streaks.size)
    and every correction in corrections { correction.turn == corrections[0].turn }

  claim if has_pair { had_pair }
  claim if turn_alike and had_pair { has_pair }

  prove every i in 0..streaks.size {
    every j in 0..i { identical(turn_between([], i, j), 0.0) }
  }

  prove every i in 0..streaks.size {
    every j in 0..i {
      before = is_usable_streak_pair(streaks[i], streaks[j], selection, turn_between([], i, j))
      after =
        is_usable_streak_pair(streaks[i], streaks[j], selection, turn_between(corrections, i, j))
      before == after or (before and not turn_alike)
    }
  } by {
    if turn_alike {
      equal_turns_cancel(correction_of(corrections, i).turn, correction_of(corrections, j).turn)
    }

    turns_never_add_a_pair(streaks[i], streaks[j], selection, turn_between(corrections, i, j))
  }
}
