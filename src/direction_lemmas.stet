// Lemmas that relate the trusted axes to the telescopes that they came from.

part of direction

spec fn have_usable_axes(a: Axis?, b: Axis?, min_angle: F64) -> Bool {
  a is some(first) and b is some(second) and is_usable_pair(first, second, min_angle)
}

proof fn closing_gaps_keeps_pairs(all: [Axis?], min_angle: F64) {
  claim has_pair_apart(all.filter_map(axis => axis), min_angle) == any i in 0..all.size {
    any j in 0..i { have_usable_axes(all[i], all[j], min_angle) }
  }
}

proof fn only_turns_change_a_pair(
  a: Streak?,
  b: Streak?,
  selection: Selection,
  for_a: Correction,
  for_b: Correction,
) {
  claim have_usable_axes(
    corrected_axis(a, selection, for_a),
    corrected_axis(b, selection, for_b),
    selection.min_angle,
  ) == can_intersect(a, b, selection, for_a.turn - for_b.turn)
}

proof fn axes_pair_as_their_streaks_do(
  streaks: [Streak?],
  selection: Selection,
  corrections: [Correction],
) {
  claim has_pair_apart(weighted_axes(streaks, selection, corrections), selection.min_angle)
    == has_usable_pair(streaks, selection, corrections)

  all = axes_by_telescope(streaks, selection, corrections)
  closing_gaps_keeps_pairs(all, selection.min_angle)
  prove every i in 0..all.size {
    every j in 0..i {
      have_usable_axes(all[i], all[j], selection.min_angle)
        == can_intersect(streaks[i], streaks[j], selection, turn_between(corrections, i, j))
    }
  } by {
    only_turns_change_a_pair(
      streaks[i],
      streaks[j],
      selection,
      correction_of(corrections, i),
      correction_of(corrections, j),
    )
  }
}

pub proof fn only_whole_streaks_count(
  a: [Streak?],
  b: [Streak?],
  selection: Selection,
  corrections: [Correction],
) {
  require a.size == b.size
  require every at in 0..a.size {
    identical(a[at], b[at]) or ((a[at]?.is_cut_off else true) and (b[at]?.is_cut_off else true))
  }

  claim identical(
    axes_by_telescope(a, selection, corrections),
    axes_by_telescope(b, selection, corrections),
  )
}
