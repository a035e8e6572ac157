// Finds where a gamma ray came from. Each telescope sees a streak that points back to that place,
// so it's where their axes cross.

import ./ellipse { Ellipse }
import ./selection {
  Selection, has_small_rival, is_elongated, is_trusted, is_valid_selection, lacks_a_setting,
  least_angle,
}
import ./streaks { Streak, is_valid_streak }

part direction_laws, direction_lemmas

// Undoes the bending of one telescope. Its streak's center and axis are first turned about (0, 0),
// and then the center is moved. All of these are in degrees.
pub data Correction {
  // How far the center is moved, each from -1 to 1.
  x: F64,
  y: F64,
  // From -5 to 5, measured from +x toward +y.
  turn: F64,
}

const no_correction = Correction { x: 0.0, y: 0.0, turn: 0.0 }

// x and y are in degrees, as a pixel's are. `streak_count` is how many streaks were trusted.
pub data Direction { x: F64, y: F64, streak_count: Int }

// It's normal for an event to have no direction, so that isn't a failure.
pub type Finding = too_few_streaks | nearly_parallel | direction(Direction)

// `bad_streak` holds the index of a streak that no camera could have measured, and `bad_correction`
// that of the first correction that's out of range.
pub type BadEvent = bad_selection | bad_streak(Size) | wrong_correction_count | bad_correction(Size)

BadEvent is Shown {
  fn text(self) -> Text {
    match self {
      :bad_selection => "the selection needs 2 <= min_pixels, 0 < max_roundness <= 1, {least_angle} <= min_angle <= 90 and 0 < max_rival <= 1"
      :bad_streak(at) => "streak {at} has a number that's out of range"
      :wrong_correction_count => "the event needs one correction for each telescope, or none at all"
      :bad_correction(at) =>
        "correction {at} needs an x and y from -1 to 1, and a turn from -5 to 5"
    }
  }
}

// Finds the direction of one event, from the streak that each telescope measured, if it saw one.
// The telescopes have to point the same way, with their cameras' x and y lined up once corrected.
// `corrections` is empty, or has one for each telescope. They don't change which streaks and pairs
// are used, except that a pair is left out if they make it nearly parallel.
export fn find_direction(
  streaks: [Streak?],
  selection: Selection,
  corrections: [Correction] = [],
) -> Finding fails BadEvent {
  spec is_good_event = is_valid_selection(selection)
    and every seen in streaks { is_valid_streak(seen) }

  claim succeeds == (is_good_event and are_valid_corrections(corrections, streaks.size))
  claim if lacks_a_setting(selection) { fails :bad_selection }
  claim if fails :bad_streak(at) { not is_valid_streak(streaks[at]) }

  // The corrections are only blamed if the selection and the streaks are good.
  claim (fails :wrong_correction_count)
    == (is_good_event and corrections.size != 0 and corrections.size != streaks.size)
  claim if is_good_event and corrections.size == streaks.size {
    succeeds or fails :bad_correction(_)
  }

  claim if fails :bad_correction(at) {
    is_good_event
      and not is_valid_correction(corrections[at])
      and every earlier in 0..at { is_valid_correction(corrections[earlier]) }
  }

  // Whatever the selection, round light has no axis.
  claim if succeeds and result is :direction(found) {
    found.streak_count <= streaks.count(seen => seen is some(streak) and is_elongated(streak))
  }

  claim if succeeds {
    (result is :direction(_)) == has_usable_streak_pair(streaks, selection, corrections)
  }

  claim if succeeds {
    is_finding_of(result, corrected_axes(streaks, selection, corrections), selection.min_angle)
  }

  if not selection.is_valid() { fail :bad_selection }
  if streaks.find_where(seen => seen is some(streak) and not streak.is_valid()) is some(at) {
    fail :bad_streak(at)
  }

  if not corrections.is_empty() and corrections.size != streaks.size {
    fail :wrong_correction_count
  }

  if corrections.find_where(correction => not correction.is_valid()) is some(at) {
    fail :bad_correction(at)
  }

  intersect(find_corrected_axes(streaks, selection, corrections), selection.min_angle)
}

pub spec fn are_valid_corrections(corrections: [Correction], telescope_count: Int) -> Bool {
  (corrections.size == 0 or corrections.size == telescope_count)
    and every correction in corrections { is_valid_correction(correction) }
}

spec fn is_valid_correction(correction: Correction) -> Bool {
  Correction { x, y, turn } = correction
  -1.0 <= x <= 1.0 and -1.0 <= y <= 1.0 and -5.0 <= turn <= 5.0
}

spec fn is_zero(correction: Correction) -> Bool {
  correction.x == 0.0 and correction.y == 0.0 and correction.turn == 0.0
}

pub spec fn correction_of(corrections: [Correction], telescope: Int) -> Correction {
  corrections.get(telescope) else Correction { x: 0.0, y: 0.0, turn: 0.0 }
}

spec fn has_usable_streak_pair(
  streaks: [Streak?],
  selection: Selection,
  corrections: [Correction],
) -> Bool {
  any i in 0..streaks.size {
    any j in 0..i {
      is_usable_streak_pair(streaks[i], streaks[j], selection, turn_between(corrections, i, j))
    }
  }
}

// Returns how much further telescope `i` is turned than telescope `j`.
pub spec fn turn_between(corrections: [Correction], i: Int, j: Int) -> F64 {
  correction_of(corrections, i).turn - correction_of(corrections, j).turn
}

// Both streaks are whole and can be trusted, and their axes are apart before and after the turn.
pub spec fn is_usable_streak_pair(a: Streak?, b: Streak?, selection: Selection, turn: F64) -> Bool {
  a is some(first)
    and b is some(second)
    and is_trusted(first, selection)
    and is_trusted(second, selection)
    and stays_wide(first.ellipse.angle - second.ellipse.angle, turn, selection.min_angle)
}

spec fn has_usable_axis_pair(axes: [Axis], min_angle: F64) -> Bool {
  any i in 0..axes.size {
    any j in 0..i { is_usable_axis_pair(axes[i], axes[j], min_angle) }
  }
}

spec fn has_sound_angles(axis: Axis) -> Bool {
  axis.given_angle.abs() <= 90.0
    and axis.turn.abs() <= 5.0
    and axis.angle == axis.given_angle + axis.turn
}

spec fn is_usable_axis_pair(a: Axis, b: Axis, min_angle: F64) -> Bool {
  stays_wide(a.given_angle - b.given_angle, a.turn - b.turn, min_angle)
}

spec fn stays_wide(difference: F64, turn: F64, min_angle: F64) -> Bool {
  is_wide_angle(difference, min_angle) and is_wide_angle(difference + turn, min_angle)
}

// Two axes whose angles have this difference are apart, whichever way each one runs.
spec fn is_wide_angle(difference: F64, min_angle: F64) -> Bool {
  difference.abs() >= min_angle and (180.0 - difference.abs()).abs() >= min_angle
}

// Returns the corrected axis of each streak that's trusted.
spec fn corrected_axes(
  streaks: [Streak?],
  selection: Selection,
  corrections: [Correction],
) -> [Axis] {
  axes_by_telescope(streaks, selection, corrections).filter_map(axis => axis)
}

spec fn axes_by_telescope(
  streaks: [Streak?],
  selection: Selection,
  corrections: [Correction],
) -> [Axis?] {
  range_list(0, streaks.size)
    .map(at => corrected_axis(streaks[at], selection, correction_of(corrections, at)))
}

spec fn corrected_axis(seen: Streak?, selection: Selection, correction: Correction) -> Axis? {
  given = given_axis(seen, selection) else return none
  if is_zero(correction) { return given }

  radians = correction.turn.to_radians()
  Axis {
    ..given,
    x: (given.x * radians.cos() - given.y * radians.sin()) + correction.x,
    y: (given.x * radians.sin() + given.y * radians.cos()) + correction.y,
    angle: given.angle + correction.turn,
    turn: correction.turn,
  }
}

// An axis counts by its streak's whole charge.
spec fn given_axis(seen: Streak?, selection: Selection) -> Axis? {
  streak = seen else return none
  if not is_trusted(streak, selection) { return none }

  Ellipse { x, y, length, width, angle } = streak.ellipse
  Axis { x, y, angle, weight: streak.charge * (1.0 - width / length), given_angle: angle }
}

// A direction is the weighted mean of the crossings, bit for bit. This pins the formulas down. It
// says nothing about how much they lose to rounding.
spec fn is_finding_of(finding: Finding, axes: [Axis], min_angle: F64) -> Bool {
  sums = sum_crossings(axes, min_angle, axes.size, 0)
  match finding {
    :too_few_streaks => axes.size < 2
    :nearly_parallel => axes.size >= 2
    :direction(found) => found.streak_count == axes.size
      and identical(found.x, sums.x / sums.weight)
      and identical(found.y, sums.y / sums.weight)
  }
}

spec data Sums { x: F64, y: F64, weight: F64 }

// Adds up the crossings of all the pairs among the first `i` axes, and then those of axis `i` with
// the first `j`. A pair that's nearly parallel adds nothing.
spec fn sum_crossings(axes: [Axis], min_angle: F64, i: Int, j: Int) -> Sums {
  decreases (max(i, 0), max(j, 0))

  if i <= 0 { return Sums { x: 0.0, y: 0.0, weight: 0.0 } }
  if j <= 0 { return sum_crossings(axes, min_angle, i - 1, i - 1) }

  sums = sum_crossings(axes, min_angle, i, j - 1)
  if j <= i < axes.size and is_usable_axis_pair(axes[i], axes[j - 1], min_angle) {
    with_crossing(sums, axes[i], axes[j - 1])
  } else {
    sums
  }
}

spec fn with_crossing(sums: Sums, a: Axis, b: Axis) -> Sums {
  (a_cos, a_sin) = (a.angle.to_radians().cos(), a.angle.to_radians().sin())
  (b_cos, b_sin) = (b.angle.to_radians().cos(), b.angle.to_radians().sin())
  sine = a_cos * b_sin - a_sin * b_cos
  along_a = ((b.x - a.x) * b_sin - (b.y - a.y) * b_cos) / sine
  weight = a.weight * b.weight * sine * sine
  Sums {
    x: sums.x + weight * (a.x + along_a * a_cos),
    y: sums.y + weight * (a.y + along_a * a_sin),
    weight: sums.weight + weight,
  }
}

fn Correction.is_valid(self) -> Bool { @x.abs() <= 1.0 and @y.abs() <= 1.0 and @turn.abs() <= 5.0 }

// A line through (x, y), and how much it counts. Its angle is its streak's `given_angle` plus
// `turn`.
data Axis { x: F64, y: F64, angle: F64, weight: F64, given_angle: F64, turn: F64 = 0.0 }

fn find_corrected_axes(
  streaks: [Streak?],
  selection: Selection,
  corrections: [Correction],
) -> List<Axis> {
  require corrections.is_empty() or corrections.size == streaks.size
  claim identical(result, corrected_axes(streaks, selection, corrections))
  claim has_usable_axis_pair(result, selection.min_angle)
    == has_usable_streak_pair(streaks, selection, corrections)

  spec all = axes_by_telescope(streaks, selection, corrections)

  var axes = List<Axis>()
  for at, seen in streaks {
    invariant identical(axes, all[..at].filter_map(axis => axis))

    axis = find_given_axis(seen, selection) else continue
    axes.push(if corrections.is_empty() { axis } else { corrections[at].apply(axis) })
  }

  proof axes_pair_as_their_streaks_do(streaks, selection, corrections)
  axes
}

fn find_given_axis(seen: Streak?, selection: Selection) -> Axis? {
  claim identical(result, given_axis(seen, selection))

  streak = try seen
  if not selection.trusts(streak) { return none }

  // A bright, narrow streak shows its axis best.
  Ellipse { x, y, length, width, angle } = streak.ellipse
  Axis { x, y, angle, weight: streak.charge * (1.0 - width / length), given_angle: angle }
}

fn Correction.apply(self, axis: Axis) -> Axis {
  // Even adding zero can change a float's bits.
  if self == no_correction { return axis }

  (cos, sin) = (@turn.to_radians().cos(), @turn.to_radians().sin())
  Axis {
    ..axis,
    x: axis.x * cos - axis.y * sin + @x,
    y: axis.x * sin + axis.y * cos + @y,
    angle: axis.angle + @turn,
    turn: @turn,
  }
}

// Averages the crossing points of all the pairs that aren't nearly parallel.
fn intersect(axes: [Axis], min_angle: F64) -> Finding {
  proved require min_angle >= 0.001, every axis in axes { has_sound_angles(axis) }
  claim (result is :direction(_)) == has_usable_axis_pair(axes, min_angle)
  claim is_finding_of(result, axes, min_angle)

  // A nearly parallel pair isn't averaged in, even if other pairs give a direction.
  claim before crossing(a, b) { is_usable_axis_pair(a, b, min_angle) }

  // So the very lines that are crossed are apart, to within rounding, however they were turned.
  claim before crossing(a, b) { is_wide_angle(a.angle - b.angle, min_angle - 1e-12) }

  if axes.size < 2 { return :too_few_streaks }

  var x = 0.0, y = 0.0, weight = 0.0, has_crossing = false
  for at, a in axes {
    invariant identical(Sums { x, y, weight }, sum_crossings(axes, min_angle, at, 0))

    // Without the invariants about `has_crossing`, the proof needs a long search.
    invariant has_crossing or every i in 0..at {
      every j in 0..i { not is_usable_axis_pair(axes[i], axes[j], min_angle) }
    }

    for other, b in axes[..at] {
      invariant identical(Sums { x, y, weight }, sum_crossings(axes, min_angle, at, other))
      invariant has_crossing or every i in 0..at {
        every j in 0..i { not is_usable_axis_pair(axes[i], axes[j], min_angle) }
      }

      invariant has_crossing
        or every j in 0..other { not is_usable_axis_pair(a, axes[j], min_angle) }

      if not a.is_usable_with(b, min_angle) { continue }

      point = crossing(a, b)
      x += point.weight * point.x
      y += point.weight * point.y
      weight += point.weight
      has_crossing = true
    }
  }

  if not has_crossing { return :nearly_parallel }
  :direction(Direction { x: x / weight, y: y / weight, streak_count: axes.size })
}

// Corrections never add a pair, and only take one away if they make it nearly parallel.
fn Axis.is_usable_with(self, other: Axis, min_angle: F64) -> Bool {
  given = @given_angle - other.given_angle

  // With `@angle - other.angle`, equal turns could round a pair at the limit to just under it.
  corrected = given + (@turn - other.turn)
  is_wide(given, min_angle) and is_wide(corrected, min_angle)
}

// Axes that have been turned can differ by more than 180 degrees.
fn is_wide(difference: F64, min_angle: F64) -> Bool {
  difference.abs() >= min_angle and (180.0 - difference.abs()).abs() >= min_angle
}

data Crossing { x: F64, y: F64, weight: F64 }

fn crossing(a: Axis, b: Axis) -> Crossing {
  (a_cos, a_sin) = (a.angle.to_radians().cos(), a.angle.to_radians().sin())
  (b_cos, b_sin) = (b.angle.to_radians().cos(), b.angle.to_radians().sin())
  sine = a_cos * b_sin - a_sin * b_cos
  along_a = ((b.x - a.x) * b_sin - (b.y - a.y) * b_cos) / sine

  // An error in either axis moves the point by 1 / sine times as much.
  Crossing {
    x: a.x + along_a * a_cos,
    y: a.y + along_a * a_sin,
    weight: a.weight * b.weight * sine * sine,
  }
}
