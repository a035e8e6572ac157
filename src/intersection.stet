// Finds the point where several axes meet. It knows nothing of the streaks that they came from.

// A line through (x, y), and how much it counts. Its angle is its streak's `given_angle` plus
// `turn`.
pub data Axis { x: F64, y: F64, angle: F64, weight: F64, given_angle: F64, turn: F64 = 0.0 }

// x and y are in degrees, as a pixel's are. `streak_count` is how many streaks were trusted.
pub data Direction { x: F64, y: F64, streak_count: Int }

// It's normal for an event to have no direction, so that isn't a failure.
pub type Finding = too_few_streaks | nearly_parallel | direction(Direction)

// Averages the crossing points of all the pairs that aren't nearly parallel.
pub fn intersect(axes: [Axis], min_angle: F64) -> Finding {
  proved require min_angle >= 0.001, every axis in axes { has_sound_angles(axis) }
  claim (result is :direction(_)) == has_usable_axis_pair(axes, min_angle)
  claim is_finding_of(result, axes, min_angle)

  // A nearly parallel pair isn't averaged in, even if other pairs give a direction.
  claim before crossing(a, b) { is_usable_axis_pair(a, b, min_angle) }

  // So the very lines that are crossed are apart, to within rounding, however they were turned.
  claim before crossing(a, b) { is_wide_angle(a.angle - b.angle, min_angle - 1e-12) }

  if axes.size < 2 { return :too_few_streaks }

  var x = 0.0, y = 0.0, weight = 0.0, has_crossing = false
  for at, a in axes {
    invariant identical(Sums { x, y, weight }, sum_crossings(axes, min_angle, at, 0))

    // Without the invariants about `has_crossing`, the proof needs a long search.
    invariant has_crossing or every i in 0..at {
      every j in 0..i { not is_usable_axis_pair(axes[i], axes[j], min_angle) }
    }

    for other, b in axes[..at] {
      invariant identical(Sums { x, y, weight }, sum_crossings(axes, min_angle, at, other))
      invariant has_crossing or every i in 0..at {
        every j in 0..i { not is_usable_axis_pair(axes[i], axes[j], min_angle) }
      }

      invariant has_crossing
        or every j in 0..other { not is_usable_axis_pair(a, axes[j], min_angle) }

      if not a.is_usable_with(b, min_angle) { continue }

      point = crossing(a, b)
      x += point.weight * point.x
      y += point.weight * point.y
      weight += point.weight
      has_crossing = true
    }
  }

  if not has_crossing { return :nearly_parallel }
  :direction(Direction { x: x / weight, y: y / weight, streak_count: axes.size })
}

// Corrections never add a pair, and only take one away if they make it nearly parallel.
fn Axis.is_usable_with(self, other: Axis, min_angle: F64) -> Bool {
  given = @given_angle - other.given_angle

  // With `@angle - other.angle`, equal turns could round a pair at the limit to just under it.
  corrected = given + (@turn - other.turn)
  is_wide(given, min_angle) and is_wide(corrected, min_angle)
}

// Axes that have been turned can differ by more than 180 degrees.
fn is_wide(difference: F64, min_angle: F64) -> Bool {
  difference.abs() >= min_angle and (180.0 - difference.abs()).abs() >= min_angle
}

data Crossing { x: F64, y: F64, weight: F64 }

fn crossing(a: Axis, b: Axis) -> Crossing {
  (a_cos, a_sin) = (a.angle.to_radians().cos(), a.angle.to_radians().sin())
  (b_cos, b_sin) = (b.angle.to_radians().cos(), b.angle.to_radians().sin())
  sine = a_cos * b_sin - a_sin * b_cos
  along_a = ((b.x - a.x) * b_sin - (b.y - a.y) * b_cos) / sine

  // An error in either axis moves the point by 1 / sine times as much.
  Crossing {
    x: a.x + along_a * a_cos,
    y: a.y + along_a * a_sin,
    weight: a.weight * b.weight * sine * sine,
  }
}

spec fn has_sound_angles(axis: Axis) -> Bool {
  axis.given_angle.abs() <= 90.0
    and axis.turn.abs() <= 5.0
    and axis.angle == axis.given_angle + axis.turn
}

pub spec fn has_usable_axis_pair(axes: [Axis], min_angle: F64) -> Bool {
  any i in 0..axes.size {
    any j in 0..i { is_usable_axis_pair(axes[i], axes[j], min_angle) }
  }
}

pub spec fn is_usable_axis_pair(a: Axis, b: Axis, min_angle: F64) -> Bool {
  stays_wide(a.given_angle - b.given_angle, a.turn - b.turn, min_angle)
}

pub spec fn stays_wide(difference: F64, turn: F64, min_angle: F64) -> Bool {
  is_wide_angle(difference, min_angle) and is_wide_angle(difference + turn, min_angle)
}

// Two axes whose angles have this difference are apart, whichever way each one runs.
pub spec fn is_wide_angle(difference: F64, min_angle: F64) -> Bool {
  difference.abs() >= min_angle and (180.0 - difference.abs()).abs() >= min_angle
}

// A direction is the weighted mean of the crossings, bit for bit. This pins the formulas down. It
// says nothing about how much they lose to rounding.
pub spec fn is_finding_of(finding: Finding, axes: [Axis], min_angle: F64) -> Bool {
  sums = sum_crossings(axes, min_angle, axes.size, 0)
  match finding {
    :too_few_streaks => axes.size < 2
    :nearly_parallel => axes.size >= 2
    :direction(found) => found.streak_count == axes.size
      and identical(found.x, sums.x / sums.weight)
      and identical(found.y, sums.y / sums.weight)
  }
}

spec data Sums { x: F64, y: F64, weight: F64 }

// Adds up the crossings of all the pairs among the first `i` axes, and then those of axis `i` with
// the first `j`. A pair that's nearly parallel adds nothing.
spec fn sum_crossings(axes: [Axis], min_angle: F64, i: Int, j: Int) -> Sums {
  decreases (max(i, 0), max(j, 0))

  if i <= 0 { return Sums { x: 0.0, y: 0.0, weight: 0.0 } }
  if j <= 0 { return sum_crossings(axes, min_angle, i - 1, i - 1) }

  sums = sum_crossings(axes, min_angle, i, j - 1)
  if j <= i < axes.size and is_usable_axis_pair(axes[i], axes[j - 1], min_angle) {
    with_crossing(sums, axes[i], axes[j - 1])
  } else {
    sums
  }
}

spec fn with_crossing(sums: Sums, a: Axis, b: Axis) -> Sums {
  (a_cos, a_sin) = (a.angle.to_radians().cos(), a.angle.to_radians().sin())
  (b_cos, b_sin) = (b.angle.to_radians().cos(), b.angle.to_radians().sin())
  sine = a_cos * b_sin - a_sin * b_cos
  along_a = ((b.x - a.x) * b_sin - (b.y - a.y) * b_cos) / sine
  weight = a.weight * b.weight * sine * sine
  Sums {
    x: sums.x + weight * (a.x + along_a * a_cos),
    y: sums.y + weight * (a.y + along_a * a_sin),
    weight: sums.weight + weight,
  }
}
