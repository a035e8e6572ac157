// Moves and turns an axis to where it would be if its telescope were rigid.

import ./intersection { Axis }

// Undoes the bending of one telescope. Its streak's center and axis are first turned about (0, 0),
// and then the center is moved. All of these are in degrees.
pub data Correction {
  // How far the center is moved, each from -1 to 1.
  x: F64,
  y: F64,
  // From -5 to 5, measured from +x toward +y.
  turn: F64,
}

pub const no_correction = Correction { x: 0.0, y: 0.0, turn: 0.0 }

pub fn Correction.is_valid(self) -> Bool {
  @x.abs() <= 1.0 and @y.abs() <= 1.0 and @turn.abs() <= 5.0
}

pub fn Correction.apply(self, axis: Axis) -> Axis {
  // Even adding zero can change a float's bits.
  if self == no_correction { return axis }

  (cos, sin) = (@turn.to_radians().cos(), @turn.to_radians().sin())
  Axis {
    ..axis,
    x: axis.x * cos - axis.y * sin + @x,
    y: axis.x * sin + axis.y * cos + @y,
    angle: axis.angle + @turn,
    turn: @turn,
  }
}

pub spec fn are_valid_corrections(corrections: [Correction], telescope_count: Int) -> Bool {
  (corrections.size == 0 or corrections.size == telescope_count)
    and every correction in corrections { is_valid_correction(correction) }
}

pub spec fn is_valid_correction(correction: Correction) -> Bool {
  Correction { x, y, turn } = correction
  -1.0 <= x <= 1.0 and -1.0 <= y <= 1.0 and -5.0 <= turn <= 5.0
}

pub spec fn is_zero(correction: Correction) -> Bool {
  correction.x == 0.0 and correction.y == 0.0 and correction.turn == 0.0
}

pub spec fn correction_of(corrections: [Correction], telescope: Int) -> Correction {
  corrections.get(telescope) else Correction { x: 0.0, y: 0.0, turn: 0.0 }
}

// Returns how much further telescope `i` is turned than telescope `j`.
pub spec fn turn_between(corrections: [Correction], i: Int, j: Int) -> F64 {
  correction_of(corrections, i).turn - correction_of(corrections, j).turn
}
