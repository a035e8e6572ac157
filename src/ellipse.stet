// Describes a patch of light by its first and second moments, which are its Hillas parameters.

// The light in one pixel. Its charge is above zero.
pub data Spot { x: F64, y: F64, charge: F64 }

// All of these are in degrees.
pub data Ellipse {
  // The center of the light.
  x: F64,
  y: F64,
  // The light's standard deviation along its long axis, and across it.
  length: F64,
  width: F64,
  // The long axis, from -90 to 90, measured from +x toward +y. It means nothing if the light is
  // round.
  angle: F64,
}

pub fn fit(spots: [Spot]) -> Ellipse {
  require not spots.is_empty()

  // Measuring from one of the spots gives a lone spot a size of exactly zero.
  origin = spots[0]
  x = origin.x + mean(spots, spot => spot.x - origin.x)
  y = origin.y + mean(spots, spot => spot.y - origin.y)

  xx = mean(spots, spot => (spot.x - x) * (spot.x - x))
  yy = mean(spots, spot => (spot.y - y) * (spot.y - y))
  xy = mean(spots, spot => (spot.x - x) * (spot.y - y))

  // The variances along the two axes are the eigenvalues of that covariance matrix.
  middle = (xx + yy) / 2.0
  half_gap = ((xx - yy) / 2.0).hypot(xy)
  Ellipse {
    x,
    y,
    length: (middle + half_gap).sqrt(),
    // If the spots are in a line, rounding can take this variance just below zero.
    width: max(middle - half_gap, 0.0).sqrt(),
    angle: (2.0 * xy).atan2(xx - yy).to_degrees() / 2.0,
  }
}

// Returns the mean of a value over the spots, weighted by their charges.
fn mean(spots: [Spot], value: fn(Spot) -> F64) -> F64 {
  var total = 0.0, charge = 0.0
  for spot in spots {
    total += spot.charge * value(spot)
    charge += spot.charge
  }

  total / charge
}
