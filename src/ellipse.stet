// Describes a patch of light by its first and second moments, which are its Hillas parameters.

// The light in one pixel. Its charge is above zero.
pub data Spot { x: F64, y: F64, charge: F64 }

// All of these are in degrees.
pub data Ellipse {
  // The center of the light.
  x: F64,
  y: F64,
  // The light's standard deviation along its long axis, and across it.
  length: F64,
  width: F64,
  // The long axis, from -90 to 90, measured from +x toward +y. It means nothing if the light is
  // round.
  angle: F64,
}

// The ellipse has the spots' Hillas parameters, bit for bit, with each spot weighted by its whole
// charge. This pins the formulas down. It says nothing about how much they lose to rounding.
pub spec fn is_ellipse_of(ellipse: Ellipse, spots: [Spot]) -> Bool {
  first = spots.first() else return false
  charge = spots.sum(spot => spot.charge)
  x = first.x + spots.sum(spot => spot.charge * (spot.x - first.x)) / charge
  y = first.y + spots.sum(spot => spot.charge * (spot.y - first.y)) / charge
  xx = spots.sum(spot => spot.charge * ((spot.x - x) * (spot.x - x))) / charge
  yy = spots.sum(spot => spot.charge * ((spot.y - y) * (spot.y - y))) / charge
  xy = spots.sum(spot => spot.charge * ((spot.x - x) * (spot.y - y))) / charge
  half_gap = ((xx - yy) / 2.0).hypot(xy)

  identical(ellipse.x, x)
    and identical(ellipse.y, y)
    and identical(ellipse.length, ((xx + yy) / 2.0 + half_gap).sqrt())
    and identical(ellipse.width, max((xx + yy) / 2.0 - half_gap, 0.0).sqrt())
    and identical(ellipse.angle, (2.0 * xy).atan2(xx - yy).to_degrees() / 2.0)
}

pub fn fit(spots: [Spot]) -> Ellipse {
  require not spots.is_empty()
  claim is_ellipse_of(result, spots)

  // Measuring from one of the spots gives a lone spot a size of exactly zero.
  origin = spots[0]
  x = origin.x + mean(spots, spot => spot.x - origin.x)
  y = origin.y + mean(spots, spot => spot.y - origin.y)

  xx = mean(spots, spot => (spot.x - x) * (spot.x - x))
  yy = mean(spots, spot => (spot.y - y) * (spot.y - y))
  xy = mean(spots, spot => (spot.x - x) * (spot.y - y))

  // The variances along the two axes are the eigenvalues of that covariance matrix.
  middle = (xx + yy) / 2.0
  half_gap = ((xx - yy) / 2.0).hypot(xy)
  Ellipse {
    x,
    y,
    length: (middle + half_gap).sqrt(),
    // If the spots are in a line, rounding can take this variance just below zero.
    width: max(middle - half_gap, 0.0).sqrt(),
    angle: (2.0 * xy).atan2(xx - yy).to_degrees() / 2.0,
  }
}

// Returns the mean of a value over the spots, weighted by their charges.
fn mean(spots: [Spot], value: fn(Spot) -> F64) -> F64 {
  claim identical(
    result,
    spots.sum(spot => spot.charge * value(spot)) / spots.sum(spot => spot.charge),
  )

  var total = 0.0, charge = 0.0
  for at, spot in spots {
    invariant identical(total, spots[..at].sum(done => done.charge * value(done)))
    invariant identical(charge, spots[..at].sum(done => done.charge))

    total += spot.charge * value(spot)
    charge += spot.charge
  }

  total / charge
}
