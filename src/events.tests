// Made-up streaks for tests, and a check of the direction that they give.

import ./correction { Correction }
import ./direction { find_direction }
import ./ellipse { Ellipse }
import ./intersection { Finding }
import ./selection { default_selection }
import ./streaks { Streak }

// Returns a streak that the default selection trusts.
pub fn centered(x: F64, y: F64, angle: F64) -> Streak {
  Streak {
    ellipse: Ellipse { x, y, length: 0.3, width: 0.1, angle },
    charge: 100.0,
    pixel_count: 6,
    is_cut_off: false,
  }
}

// These two cross at (0, 0).
pub const level_streak = centered(-1.0, 0.0, 0.0)
pub const upright_streak = centered(0.0, 1.0, 90.0)

// Returns a streak whose axis runs through (x, y), and whose center is one degree from there.
pub fn through(x: F64, y: F64, angle: F64, charge: F64 = 100.0) -> Streak {
  Streak {
    ellipse: Ellipse {
      x: x + angle.to_radians().cos(),
      y: y + angle.to_radians().sin(),
      length: 0.2,
      width: 0.05,
      angle,
    },
    charge,
    pixel_count: 10,
    is_cut_off: false,
  }
}

pub fn find(seen: [Streak?], corrections: [Correction] = []) -> Finding {
  find_direction(seen, default_selection, corrections)
}

// The finding is a direction from this many streaks, and is (x, y) to this many decimal places.
pub fn is_at(finding: Finding, x: F64, y: F64, streak_count: Int, places: Int = 9) -> Bool {
  finding is :direction(found)
    and [found.x - x, found.y - y].all(error => error.abs() < 0.5 / 10.0.powi(places))
    and found.streak_count == streak_count
}
