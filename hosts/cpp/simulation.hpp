// Made-up cameras and events, which stand in for the pipeline's files.
#pragma once

#include <cmath>
#include <vector>

#include "showers.hpp"

namespace simulation {

// The distance between neighboring pixels, in degrees.
constexpr double spacing = 0.16;

// Returns a hexagon with one pixel in the middle and `rings` rings around it, row by row.
inline std::vector<showers::Pixel> hexagon(int rings) {
  std::vector<showers::Pixel> pixels;
  for (int r = -rings; r <= rings; r++) {
    for (int q = -rings; q <= rings; q++) {
      if (std::abs(q + r) > rings) continue;
      pixels.push_back(
          {.x = spacing * (q + r / 2.0), .y = spacing * r * std::sqrt(0.75), .is_broken = false});
    }
  }
  return pixels;
}

}  // namespace simulation
