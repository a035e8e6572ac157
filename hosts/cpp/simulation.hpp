// Made-up cameras and events, which stand in for the pipeline's files.
#pragma once

#include <array>
#include <cmath>
#include <complex>
#include <numbers>
#include <random>
#include <vector>

#include "showers.hpp"

namespace simulation {

// The distance between neighboring pixels, in degrees.
constexpr double spacing = 0.16;

// Returns a hexagon with one pixel in the middle and `rings` rings around it, row by row.
inline std::vector<showers::Pixel> hexagon(int rings) {
  std::vector<showers::Pixel> pixels;
  for (int r = -rings; r <= rings; r++) {
    for (int q = -rings; q <= rings; q++) {
      if (std::abs(q + r) > rings) continue;
      pixels.push_back(
          {.x = spacing * (q + r / 2.0), .y = spacing * r * std::sqrt(0.75), .is_broken = false});
    }
  }
  return pixels;
}

// Returns where the pixels really look, in a camera that needs this correction.
inline std::vector<showers::Pixel> bent(std::vector<showers::Pixel> pixels,
                                        showers::Correction correction) {
  const auto turn = std::polar(1.0, correction.turn * std::numbers::pi / 180);
  for (auto &pixel : pixels) {
    auto turned = std::complex(pixel.x, pixel.y) * turn;
    pixel.x = turned.real() + correction.x;
    pixel.y = turned.imag() + correction.y;
  }
  return pixels;
}

struct Point {
  double x, y;
};

// Four telescopes at the corners of a square, in meters.
constexpr std::array<Point, 4> telescopes = {{{60, 60}, {-60, 60}, {-60, -60}, {60, -60}}};

// One telescope's images, one after another, in photoelectrons and nanoseconds.
struct Batch {
  std::vector<float> charges, times;
};

// Adds the image of a shower that comes from `source`, and lands at `impact` from the telescope.
// It's a Gaussian streak that points back to the source, under the noise of the night sky.
inline void add_image(Batch &batch, std::span<const showers::Pixel> pixels, Point source,
                      Point impact, double charge, std::mt19937 &random) {
  constexpr double length = 0.25, width = 0.08, degrees_per_meter = 0.011;
  constexpr double pixel_area = spacing * spacing * std::numbers::sqrt3 / 2;
  const double peak = charge * pixel_area / (2 * std::numbers::pi * length * width);
  const double distance = std::hypot(impact.x, impact.y);
  const Point axis = {impact.x / distance, impact.y / distance};

  std::normal_distribution<double> normal;
  std::uniform_real_distribution<double> any_time(0, 40);
  for (const auto &pixel : pixels) {
    double dx = pixel.x - source.x, dy = pixel.y - source.y;
    double along = dx * axis.x + dy * axis.y - distance * degrees_per_meter;
    double across = dy * axis.x - dx * axis.y;
    double light = peak * std::exp(-(std::pow(along / length, 2) + std::pow(across / width, 2)) / 2);
    double reading = light + std::sqrt(light + 2) * normal(random);
    batch.charges.push_back(pixel.is_broken ? 4095 : reading);
    batch.times.push_back(light > 2 ? 20 + 3 * along + 0.4 * normal(random) : any_time(random));
  }
}

// Returns a batch for each telescope, with an image of each event.
inline std::vector<Batch> observe(std::span<const showers::Pixel> pixels, Point source, int events) {
  std::mt19937 random(1);
  std::uniform_real_distribution<double> ground(-200, 200), charge(100, 600);
  std::vector<Batch> batches(telescopes.size());
  for (int event = 0; event < events; event++) {
    const Point impact = {ground(random), ground(random)};
    for (size_t at = 0; at < telescopes.size(); at++) {
      const Point from_telescope = {impact.x - telescopes[at].x, impact.y - telescopes[at].y};
      add_image(batches[at], pixels, source, from_telescope, charge(random), random);
    }
  }
  return batches;
}

}  // namespace simulation
