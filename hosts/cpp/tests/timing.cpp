// Tests that measuring main islands takes time in proportion to the pixels, and that the images
// which are timed are measured rightly.
#include <algorithm>
#include <chrono>

#include "../showers.hpp"
#include "../simulation.hpp"
#include "expect.hpp"

using simulation::hexagon;
using simulation::spacing;

// Returns the fewest seconds that measuring a batch's main islands takes, in several tries.
static double time_to_measure(const showers::Camera &camera, std::span<const float> charges) {
  double least = INFINITY;
  for (int tries = 0; tries < 20; tries++) {
    auto start = std::chrono::steady_clock::now();
    camera.measure(charges, {.main_island_only = true});
    std::chrono::duration<double> took = std::chrono::steady_clock::now() - start;
    least = std::min(least, took.count());
  }
  return least;
}

// A flash lights every pixel. Dots light every third, so that none touch, and the pixels between
// them are either dark or broken.
enum class Scene { flash, lone_dots, joined_dots };

static std::pair<showers::Camera, std::vector<float>> stage(Scene scene, int rings, int images) {
  auto pixels = hexagon(rings);
  std::vector<float> charges;
  for (int image = 0; image < images; image++) {
    for (auto &pixel : pixels) {
      bool is_lit = scene == Scene::flash || std::lround(2 * pixel.x / spacing) % 3 == 0;
      pixel.is_broken = scene == Scene::joined_dots && !is_lit;
      charges.push_back(is_lit ? 10 : 0);
    }
  }
  return {showers::Camera(pixels, spacing), charges};
}

static void measures_a_large_camera_that_is_full_of_light() {
  auto streak_of = [](Scene scene) {
    auto [camera, charges] = stage(scene, 60, 1);
    return camera.measure(charges, {.main_island_only = true})[0].value;
  };

  auto flash = streak_of(Scene::flash);
  EXPECT(flash.pixel_count == 10981 && flash.charge == 109810);
  EXPECT(flash.stray_islands == 0 && flash.is_cut_off);
  auto lone = streak_of(Scene::lone_dots), joined = streak_of(Scene::joined_dots);
  EXPECT(lone.pixel_count == 1 && lone.stray_islands == 3660);
  EXPECT(lone.stray_charge == 36600 && lone.rival_pixels == 1);
  EXPECT(joined.pixel_count == 3661 && joined.stray_islands == 0);
}

// The two batches have about as many charges. If an image's time grew with the square of its
// pixels, the large camera's would take 33 times as long.
static void takes_time_in_proportion_to_the_pixels() {
  for (Scene scene : {Scene::flash, Scene::lone_dots, Scene::joined_dots}) {
    auto [small, many_images] = stage(scene, 10, 330);
    auto [large, few_images] = stage(scene, 60, 10);
    EXPECT(time_to_measure(large, few_images) <= 6 * time_to_measure(small, many_images));
  }
}

int main() {
  measures_a_large_camera_that_is_full_of_light();
  takes_time_in_proportion_to_the_pixels();
  std::puts("The timing tests passed.");
}
