// Tests the built library from C++.
#include <cstdio>
#include <cstdlib>

#include "showers.hpp"
#include "simulation.hpp"

using simulation::hexagon;
using simulation::spacing;

#define EXPECT(condition)                                                       \
  do {                                                                          \
    if (!(condition)) {                                                         \
      std::fprintf(stderr, "tests.cpp:%d: failed: %s\n", __LINE__, #condition); \
      std::exit(1);                                                             \
    }                                                                           \
  } while (false)

// Returns the message that a call is refused with.
static std::string refusal(auto call) {
  try {
    call();
  } catch (const showers::Refused &refused) {
    return refused.what();
  }
  return "not refused";
}

static void builds_a_camera() {
  EXPECT(showers::Camera(hexagon(18), spacing).pixel_count() == 1027);
}

static void refuses_bad_geometry() {
  auto pixels = hexagon(2);
  EXPECT(refusal([&] { showers::Camera({}, spacing); }) == "the camera has no pixels");
  EXPECT(refusal([&] { showers::Camera(pixels, NAN); }) ==
         "the spacing has to be above 0 and at most 90 degrees");
  EXPECT(refusal([&] { showers::Camera(pixels, 0.042); }) ==
         "pixel 0 isn't on a honeycomb of that spacing");
  pixels[3].y = 420;
  EXPECT(refusal([&] { showers::Camera(pixels, spacing); }) ==
         "pixel 3 isn't within 90 degrees of the pointing");
}

int main() {
  builds_a_camera();
  refuses_bad_geometry();
  std::puts("The C++ tests passed.");
}
