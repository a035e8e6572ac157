// Tests the C++ wrapper on the built library: its answers, refusals and defaults.
#include <algorithm>
#include <functional>
#include <future>

#include "../showers.hpp"
#include "../simulation.hpp"
#include "expect.hpp"

using simulation::hexagon;
using simulation::spacing;

// Returns the message that a call is refused with.
static std::string refusal(auto call) {
  try {
    call();
  } catch (const showers::Refused &refused) {
    return refused.what();
  }
  return "not refused";
}

static void builds_a_camera() {
  EXPECT(showers::Camera(hexagon(18), spacing).pixel_count() == 1027);
}

static void keeps_cameras_in_a_vector_and_replaces_one() {
  std::vector<showers::Camera> cameras;
  for (int rings : {1, 2, 3}) cameras.emplace_back(hexagon(rings), spacing);
  std::vector<float> charges(7, 20);
  EXPECT(cameras[0].measure(charges)[0].value.pixel_count == 7);

  auto pixels = hexagon(1);
  pixels[0].is_broken = true;
  cameras[0] = showers::Camera(pixels, spacing);
  EXPECT(cameras[0].measure(charges)[0].value.pixel_count == 6);
  EXPECT(cameras[1].pixel_count() == 19 && cameras[2].pixel_count() == 37);
}

static void refuses_bad_geometry() {
  auto pixels = hexagon(2);
  EXPECT(refusal([&] { showers::Camera({}, spacing); }) == "the camera has no pixels");
  EXPECT(refusal([&] { showers::Camera(pixels, NAN); }) ==
         "the spacing has to be above 0 and at most 90 degrees");
  EXPECT(refusal([&] { showers::Camera(pixels, 0.042); }) ==
         "pixel 0 isn't on a honeycomb of that spacing");
  EXPECT(refusal([&] { showers::Camera({pixels.data(), 7}, spacing); }) ==
         "no pixel has six neighbors, so every streak would be cut off");
  pixels[3].y = 420;
  EXPECT(refusal([&] { showers::Camera(pixels, spacing); }) ==
         "pixel 3 isn't within 90 degrees of the pointing");
}

// In a hexagon of one ring, pixel 3 is in the middle, and touches the other six.
static void cleans_in_place() {
  auto pixels = hexagon(1);
  pixels[6].is_broken = true;
  showers::Camera camera(pixels, spacing);
  std::vector<float> charges = {6.1f, 6.2f, 4.9f, 20.3f, -1, 0, 50, /* next */ 0, 0, 0, 7, 0, 0, 50};
  std::vector<float> times = {11, 15, 10, 10, 10, 10, 10, /* next */ 0, 0, 0, 0, 0, 0, 0};
  camera.clean(charges, times);
  EXPECT((charges == std::vector<float>{6.1f, 0, 0, 20.3f, 0, 0, 0, 0, 0, 0, 0, 0, 0, 0}));

  camera.clean(charges, times, {.bright = 20, .dim = 7, .max_delay = 2});
  EXPECT(charges[0] == 0 && charges[3] == 20.3f);
  camera.clean({}, {});
}

static void leaves_a_refused_batch_alone() {
  showers::Camera camera(hexagon(1), spacing);
  std::vector<float> charges(14, 1), times(14);
  EXPECT(refusal([&] { camera.clean(charges, {}); }) == "the batch needs one time for each charge");
  EXPECT(refusal([&] { camera.clean({charges.data(), 8}, {times.data(), 8}); }) ==
         "the batch isn't a whole number of this camera's images");
  EXPECT(refusal([&] { camera.clean(charges, times, {}); }) ==
         "the thresholds have to be finite, with 0 < dim <= bright and 0 < max_delay");
  EXPECT(refusal([&] { camera.clean(charges, charges); }) == "the batch's charges overlap its times");
  charges[13] = INFINITY;
  auto before = charges;
  EXPECT(refusal([&] { camera.clean(charges, times); }) ==
         "the charge of pixel 6 in image 1 isn't finite");
  EXPECT(charges == before && charges[0] == 1);
}

// The built library tests many times at once, so this tries each place in a batch.
static void refuses_a_far_time_wherever_it_would_be_used() {
  auto pixels = hexagon(6);
  for (size_t at = 0; at < pixels.size(); at += 10) pixels[at].is_broken = true;
  showers::Camera camera(pixels, spacing);
  for (size_t at = 0; at < 2 * 127; at++) {
    std::vector<float> charges(2 * 127, 4.9f), times(2 * 127, 1e9);
    charges[at] = 5;
    auto before = charges;
    auto message = refusal([&] { camera.clean(charges, times); });
    if (pixels[at % 127].is_broken) {
      EXPECT(message == "not refused" && charges == std::vector<float>(2 * 127));
    } else {
      EXPECT(message == "the time of pixel " + std::to_string(at % 127) + " in image " +
                            std::to_string(at / 127) +
                            " isn't from -1,000,000 to 1,000,000 ns: count times from the trigger");
      EXPECT(charges == before);
    }
  }
}

// A pipeline may keep charges and times in one buffer, and get any offset or size wrong.
static void cleans_or_refuses_any_parts_of_a_buffer() {
  constexpr size_t room = 30;
  showers::Camera camera(hexagon(1), spacing);
  std::vector<std::pair<size_t, size_t>> parts;
  for (size_t size : {0, 1, 7, 14}) {
    for (size_t start = 0; start + size <= room; start++) parts.emplace_back(start, size);
  }

  for (auto [start, size] : parts) {
    for (auto [times_start, times_size] : parts) {
      std::vector<float> buffer(room, 1), zeroed = buffer;
      std::fill_n(zeroed.begin() + start, size, 0);
      bool are_apart = std::ranges::count(std::span(zeroed).subspan(times_start, times_size), 0) == 0;
      bool is_good = are_apart && size == times_size && size % 7 == 0;

      auto charges = std::span(buffer).subspan(start, size);
      auto times = std::span(buffer).subspan(times_start, times_size);
      EXPECT((refusal([&] { camera.clean(charges, times); }) == "not refused") == is_good);
      EXPECT(buffer == (is_good ? zeroed : std::vector<float>(room, 1)));
    }
  }
}

static void measures_each_image() {
  showers::Camera camera(hexagon(2), spacing);
  std::vector<float> charges(3 * 19);
  charges[8] = charges[10] = 10;  // Either side of the middle, in the first image.
  charges[9] = 20;
  charges[2 * 19] = 12;  // A corner of the third.

  auto streaks = camera.measure(charges);
  EXPECT(streaks.size() == 3 && streaks[0].is_some && !streaks[1].is_some && streaks[2].is_some);
  const showers::Streak &first = streaks[0].value;
  EXPECT(first.charge == 40 && first.pixel_count == 3 && !first.is_cut_off);
  EXPECT(std::abs(first.ellipse.length - spacing * std::sqrt(0.5)) < 1e-12);
  EXPECT(first.ellipse.width == 0 && first.ellipse.angle == 0);
  EXPECT(streaks[2].value.is_cut_off);

  EXPECT(camera.measure({}).empty());
  EXPECT(refusal([&] { camera.measure({charges.data(), 20}); }) ==
         "the batch isn't a whole number of this camera's images");
}

static showers::StreakOrNone streak_at(double x, double y, double angle) {
  return {.is_some = true,
          .value = {.ellipse = {.x = x, .y = y, .length = 0.2, .width = 0.05, .angle = angle},
                    .charge = 100,
                    .pixel_count = 8,
                    .is_cut_off = false,
                    .stray_islands = 0,
                    .stray_charge = 0,
                    .rival_pixels = 0}};
}

static void intersects_axes() {
  std::vector<showers::StreakOrNone> event = {streak_at(1, 0.5, 0), {}, streak_at(-0.25, 2, 90)};
  auto finding = showers::find_direction(event);
  EXPECT(finding.kind == showers_Finding_direction && finding.direction.streak_count == 2);
  EXPECT(std::hypot(finding.direction.x + 0.25, finding.direction.y - 0.5) < 1e-12);

  event[2].value.ellipse.angle = 9;
  EXPECT(showers::find_direction(event).kind == showers_Finding_nearly_parallel);
  showers::Selection looser = {.min_pixels = 3, .max_roundness = 0.9, .min_angle = 5, .max_rival = 0.5};
  EXPECT(showers::find_direction(event, looser).kind == showers_Finding_direction);
  event[2].value.is_cut_off = true;
  EXPECT(showers::find_direction(event).kind == showers_Finding_too_few_streaks);

  EXPECT(refusal([&] { showers::find_direction(event, {}); }) ==
         "the selection needs 2 <= min_pixels, 0 < max_roundness <= 1, 0.001 <= min_angle <= 90 "
         "and 0 < max_rival <= 1");
  event[0].value.ellipse.x = NAN;
  EXPECT(refusal([&] { showers::find_direction(event); }) ==
         "streak 0 has a number that's out of range");
}

static void leaves_out_a_streak_with_a_large_rival() {
  std::vector<showers::StreakOrNone> event = {streak_at(-1, 0, 0), streak_at(0, 1, 90)};
  event[1].value.rival_pixels = 4;
  EXPECT(showers::find_direction(event).kind == showers_Finding_direction);
  event[1].value.rival_pixels = 5;
  EXPECT(showers::find_direction(event).kind == showers_Finding_too_few_streaks);

  showers::Selection any_rival = showers_default_selection;
  any_rival.max_rival = 1;
  EXPECT(showers::find_direction(event, any_rival).kind == showers_Finding_direction);
  event[1].value.rival_pixels = 9;
  EXPECT(refusal([&] { showers::find_direction(event, any_rival); }) ==
         "streak 1 has a number that's out of range");
}

static void corrects_each_telescope() {
  std::vector<showers::StreakOrNone> event = {streak_at(-1, 0, 0), streak_at(0, 1, 90), {}};
  std::vector<showers::Correction> corrections = {{}, {.x = 0.5, .y = 0.5, .turn = 5}, {}};
  auto find = [&] { return showers::find_direction(event, showers_default_selection, corrections); };
  auto finding = find();
  EXPECT(finding.kind == showers_Finding_direction && finding.direction.streak_count == 2);
  EXPECT(std::hypot(finding.direction.x - 0.5437, finding.direction.y) < 0.00005);

  corrections[2].x = NAN;
  EXPECT(refusal(find) == "correction 2 needs an x and y from -1 to 1, and a turn from -5 to 5");
  corrections.pop_back();
  EXPECT(refusal(find) == "the event needs one correction for each telescope, or none at all");
  event[1].value.ellipse.angle = 91;
  EXPECT(refusal(find) == "streak 1 has a number that's out of range");
}

static bool is_at(const showers::Finding &finding, double x, double y) {
  return finding.kind == showers_Finding_direction &&
         std::hypot(finding.direction.x - x, finding.direction.y - y) < 1e-12;
}

// These axes cross at (0, 0), or at (-0.2, 0.1) once they're shifted.
static const std::vector<showers::StreakOrNone> crossed = {streak_at(-1, 0, 0), streak_at(0, 1, 90)};
static const std::vector<showers::Correction> shifts = {{0.3, 0.1, 0}, {-0.2, 0.4, 0}};

static void finds_a_direction_on_another_thread() {
  auto plain = std::async(showers::find_direction, crossed, showers_default_selection);
  auto corrected = std::async(showers::find_direction, crossed, showers_default_selection, shifts);
  EXPECT(is_at(plain.get(), 0, 0) && is_at(corrected.get(), -0.2, 0.1));

  auto refused = std::async(std::launch::async, showers::find_direction, crossed, showers::Selection{});
  EXPECT(refusal([&] { refused.get(); }).starts_with("the selection"));
}

// Tries the usual ways of handing a function over, as one that takes these parameters.
template <typename... Parameters>
static void expect_any_handover_finds(double x, double y, Parameters... arguments) {
  using Signature = showers::Finding(Parameters...);
  Signature *pointer = showers::find_direction, *address = &showers::find_direction;
  Signature &reference = showers::find_direction;
  std::function<Signature> stored = showers::find_direction;
  std::packaged_task<Signature> task(showers::find_direction);
  task(arguments...);

  for (auto finding : {pointer(arguments...), address(arguments...), reference(arguments...),
                       stored(arguments...), task.get_future().get(),
                       std::invoke(showers::find_direction, arguments...),
                       std::bind(showers::find_direction, arguments...)(),
                       std::async(showers::find_direction, arguments...).get(),
                       std::async(&showers::find_direction, arguments...).get()}) {
    EXPECT(is_at(finding, x, y));
  }
}

// Each list of parameters that find_direction has ever had stays here.
static void keeps_every_way_of_calling_find_direction() {
  using Streaks = std::span<const showers::StreakOrNone>;
  using Selection = const showers::Selection &;
  using Corrections = std::span<const showers::Correction>;
  Selection usual = showers_default_selection;
  expect_any_handover_finds<Streaks, Selection>(0, 0, crossed, usual);
  expect_any_handover_finds<Streaks, Selection, Corrections>(-0.2, 0.1, crossed, usual, shifts);

  // A direct call may also give each argument in braces.
  EXPECT(is_at(showers::find_direction({crossed.data(), 2}, {3, 0.9, 10, 0.5}, {}), 0, 0));
}

// The wrapper supplies these when a caller leaves them out.
static void uses_the_documented_defaults() {
  showers::Camera camera(hexagon(1), spacing);
  std::vector<float> charges = {5, 4.999f, 5, 10, 0, 0, 0, /* next */ 5, 0, 0, 9.999f, 0, 0, 0};
  std::vector<float> times(14);
  times[0] = 2;
  times[2] = 2.001f;
  camera.clean(charges, times);
  EXPECT((charges == std::vector<float>{5, 0, 0, 10, 0, 0, 0, 0, 0, 0, 0, 0, 0, 0}));

  auto kind_with = [](int pixel_count, double roundness, double angle) {
    std::vector<showers::StreakOrNone> event = {streak_at(0, 0, 0), streak_at(1, 1, angle)};
    event[1].value.pixel_count = pixel_count;
    event[1].value.ellipse.width = roundness * event[1].value.ellipse.length;
    return showers::find_direction(event).kind;
  };
  EXPECT(kind_with(3, 0.8999, 10) == showers_Finding_direction);
  EXPECT(kind_with(2, 0.8999, 10) == showers_Finding_too_few_streaks);
  EXPECT(kind_with(3, 0.9, 10) == showers_Finding_too_few_streaks);
  EXPECT(kind_with(3, 0.8999, 9.999) == showers_Finding_nearly_parallel);
}

// GCC only warns of a field that's left out if it's given -Wextra.
#pragma GCC diagnostic push
#pragma GCC diagnostic ignored "-Wmissing-field-initializers"
static void refuses_any_setting_that_is_left_out() {
  showers::Camera camera(hexagon(1), spacing);
  for (auto thresholds : {showers::Thresholds{.dim = 5, .max_delay = 2},
                          {.bright = 10, .max_delay = 2},
                          {.bright = 10, .dim = 5}}) {
    EXPECT(refusal([&] { camera.clean({}, {}, thresholds); }).starts_with("the thresholds"));
  }

  for (auto selection : {showers::Selection{.max_roundness = 0.9, .min_angle = 10, .max_rival = 0.5},
                         {.min_pixels = 3, .min_angle = 10, .max_rival = 0.5},
                         {.min_pixels = 3, .max_roundness = 0.9, .max_rival = 0.5},
                         {.min_pixels = 3, .max_roundness = 0.9, .min_angle = 10}}) {
    EXPECT(refusal([&] { showers::find_direction({}, selection); }).starts_with("the selection"));
  }
}
#pragma GCC diagnostic pop

// In a hexagon of three rings, rows start at pixels 9, 15 and 22, and pixel 18 is in the middle.
static void weighs_a_bright_shower_in_full() {
  showers::Camera camera(hexagon(3), spacing);
  std::vector<float> charges(2 * 37), times(2 * 37);
  charges[17] = charges[18] = charges[19] = 10;
  charges[37 + 23] = charges[37 + 24] = 4995;
  charges[37 + 25] = 19980;
  camera.clean(charges, times);
  auto event = camera.measure(charges);
  EXPECT(event[1].value.charge == 29970 && event[1].value.pixel_count == 3);
  EXPECT(std::abs(event[1].value.ellipse.x) < 1e-12);

  // The upper row is 999 times as bright as the lower, and both cross this axis.
  event.push_back(streak_at(0, 1, 90));
  auto finding = showers::find_direction(event);
  EXPECT(finding.kind == showers_Finding_direction && finding.direction.streak_count == 3);
  EXPECT(std::abs(finding.direction.y - 0.999 * spacing * std::sqrt(0.75)) < 1e-9);
}

int main() {
  builds_a_camera();
  keeps_cameras_in_a_vector_and_replaces_one();
  refuses_bad_geometry();
  cleans_in_place();
  leaves_a_refused_batch_alone();
  refuses_a_far_time_wherever_it_would_be_used();
  cleans_or_refuses_any_parts_of_a_buffer();
  measures_each_image();
  intersects_axes();
  leaves_out_a_streak_with_a_large_rival();
  corrects_each_telescope();
  finds_a_direction_on_another_thread();
  keeps_every_way_of_calling_find_direction();
  uses_the_documented_defaults();
  refuses_any_setting_that_is_left_out();
  weighs_a_bright_shower_in_full();
  std::puts("The wrapper tests passed.");
}
