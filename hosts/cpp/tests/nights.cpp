// Tests that the built library finds the source on simulated nights.
#include <algorithm>
#include <thread>
#include <tuple>

#include "../showers.hpp"
#include "../simulation.hpp"
#include "expect.hpp"

using simulation::hexagon;
using simulation::spacing;

using Streaks = std::vector<showers::StreakOrNone>;
using Findings = std::vector<showers::Finding>;

// Every night has this source, and cameras with these pixels.
constexpr simulation::Point source = {-0.4, 0.7};
static const std::vector<showers::Pixel> pixels = hexagon(26);

// Returns the distance from the source that 68% of a night's directions stay within. It also checks
// that nearly all the events have a direction.
static double usual_error(const Findings &findings) {
  std::vector<double> errors;
  for (const auto &finding : findings) {
    if (finding.kind != showers_Finding_direction) continue;
    errors.push_back(std::hypot(finding.direction.x - source.x, finding.direction.y - source.y));
  }
  EXPECT(errors.size() > 0.9 * findings.size());
  std::ranges::sort(errors);
  return errors[errors.size() * 68 / 100];
}

// Returns a finding for each event.
static Findings find_directions(std::span<const Streaks> by_telescope) {
  Findings findings;
  for (size_t event = 0; event < by_telescope[0].size(); event++) {
    Streaks seen;
    for (const auto &streaks : by_telescope) seen.push_back(streaks[event]);
    findings.push_back(showers::find_direction(seen));
  }
  return findings;
}

static bool are_same(const showers::StreakOrNone &a, const showers::StreakOrNone &b) {
  if (!a.is_some || !b.is_some) return a.is_some == b.is_some;
  auto fields = [](const showers::Streak &streak) {
    const auto &[x, y, length, width, angle] = streak.ellipse;
    return std::tuple(x, y, length, width, angle, streak.charge, streak.pixel_count, streak.is_cut_off,
                      streak.stray_islands, streak.stray_charge, streak.rival_pixels);
  };
  return fields(a.value) == fields(b.value);
}

// Each telescope's batch goes through the same camera on a thread of its own.
static void finds_a_simulated_source_on_four_threads(showers::MeasureOptions options) {
  constexpr int events = 2000;
  auto worn = pixels;
  for (size_t at = 0; at < worn.size(); at += 47) worn[at].is_broken = true;
  const showers::Camera camera(worn, spacing);
  auto batches = simulation::observe(worn, source, events);

  auto one_by_one = batches;
  for (auto &batch : one_by_one) camera.clean(batch.charges, batch.times);

  std::vector<Streaks> streaks(batches.size());
  std::vector<std::thread> threads;
  for (size_t at = 0; at < batches.size(); at++) {
    threads.emplace_back([&, at] {
      camera.clean(batches[at].charges, batches[at].times);
      streaks[at] = camera.measure(batches[at].charges, options);
    });
  }
  for (auto &thread : threads) thread.join();
  for (size_t at = 0; at < batches.size(); at++) EXPECT(batches[at].charges == one_by_one[at].charges);
  for (size_t at = 0; at < batches.size(); at++) {
    EXPECT(std::ranges::equal(streaks[at], camera.measure(one_by_one[at].charges, options), are_same));
  }

  // Most directions are within a pixel of the source.
  auto findings = find_directions(streaks);
  EXPECT(findings.size() == events && usual_error(findings) < spacing);
}

// Each image has a star of two pixels, and an afterpulse somewhere.
static void finds_a_simulated_source_through_stray_light() {
  constexpr int events = 1000;
  const showers::Camera camera(pixels, spacing);

  std::mt19937 random(2);
  std::vector<Streaks> dark_sky, whole_images, main_islands;
  for (auto &batch : simulation::observe(pixels, source, events)) {
    auto dark = batch.charges;
    camera.clean(dark, batch.times);
    dark_sky.push_back(camera.measure(dark));

    for (size_t start = 0; start < batch.charges.size(); start += pixels.size()) {
      batch.charges[start + 300] += 200;
      batch.charges[start + 301] += 200;
      batch.charges[start + random() % pixels.size()] += 20;
    }
    camera.clean(batch.charges, batch.times);
    whole_images.push_back(camera.measure(batch.charges));
    main_islands.push_back(camera.measure(batch.charges, {.main_island_only = true}));
  }

  const double dark_error = usual_error(find_directions(dark_sky));
  EXPECT(usual_error(find_directions(whole_images)) > 10 * dark_error);
  EXPECT(usual_error(find_directions(main_islands)) < 1.05 * dark_error);
}

// For each event, each camera is shifted by about 0.05 degrees and turned by up to 1.
static void finds_a_simulated_source_through_bent_telescopes() {
  constexpr int events = 2000;
  const showers::Camera camera(pixels, spacing);

  std::mt19937 random(3);
  std::uniform_real_distribution<double> ground(-200, 200), turn(-1, 1);
  std::normal_distribution<double> shift(0, 0.05);
  auto see = [&](simulation::Point impact, showers::Correction bend) {
    simulation::Batch batch;
    simulation::add_image(batch, simulation::bent(pixels, bend), source, impact, 350, random);
    camera.clean(batch.charges, batch.times);
    return camera.measure(batch.charges)[0];
  };

  Findings rigid, uncorrected, corrected;
  for (int event = 0; event < events; event++) {
    const simulation::Point impact = {ground(random), ground(random)};
    Streaks ideal, seen;
    std::vector<showers::Correction> bends;
    for (auto telescope : simulation::telescopes) {
      const simulation::Point from_telescope = {impact.x - telescope.x, impact.y - telescope.y};
      bends.push_back({.x = shift(random), .y = shift(random), .turn = turn(random)});
      ideal.push_back(see(from_telescope, {}));
      seen.push_back(see(from_telescope, bends.back()));
    }
    rigid.push_back(showers::find_direction(ideal));
    uncorrected.push_back(showers::find_direction(seen));
    corrected.push_back(showers::find_direction(seen, showers_default_selection, bends));
  }

  EXPECT(usual_error(uncorrected) > 1.4 * usual_error(rigid));
  EXPECT(usual_error(corrected) < 1.1 * usual_error(rigid));
}

int main() {
  finds_a_simulated_source_on_four_threads({.main_island_only = false});
  finds_a_simulated_source_on_four_threads({.main_island_only = true});
  finds_a_simulated_source_through_stray_light();
  finds_a_simulated_source_through_bent_telescopes();
  std::puts("The tests of simulated nights passed.");
}
