// A small pipeline. It takes a batch of simulated events from each of four telescopes, and prints
// where the gamma rays came from.
//
//     pipeline [EVENTS]
#include <charconv>
#include <chrono>
#include <cstdio>
#include <string_view>

#include "showers.hpp"
#include "simulation.hpp"

constexpr simulation::Point source = {0.5, -0.3};
constexpr int events_to_list = 10;

static void print_finding(size_t event, const showers::Finding &finding) {
  std::printf("event %zu: ", event);
  switch (finding.kind) {
    case showers_Finding_direction:
      std::printf("(%.2f, %.2f) from %d streaks\n", finding.direction.x, finding.direction.y,
                  int(finding.direction.streak_count));
      break;
    case showers_Finding_too_few_streaks:
      std::puts("too few trusted streaks");
      break;
    case showers_Finding_nearly_parallel:
      std::puts("the axes are nearly parallel");
      break;
  }
}

// Cleans the batches, and returns a finding for each event.
static std::vector<showers::Finding> reconstruct(const showers::Camera &camera,
                                                 std::span<simulation::Batch> batches, int events) {
  std::vector<std::vector<showers::StreakOrNone>> by_event(events);
  for (auto &batch : batches) {
    camera.clean(batch.charges, batch.times);
    auto streaks = camera.measure(batch.charges, {.main_island_only = true});
    for (int event = 0; event < events; event++) by_event[event].push_back(streaks[event]);
  }

  std::vector<showers::Finding> findings;
  for (const auto &streaks : by_event) findings.push_back(showers::find_direction(streaks));
  return findings;
}

static void report(std::span<const showers::Finding> findings) {
  int found = 0;
  simulation::Point sum = {0, 0};
  for (size_t event = 0; event < findings.size(); event++) {
    if (event < events_to_list) print_finding(event, findings[event]);
    if (findings[event].kind != showers_Finding_direction) continue;
    found++;
    sum.x += findings[event].direction.x;
    sum.y += findings[event].direction.y;
  }

  std::printf("%d of %zu events have a direction.\n", found, findings.size());
  if (found == 0) return;
  std::printf("Their mean is (%.1f, %.1f), and the source is at (%.1f, %.1f).\n", sum.x / found,
              sum.y / found, source.x, source.y);
}

int main(int argc, char **argv) {
  int events = 0;
  std::string_view count = argc > 1 ? argv[1] : "1000";
  auto [end, error] = std::from_chars(count.data(), count.data() + count.size(), events);
  if (argc > 2 || error != std::errc() || end != count.data() + count.size() || events < 1) {
    std::fputs("usage: pipeline [EVENTS]\n", stderr);
    return 2;
  }

  auto pixels = simulation::hexagon(18);
  for (size_t at : {200, 513, 514, 800}) pixels[at].is_broken = true;
  auto batches = simulation::observe(pixels, source, events);

  try {
    showers::Camera camera(pixels, simulation::spacing);
    auto start = std::chrono::steady_clock::now();
    auto findings = reconstruct(camera, batches, events);
    std::chrono::duration<double, std::micro> took = std::chrono::steady_clock::now() - start;
    report(findings);
    std::printf("Each event took %.1f microseconds.\n", took.count() / events);
  } catch (const showers::Refused &refused) {
    std::fprintf(stderr, "pipeline: %s\n", refused.what());
    return 1;
  }
}
