// The library in C++20's terms: spans go in, vectors come out, and a refusal is an exception.
// showers.h, which the build writes, documents each field and function.
#pragma once

#include <functional>
#include <memory>
#include <span>
#include <stdexcept>
#include <string>
#include <vector>

// Without this the library's types are hidden, and GCC warns about every class that holds one.
#define STET_HIDES_NOTHING
#include "showers.h"

namespace showers {

using Pixel = showers_Pixel;
using Thresholds = showers_Thresholds;
using MeasureOptions = showers_MeasureOptions;
using Streak = showers_Streak;
using StreakOrNone = showers_StreakOrNone;
using Selection = showers_Selection;
using Correction = showers_Correction;
using Finding = showers_Finding;

// Thrown when the library refuses its input. Nothing has been changed.
struct Refused : std::invalid_argument {
  using std::invalid_argument::invalid_argument;
};

namespace detail {

// Frees a value that the library made, at the end of the scope.
template <typename T>
using Owned = std::unique_ptr<T, void (*)(T *)>;

[[noreturn]] inline void refuse(showers_Text message) {
  Owned<showers_Text> text(&message, showers_drop_Text);
  throw Refused(std::string(text->data, text->size));
}

inline bool overlap(std::span<const float> a, std::span<const float> b) {
  std::less<const float *> is_before;
  return !a.empty() && !b.empty() && is_before(a.data(), b.data() + b.size()) &&
         is_before(b.data(), a.data() + a.size());
}

}  // namespace detail

// One telescope's camera. Several threads may use it at once, but none while it's being replaced.
// One that's been moved from can only be assigned to or destroyed.
class Camera {
 public:
  Camera(std::span<const Pixel> pixels, double spacing) {
    auto place = std::make_unique<showers_Camera>();
    auto made = showers_Camera_new({pixels.data(), pixels.size()}, spacing);
    if (made.kind == showers_CameraOrBadGeometry_failed) {
      detail::refuse(showers_describe_geometry(&made.failed));
    }
    *place = made.ok;
    handle_.reset(place.release());
  }

  size_t pixel_count() const { return showers_Camera_pixel_count(handle_.get()); }

  // Zeroes the noise in a batch, which is any number of images, one after another.
  void clean(std::span<float> charges, std::span<const float> times,
             Thresholds thresholds = showers_default_thresholds) const {
    // The C function would end the process. `thresholds` is a copy, so it can't overlap.
    if (detail::overlap(charges, times)) throw Refused("the batch's charges overlap its times");

    auto outcome = showers_clean(handle_.get(), &thresholds, {charges.data(), charges.size()},
                                 {times.data(), times.size()});
    if (outcome.kind == showers_NothingOrBadBatch_failed) {
      detail::refuse(showers_describe_batch(&outcome.failed));
    }
  }

  // Returns the streak in each image of a cleaned batch. A dark image has none.
  std::vector<StreakOrNone> measure(std::span<const float> charges,
                                    MeasureOptions options = {}) const {
    auto outcome = showers_measure(handle_.get(), {charges.data(), charges.size()}, &options);
    if (outcome.kind == showers_StreakOrNoneListOrBadBatch_failed) {
      detail::refuse(showers_describe_batch(&outcome.failed));
    }
    detail::Owned<showers_StreakOrNoneList> list(&outcome.ok, showers_drop_StreakOrNoneList);
    return {list->data, list->data + list->size};
  }

 private:
  static void drop(showers_Camera *handle) {
    showers_drop_Camera(handle);
    delete handle;
  }

  detail::Owned<showers_Camera> handle_{nullptr, drop};
};

namespace detail {

struct DirectionFinder {
  Finding operator()(std::span<const StreakOrNone> streaks,
                     const Selection &selection = showers_default_selection,
                     std::span<const Correction> corrections = {}) const {
    auto outcome = showers_find_direction({streaks.data(), streaks.size()}, &selection,
                                          {corrections.data(), corrections.size()});
    if (outcome.kind == showers_FindingOrBadEvent_failed) {
      refuse(showers_describe_event(&outcome.failed));
    }
    return outcome.ok;
  }

  // These let it be kept as a function's pointer or reference, and be named with an &.
  using Plain = Finding(std::span<const StreakOrNone>, const Selection &);
  using Corrected = Finding(std::span<const StreakOrNone>, const Selection &,
                            std::span<const Correction>);
  constexpr operator Plain &() const { return call; }
  constexpr operator Corrected &() const { return call; }
  constexpr DirectionFinder operator&() const { return *this; }

 private:
  static Finding call(auto... arguments) { return DirectionFinder{}(arguments...); }
};

}  // namespace detail

// find_direction(streaks, selection = showers_default_selection, corrections = {})
//
// Intersects the axes of one event's streaks. The finding only has a direction if its kind is
// showers_Finding_direction. `corrections` is empty, or has one for each of `streaks`.
//
// It's an object so that std::async can take it by name. A function would lose its default
// arguments there, and overloads would be ambiguous.
inline constexpr detail::DirectionFinder find_direction;

}  // namespace showers
