# showers

This library tells a C++ pipeline where gamma rays came from. A gamma ray that strikes the air makes a brief streak of light in the hexagonal pixels of each telescope's camera, and each streak points back at the source. The library cleans the sky's noise out of the images, measures the streak in each, and finds where the streaks' axes cross. It reads no files, and keeps nothing but each camera's geometry.

## From charges to a direction
This program finds the direction of one event that two telescopes saw. Save it as example.cpp in this folder.

```cpp
#include <cmath>
#include <cstdio>
#include <vector>

#include "showers.hpp"

int main() {
  // The camera has 9 rows of 9 pixels, 0.16 degrees apart. Odd rows are shifted by half a pixel.
  const double spacing = 0.16;
  std::vector<showers::Pixel> pixels;
  for (int row = 0; row < 9; row++) {
    for (int column = 0; column < 9; column++) {
      pixels.push_back({.x = spacing * (column - 4 + 0.5 * (row % 2)),
                        .y = spacing * (row - 4) * std::sqrt(0.75),
                        .is_broken = false});
    }
  }
  const showers::Camera camera(pixels, spacing);

  // Each image has noise in every pixel. One has a streak along a row, and the other up a diagonal.
  std::vector<std::vector<float>> images(2, std::vector<float>(81, 2));
  images[0][46] = 20, images[0][47] = 40, images[0][48] = 7;
  images[1][13] = 30, images[1][23] = 50, images[1][32] = 8;
  const std::vector<float> times(81, 0);

  std::vector<showers::StreakOrNone> streaks;
  for (auto &charges : images) {
    camera.clean(charges, times);
    auto streak = camera.measure(charges, {.main_island_only = true})[0];
    if (streak.is_some) {
      std::printf("A streak has a charge of %.0f and an angle of %.0f degrees.\n",
                  streak.value.charge, streak.value.ellipse.angle);
    }
    streaks.push_back(streak);
  }

  auto finding = showers::find_direction(streaks);
  if (finding.kind == showers_Finding_direction) {
    std::printf("The gamma ray came from (%.2f, %.2f).\n", finding.direction.x, finding.direction.y);
  } else {
    std::puts("The event has no direction.");
  }
}
```

Build the library and the program, and run it:

```sh
stet build --lib c showers.stet -o dist/c
c++ -std=c++20 -O2 -Ihosts/cpp -Idist/c example.cpp dist/c/libshowers.a -pthread -o dist/example
dist/example
```

It prints:

```text
A streak has a charge of 67 and an angle of 0 degrees.
A streak has a charge of 88 and an angle of 60 degrees.
The gamma ray came from (0.40, 0.14).
```

For a larger example, compile hosts/cpp/pipeline.cpp in the same way. It simulates 1,000 events in four telescopes, and prints what it finds. For a library to ship, write `release` in place of `build`.

## What each step does

### The camera
Build one `Camera` for each telescope, and build it again when its broken pixels change. **Positions are in degrees on the sky,** from where the telescopes all point, with the same x and y for every camera. The spacing between pixels, a streak's length, width and angle, and a direction are in degrees too.

### Cleaning
`camera.clean(charges, times, thresholds)` cleans a *batch* in place. A batch is any number of images from one camera, one after another, each with a float for every pixel. The times have the same layout, in memory of their own.

Cleaning keeps every bright pixel, even a lone one. It keeps a dim pixel only if it's beside a bright one whose light arrived at nearly the same time. Those pixels keep their exact charges, and all the others become zero. A broken pixel is always zeroed, and never supports a neighbor.

The default thresholds are `{.bright = 10, .dim = 5, .max_delay = 2}`, in photoelectrons and nanoseconds. Each includes its own value.

### Measuring
`camera.measure(charges, options)` returns the streak in each image of a cleaned batch, or none for an image that's dark. A pixel is *lit* if it works and its charge is above zero, and by default all of an image's lit pixels make its streak.

The option `main_island_only` leaves out stars and afterpulses that lie apart from the streak. Lit pixels that touch, or are joined by broken ones, make an *island*, and the streak is the island with the most pixels. A streak's `stray_islands`, `stray_charge` and `rival_pixels` give the other islands' number, their total charge and the most pixels in any one. Without the option, those three are 0.

A streak is *cut off* if it has a pixel on the edge. That's any pixel with fewer than six neighbors, any broken pixel beside one of those, and any pixel beside a broken pixel that's itself on the edge. A main island is also cut off by what may be its tail: another island that has a pixel on the edge, and shares a neighbor with it. A main island that's cut off is never replaced by a smaller one.

### Finding the direction
`showers::find_direction(streaks, selection, corrections)` takes one event's streak from each telescope. The direction is the weighted mean of the points where pairs of their axes cross. It's normal for an event to have none, and then the finding says whether it had too few streaks or they were nearly parallel.

The *selection* says which streaks and pairs are used. By default a streak needs 3 pixels, a width under 0.9 of its length and a rival of at most 0.5 of its pixels, and axes under 10 degrees apart are nearly parallel. To change those, pass an edited copy of `showers_default_selection`. A streak that's cut off or fails the selection is only left out, so the other telescopes can still give a direction.

*Corrections* undo each telescope's bending. Leave them out, or give one `{x, y, turn}` for each telescope in the streaks' order, including those that saw nothing. Each turns its streak about (0, 0), from +x toward +y, by -5 to 5 degrees, and then moves it by an x and y from -1 to 1.

## Using it in a pipeline
- **Bad input throws `showers::Refused`,** with a message that says what's wrong. One charge that isn't finite refuses its whole batch, unless that pixel is broken.
- **Give each batch to its own camera.** One from another camera isn't refused if its size happens to fit, and cleaning then zeroes the wrong pixels.
- **Count times from the event's trigger,** since large floats can't tell nanoseconds apart. A batch is refused if a working pixel with at least the dim charge has a finite time that isn't **from -1,000,000 to 1,000,000 ns.** Broken and fainter pixels may hold any time. A time that isn't finite is accepted, and is close to no other.
- **Thresholds or a selection with a setting left out are refused.** C++ fills that setting with 0, so each has to be above 0. For the strictest `max_delay` or `max_rival`, give a tiny value, such as 1e-9.
- **Several threads may use one camera at once.** `find_direction` is a function object, so `std::async(showers::find_direction, streaks, selection)` works, with or without corrections after those.
- **showers.hpp needs C++20.** From C++11 to C++17, use dist/c/showers.h directly. That header also documents each field, and doesn't compile as C++98.

On one core, an event of four 1,027-pixel images takes about 15 microseconds, or 24 with `main_island_only`. With that option, an image that's full of light takes 30 to 50 ns for each pixel. Building a camera compares every pair of pixels, which takes 4 ms for 2,000 of them and 10 s for 100,000. A long, winding chain of broken pixels can double that.

## What can mislead you

### Stray light
`main_island_only` only guesses which island is the shower, so **a star with more pixels than the shower is taken for it.**

**No stray island doesn't mean a clean image.** In each of these cases, a streak's three numbers about stray light can all be 0, even with the option:
- **An afterpulse or a star that touches a streak is part of it.** Bright pixels survive cleaning however late they are. An afterpulse that was 30 ns late turned one axis by 24 degrees.
- **An afterpulse or a star that's joined to a streak by broken pixels is part of it,** however many there are. A star turned one axis by 45 degrees that way.
- **In a telescope that missed the shower, a star is the streak,** and is trusted if it passes the selection. A three-pixel star moved a direction by 0.3 degrees.

### Broken pixels and the edge
- **One broken pixel can give a round star an axis,** so that it's trusted in place of the shower.
- **A dead module bends an axis, and nothing marks the streak.** Broken pixels away from the edge cut nothing off, and their missing light isn't estimated. Two of them turned one axis by 22 degrees.
- **Light on the rim cuts nothing off unless it survives cleaning.** It may be too faint, too late or in a broken pixel.
- **A tail isn't followed over two gaps,** so light that reaches the rim in pieces can look whole with `main_island_only`. If the last piece's only bright pixel is broken, it can look whole without the option too.

### Directions
- **A direction can be far outside the field of view.** It's reported however far off the axes cross.
- **One stray axis moves a direction, and nothing shows that the axes disagree.**
- **A pair is left out if its corrections make it nearly parallel.** The direction can then jump, with no change in its `streak_count`, and an event that has no other pair has no direction. Apart from that, corrections don't change which streaks and pairs are used.

### Rounding
- Times are subtracted as floats, so a delay of exactly `max_delay` can fall on either side of that limit. The floats 2.3 and 4.3 are just over 2 apart.
- Rounding can put two axes that are exactly `min_angle` apart on either side of that limit.

## What's proved
The library is written in Stet, whose compiler proves the statements below for every input. `stet prove` checks them.

Ellipses, corrections and crossings are proved to follow the formulas that are written out beside the code, bit for bit. That those formulas are right, and lose little to rounding, is only tested.

**The camera**
- A geometry is accepted exactly if it's within the limits that NOTES.md gives. Those limits don't make a pixel's six neighbors surround it.
- The edge has exactly the pixels that are described above, by the positions that you gave.

**Cleaning**
- A pixel survives exactly if it works and is either bright, or dim and beside a working bright pixel that's close in time. So a broken pixel never supports a neighbor. "Beside" means within 1.2 spacings.
- A survivor keeps its charge bit for bit, and every other pixel becomes zero.
- A batch is accepted exactly if it has whole images, a time for each charge, finite charges in its working pixels, sensible thresholds, and no finite time beyond the limit in a working pixel that's dim or bright.
- In a batch that's accepted, a finite time beyond the limit never decides which pixels survive.
- A refusal for a time names the first pixel in the batch that breaks the limit, and is only given if nothing else is wrong.
- A batch that's refused isn't changed, and one that's been cleaned can always be measured.
- A refusal for a bad charge names a working pixel whose charge isn't finite. Finding that pixel is proved. That `clean` and `measure` report the one that was found is only tested.

**Streaks**
- An image has a streak exactly if it has a lit pixel, and measuring accepts the same batches with `main_island_only` as without it.
- Without the option, a streak is made of exactly the lit pixels. Its count is their number, its charge is their sum, and its ellipse follows the Hillas formulas, with each pixel at its own position and weighted by its whole charge.
- It's marked as cut off exactly if one of those pixels is on the edge, and its three numbers about stray light are 0.

**Main islands**
- Every lit pixel is in exactly one island, with all the others that a path of lit or broken neighbors joins it to.
- The streak is the island with the most pixels, then the most charge, and then the earliest lit pixel. So no island has more pixels.
- Its ellipse, charge and pixel count are bit for bit those that the image gives without the option, once the other islands are zeroed.
- It's marked as cut off exactly if it has a pixel on the edge, or a tail there as described above.
- Its three numbers about stray light are those of exactly the other islands.

**Directions**

A streak is *trusted* if it isn't cut off and passes the selection. Two trusted streaks are a *usable pair* if their axes are at least `min_angle` apart, both as given and as corrected.
- An event is accepted exactly if its selection and all its streaks are within the limits that NOTES.md gives, and its corrections are as described above. So even a cut-off streak refuses its event if it has a number out of range.
- A streak that a refusal names is out of range. A correction that it names is the first that's out of range, and corrections are only blamed if the selection and the streaks are good.
- An accepted event has a direction exactly if it has a usable pair.
- The direction is the mean of the points where the usable pairs' corrected axes cross, with the weights that NOTES.md gives. Nearly parallel axes are never crossed: rounding takes at most 1e-12 degrees off `min_angle` as the axes are turned.
- An accepted event has the very same finding as if the streaks that aren't trusted had never been seen. Those include any that are cut off, or have too large a rival.
- No selection trusts a streak whose width is 0.999 of its length or more.

**Corrections**
- An empty list corrects nothing, and corrections that are all zero give the very same finding as an empty list.
- A correction changes no other telescope's axis. If its own telescope has no trusted streak, and it's in range, it doesn't change the finding.
- Corrections never change which streaks are trusted, add a usable pair, or give a direction to an event that had none.
- A pair whose two turns are equal stays usable. Other pairs can be lost, and an event's direction with them.

**From raw charges to the finding** (proved.stet, which calls `clean`, `measure` and `find_direction` as a pipeline does)

An image is *whole* if some pixels survive cleaning, and none of them is on the edge. With `main_island_only`, it's whole if the survivors' main island has no pixel and no tail there.
- An accepted event has a direction exactly if two of its images are whole, and their streaks pass the selection and are `min_angle` apart, both as given and as corrected.
- Swapping an image that isn't whole for a dark one doesn't change the finding, if the event is accepted both ways.

**Throughout**
- The default thresholds and selection are those given above.
- Thresholds or a selection with any setting left out, or 0, are refused.
- No index or overflow in the library can stop a call. The process can still end if memory runs out, or if the caller breaks a header's rules, such as by using a `Camera` that's been moved from, or calling showers.h directly with charges that overlap another argument.

## What's only tested
These aren't proved. `stet test --scripts` runs their tests, and its script test/hosts.sh builds and runs the C++ tests, the pipeline and the example above.
- The formulas give the true center, spread, axis, correction and crossing, including the angles that decide what's parallel. They're compared with cases worked by hand, with other formulas on charges of up to 100,000 photoelectrons in a pixel, and with a simulated source, but not with real telescope data.
- `measure` never returns a streak whose numbers are out of range, so a cut-off streak of its own never refuses an event, and a direction is finite. The prover can't follow `hypot`, `atan2` or `sin`. The tests try the largest and smallest charges, on the widest camera and on tiny ones. `find_direction` checks each streak's ranges on every call.
- Broken pixels can't make a flash that reaches the rim look whole, provided that its bright pixels are in one piece. The proofs only speak of the pixels that survive.
- The main island is usually the shower. With a two-pixel star and an afterpulse in each simulated image, the error that 68% of directions stay within is less than 5% above a dark sky's. Moonlight isn't simulated. The three ways above in which stray light goes unnoticed each have a test too.
- Corrections restore the accuracy. With simulated shifts of about 0.05 degrees and turns of up to 1, the 68% error is less than 10% above that of rigid telescopes, and over 40% above it without them.
- An image's time grows in proportion to the camera's pixels. It's timed on 331 and 10,981 pixels: all lit, a third lit and apart, and a third lit with the rest broken.
- A refusal gives the right reason, beyond what's proved above. It names the first bad streak in an event, and the pixel that's at fault in a bad geometry.
- The C++ wrapper passes calls on correctly, supplies the defaults, refuses charges that overlap their times, and works from several threads.

## Where things are
- src/camera.stet builds a camera, src/batch.stet checks a batch, and src/cleaning.stet cleans it.
- src/streaks.stet measures an image, with src/islands.stet and src/ellipse.stet.
- src/direction.stet finds a direction, with src/selection.stet, src/correction.stet and src/intersection.stet.
- The files whose names end in `_rules`, `_laws` or `_lemmas` are only for the proofs. A `spec fn` may look like a copy of the code that it checks. Don't merge the two, since one slip would then change both.
- hosts/cpp/ has the C++ wrapper, the simulation and their tests.
- SPEC.md is the owner's brief, and NOTES.md has the rules that must always hold and the finer ones that this page leaves out.
