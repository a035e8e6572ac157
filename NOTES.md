# Notes

## Open questions about the spec
None.

## Rules that must always hold
1. A dim pixel survives only beside a bright one that's close to it in time. Bright pixels and such dim ones are never lost, and everything else becomes zero.
2. A survivor keeps its exact charge.
3. A broken pixel never supports a neighbor.
4. A streak that's cut off by the camera's edge, or whose rival is too large, never has any part in a direction.
5. Nearly parallel axes never produce a direction, whether they're so as given or once corrected.
6. A batch that's refused is left as it was, and a bad charge, time or setting never crashes the pipeline.
7. With `main_island_only`, a streak's ellipse, charge and pixel count are bit for bit those that the image gives without it, once every island but the main one is zeroed.
8. Every lit pixel is in exactly one island, and no island has more pixels than the streak.
9. Corrections that are all zero give the very same finding as an empty list, which corrects nothing.
10. A correction moves only its own telescope's streak.
11. Thresholds or a selection with any setting left out are refused. That can't be told from 0, so no setting may be 0.
12. A batch is never cleaned by a finite time that isn't from -1,000,000 to 1,000,000.

## Other rules
- A camera is refused unless it's a honeycomb: each pixel has one to six neighbors that are more than 0.8 and at most 1.2 spacings away, and no other pixel nearer than 1.5. At least one pixel has all six. Its x and y have to be within 90 degrees of the pointing, and its spacing above 0 and at most 90.
- Broken pixels are listed with the rest. A pixel that's left out makes a hole, and the hole's rim counts as an edge.
- Broken pixels just inside the rim are part of the edge. A broken pixel or a dead module further in cuts nothing off, and its missing light isn't estimated.
- Cleaning keeps a lone bright pixel, and zeroes a broken one.
- One charge that isn't finite refuses its whole batch, unless that pixel is broken.
- A time that isn't finite is accepted, and is close to no other. Times are subtracted as floats.
- A finite time beyond rule 12's limit refuses its whole batch if its pixel works and has at least the dim charge, even if that pixel has no lit neighbor. The refusal names the first such pixel in the batch and its image, counting from 0. Any other refusal comes first, even a bad charge in a later image.
- Thresholds have to be finite, with 0 < dim <= bright and 0 < max_delay.
- Measuring doesn't check that a batch was cleaned. A pixel is lit if it works and its charge is above zero, and by default all of an image's lit pixels make one streak. With `main_island_only`, just its main island does.
- Two lit pixels are in one island exactly if a path of neighbors joins them, over pixels that are lit or broken. The broken ones aren't among the island's pixels.
- The main island has the most pixels. A tie goes to the greater charge, and then to the island with the lit pixel that's listed first. Charges are added up as doubles, in the order that their pixels are listed.
- A main island is cut off if one of its pixels is on the edge. It's also cut off if another island has a pixel on the edge, and any of that island's pixels shares a neighbor with one of its own. No other stray light cuts it off, and it's never replaced by a smaller island.
- stray_islands counts the other islands, stray_charge is their total charge, and rival_pixels is the most pixels in any one of them. All three are 0 if there's no other island, or without `main_island_only`.
- Length and width are standard deviations, weighted by charge. An axis has no head or tail, and its angle is from -90 to 90.
- A pair of axes counts by the square of the sine of their angle, times each streak's charge * (1 - width / length).
- A streak is trusted only if its rival_pixels is at most max_rival times its pixel count. That's worked out as rival_pixels / pixel_count <= max_rival, so that 63 of 90 passes 0.7, though 0.7 * 90 rounds to just under 63.
- A streak that's cut off or isn't trusted is only left out, and the other telescopes can still give a direction.
- A direction is an offset in the telescopes' common field of view, and is reported however far off it is. Its streak_count includes all that were trusted, even one that's nearly parallel to all the others.
- A selection needs 2 <= min_pixels, 0 < max_roundness <= 1, 0.001 <= min_angle <= 90 and 0 < max_rival <= 1. A max_roundness above 0.999 counts as 0.999, since a rounder streak may owe its axis only to rounding.
- An event is refused if a streak has a number that no camera could have measured, even if that streak is cut off. A streak needs at least one pixel, an x and y within 180 degrees, 0 <= width <= length <= 180, an angle from -90 to 90, a charge from 1e-50 to 1e60, 0 or more stray islands, a stray charge from 0 to 1e60, and a rival from 0 to its pixel count.
- An event's corrections are an empty list, or one for each telescope in the streaks' order, including those that saw nothing. Each turns its streak's center and axis about (0, 0), from +x toward +y, and then moves the center by its x and y. The axis may pass 90 or -90.
- Streaks are checked and selected as they were given. A pair is used if its axes are min_angle apart both as given and as corrected, and its crossing and weight come from the corrected axes. The corrected angle between two axes is the given one plus the difference of their turns, so equal turns never lose a pair to rounding.
- A correction needs an x and y from -1 to 1 and a turn from -5 to 5, even if its telescope saw nothing. An event's refusal gives the first of these that applies: a bad selection, the first bad streak, a list of corrections of the wrong length, and the first bad correction.
