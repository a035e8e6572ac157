# Notes

## Open questions about the spec
None.

## Rules that must always hold
1. A dim pixel survives only beside a bright one that's close to it in time. Working pixels that are bright, or dim and so supported, are never lost, and everything else becomes zero.
2. A survivor keeps its exact charge.
3. A broken pixel never supports a neighbor.
4. A streak that isn't trusted, such as one that's cut off by the camera's edge or whose rival is too large, never has any part in a direction.
5. Nearly parallel axes never produce a direction, whether they're so as given or once corrected.
6. A batch that's refused is left as it was, and a bad charge, time or setting never crashes the pipeline.
7. A batch is never cleaned by a finite time that isn't from -1,000,000 to 1,000,000. Such a time refuses its whole batch if its pixel works and has at least the dim charge, even if that pixel has no lit neighbor.
8. Thresholds or a selection with any setting left out are refused. That can't be told from 0, so no setting may be 0. Thresholds have to be finite, with 0 < dim <= bright and 0 < max_delay. A selection needs 2 <= min_pixels, 0 < max_roundness <= 1, 0.001 <= min_angle <= 90 and 0 < max_rival <= 1.
9. Every lit pixel is in exactly one island, and no island has more pixels than the streak.
10. With `main_island_only`, a streak's ellipse, charge and pixel count are bit for bit those that the image gives without it, once every island but the main one is zeroed.
11. A correction moves only its own telescope's streak. Corrections that are all zero give the very same finding as an empty list, which corrects nothing.

## Other rules
- A camera is refused unless it's a honeycomb: each pixel has one to six neighbors that are more than 0.8 and at most 1.2 spacings away, and no other pixel nearer than 1.5. At least one pixel has all six. Its x and y have to be within 90 degrees of the pointing, and its spacing above 0 and at most 90.
- Broken pixels are listed with the rest. A pixel that's left out makes a hole, and the hole's rim counts as an edge.
- A batch's refusal gives the first of these that applies: bad thresholds, not one time for each charge, a partial image, a bad charge in any image, and a bad time. It counts images and pixels from 0.
- Measuring doesn't check that a batch was cleaned.
- The broken pixels that join an island aren't among its pixels.
- Charges are added up as doubles, in the order that their pixels are listed.
- Length and width are standard deviations, weighted by charge. An axis has no head or tail, and its angle is from -90 to 90, though a correction may turn it past those.
- A rival is judged by rival_pixels / pixel_count <= max_rival, so that 63 of 90 passes 0.7, though 0.7 * 90 rounds to just under 63.
- A pair of axes counts by the square of the sine of their corrected angle, times each streak's charge * (1 - width / length).
- To tell whether two corrected axes are nearly parallel, their angle is taken as the given one plus the difference of their turns, so equal turns never lose a pair to rounding.
- A direction's streak_count includes all the streaks that were trusted, even one that's nearly parallel to all the others.
- An event is refused if a streak has a number that no camera could have measured. A streak needs at least one pixel, an x and y within 180 degrees, 0 <= width <= length <= 180, an angle from -90 to 90, a charge from 1e-50 to 1e60, 0 or more stray islands, a stray charge from 0 to 1e60, and a rival from 0 to its pixel count.
- An event's refusal gives the first of these that applies: a bad selection, the first bad streak, a list of corrections of the wrong length, and the first correction that's out of range, even if its telescope saw nothing.
