# Notes

## Open questions about the spec
- **Does a bright pixel survive when it's alone?** The spec says that bright pixels are kept, so it does. Many pipelines drop it. A lone afterpulse therefore stays in the image, and pulls on its ellipse. With one in a tenth of the simulated images, the error that 95% of directions stay within grows from 0.23 to 0.89 degrees.
- **Can an image hold several streaks?** Here it can't: all of an image's survivors make one ellipse, even if they lie apart.
- **Does a broken pixel keep its own charge?** The spec only says that it supports no neighbor. Its reading can't be trusted, so it's zeroed.
- **Which broken pixels cut a streak off?** Here it's those on the rim or just inside it, and any that are joined to them, since they could hide that a streak reaches the rim. With 5% of the pixels broken, counting those just inside costs 3% of the simulation's whole streaks, and stops 0.4% of its cut-off ones from passing. A dead module further in cuts nothing off, though it can bend an axis.
- **Does one cut-off streak spoil its whole event?** Here it's only left out, and the other telescopes can still give a direction.
- **Should a cut-off streak with an impossible number refuse its event?** Here it does, since it shows that the caller's data is damaged. That's the only way in which a cut-off streak can change an event's outcome.
- **Should a direction far outside the cameras' view be reported?** Here it is. Two streaks that are 4 degrees apart can cross 23 degrees away by default, and a min_angle of 0.001 allows an offset of 229,000, which is no place on the sky. The alternative is a greatest offset in the selection.
- **Should `streak_count` count only the streaks that were used?** Here it counts all that were trusted. Axes at -6, 0 and 6 degrees give 3, though the middle one is nearly parallel to both others and has no part in the direction.
- **What is a direction measured from?** The spec passes no pointing, so all the telescopes are taken to point the same way, and a direction is an offset in their common field of view.

## Rules that must always hold
1. A dim pixel survives only beside a bright one that's close to it in time. Bright pixels and such dim ones are never lost, and everything else becomes zero.
2. A survivor keeps its exact charge.
3. A broken pixel never supports a neighbor.
4. A streak that's cut off by the camera's edge never has any part in a direction.
5. Nearly parallel axes never produce a direction.
6. A batch that's refused is left as it was, and a bad charge, time or setting never crashes the pipeline.

## Other rules
- A camera is refused unless it's a honeycomb: each pixel has one to six neighbors that are more than 0.8 and at most 1.2 spacings away, and no other pixel nearer than 1.5. At least one pixel has all six. Its x and y have to be within 90 degrees of the pointing, and its spacing above 0 and at most 90.
- Broken pixels are listed with the rest. A pixel that's left out makes a hole, and the hole's rim counts as an edge.
- A broken pixel that isn't on the edge doesn't cut a streak off, and its missing light isn't estimated.
- One charge that isn't finite refuses its whole batch, unless that pixel is broken.
- A time that isn't finite is accepted, and is close to no other. Times are subtracted as floats, so they should count from the event's trigger.
- Thresholds have to be finite, with 0 < dim <= bright and 0 <= max_delay.
- Measuring doesn't check that a batch was cleaned. It uses every working pixel whose charge is above zero.
- Length and width are standard deviations, weighted by charge. An axis has no head or tail, and its angle is from -90 to 90.
- A pair of axes counts by the square of the sine of their angle, times each streak's charge * (1 - width / length).
- A selection needs 2 <= min_pixels, 0 < max_roundness <= 1 and 0.001 <= min_angle <= 90. A max_roundness above 0.999 counts as 0.999, since a rounder streak may owe its axis only to rounding.
- An event is refused if a streak has a number that no camera could have measured, even if that streak is cut off. A streak needs at least one pixel, an x and y within 180 degrees, 0 <= width <= length <= 180, an angle from -90 to 90, and a charge from 1e-50 to 1e60.
