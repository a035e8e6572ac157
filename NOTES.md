# Notes

## Open questions about the spec
- **Does a bright pixel survive when it's alone?** The spec says that bright pixels are kept, so it does. Many pipelines drop it. A lone afterpulse therefore stays in the image, and pulls on its ellipse.
- **Can an image hold several streaks?** Here it can't: all of an image's survivors make one ellipse, even if they lie apart.
- **Does a broken pixel keep its own charge?** The spec only says that it supports no neighbor. Its reading can't be trusted, so it's zeroed.
- **Does one cut-off streak spoil its whole event?** Here it's only left out, and the other telescopes can still give a direction.
- **What is a direction measured from?** The spec passes no pointing, so all the telescopes are taken to point the same way, and a direction is an offset in their common field of view.

## Rules that must always hold
1. A dim pixel survives only beside a bright one that's close to it in time. Bright pixels and such dim ones are never lost, and everything else becomes zero.
2. A survivor keeps its exact charge.
3. A broken pixel never supports a neighbor.
4. A streak that's cut off by the camera's edge never has any part in a direction.
5. Nearly parallel axes never produce a direction.
6. A batch that's refused is left as it was, and bad numbers never crash the pipeline.
