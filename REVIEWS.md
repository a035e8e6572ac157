# Reviews

## 2027-01-08, at 15a771f (after pointing corrections)

**No bug found.**

### What was tried
All of it went through C++ callers that aren't committed.
- **Cleaning and measuring** matched a separate model on 115,000 images, with and without `main_island_only`. The cameras were turned, shuffled, uneven or holed, with none to all of their pixels broken. The images had tied islands, charges and times at the thresholds, and times that aren't finite. Cleaning twice changed nothing, and no measured streak refused an event.
- **Directions** matched a separate model on 1,000,000 events, many with angles and corrections at their limits. Events built from a known source gave it back to within 2e-12 degrees. Reversing the telescopes kept the answer, and corrections of 0 or -0 gave the same bits as none. The ticket's cases give its answers.
- **Large input:** a batch of over 2^31 charges, and a shuffled camera of 99,919 pixels with half of them broken, which took 11 s to build.
- **The host:** empty batches and events, 32,000 short-lived threads (8 at once, with steady memory), other rounding modes, trapping on invalid floats, and valgrind, which found no error or leak. README.md's example compiles, and its pipeline runs.

### Known gaps that could hurt, for the owner to decide
Each follows README.md or NOTES.md. Settings are the defaults unless given. Streaks are as in the pointing ticket's cases. Images are cleaned and then measured with `main_island_only`, on a hexagon of six rings, where pixel (q, r) is at x = 0.16 * (q + r / 2) and y = 0.16 * r * sqrt(3) / 2.

1. **Corrections can take a pair away, though the ticket asks for the same pairs.** This is NOTES.md's open question. Streaks at (-1, 0) with angle 0 and at (-1, -0.18) with angle 10.2 give (0.0004, 0). Turn the second by -0.3, and there's no direction, though the axes are still 9.9 degrees apart. An answer can also jump. With streaks at (-1, 0), (-1, -0.1) and (-1, -0.4), at angles 0, 10.2 and 19, turning the second by -0.19 gives x = 0.0254, and by -0.21 gives 0.1617. Both say 3 streaks, so nothing shows that a pair was lost. On a simulated night with the ticket's bends, 76 of 14,304 events that had a direction lost a pair, and 3 lost the direction. Should corrected axes have a smaller limit?
2. **A star is trusted in a telescope that missed the shower.** An image with only 500 in (0, 3), 200 in (1, 3) and 100 in (0, 4) is a whole streak with no rival. Added to the ticket's A and B, it moves their direction from (0, 0) to (-0.0567, 0.2945). Is the default min_pixels of 3 enough?
3. **Broken pixels can join a star to a shower, with no sign of stray light.** With 20, 40 and 20 in (-3, 0), (-2, 0) and (-1, 0), and 500 in (-1, 3), the angle is 0. If (-1, 1) and (-1, 2) are broken, it's 44.8, with no stray island. Should there be a limit on how far broken pixels join light?
4. **Light on the rim that doesn't survive cuts nothing off.** With 20 in each of (2, 0), (3, 0), (4, 0) and (6, 0), the streak is cut off, but it's whole if (6, 0) is broken. With 50 in each of (3, 0), (4, 0) and (5, 0), and 9 in (6, 0), it's cut off if that pixel is 2 ns late, and whole if it's 2.1 ns late. Should a streak this near the rim be trusted?
5. **Times that don't count from the trigger silently weaken cleaning.** A pixel with 6 at 1e9 + 30 ns survives beside one with 20 at 1e9 ns, since both times are the same float. Should times too large to resolve max_delay be refused?
6. **Rounding decides axes that are exactly min_angle apart.** With a min_angle of 60, 12 of 25 pairs of three-pixel lines along two of the honeycomb's directions were `nearly_parallel`, and the rest gave a direction. Should the limit allow for rounding?

The owner has already settled two more, which still hold:
- A dead module bends an axis unmarked. Take 20, 40, 40 and 20 from (-2, 0) to (1, 0), and 20, 40 and 20 from (-2, 1) to (0, 1). Breaking (0, 0) and (1, 0) turns that streak from 0 to 21.9 degrees.
- A direction can be far outside the view. Streaks at (0, 2) with angle 0 and at (0, -2) with angle 10 give (22.69, 2).

## 2027-01-08, at c6712cf (a second look at the same code)

**No bug found.**

### What was tried
This looked where the review above didn't. It used the `stet release` build, through C++ callers that aren't committed.
- **Older versions.** The libraries from before the islands ticket and before the pointing ticket gave the same bits as today's, on 10,000 simulated events without `main_island_only`, and on 1,000,000 made-up events without corrections. The C++ tests from before the pointing ticket pass with today's wrapper.
- **Other builds.** The C++ tests pass with -O0, -Ofast, -flto, -static, C++23, and the address, undefined-behavior and thread sanitizers. showers.h works from C++11, 14 and 17, but doesn't compile as C++98.
- **Other hosts.** Calls work before and after `main`, after a fork, on a 32 KB fiber, with subnormals flushed to zero, and from two plugins that were loaded and unloaded 500 times. A camera outlives its pixel list, and can be built, used and freed on three different threads. 40,000 refusals leaked nothing.
- **Refusals,** whose reporting isn't proved. `clean` and `measure` named the right image and pixel, or ignored a broken one, for a NaN or an infinity at every place in two-image batches of 8 to 200 pixels, at five alignments.
- **Imperfect cameras.** Of 20,000 that were stretched, sheared, jittered, bulging, laid like bricks or had gaps between modules, 11,948 were accepted, and each had exactly its rim as its edge. Only a fan made by hand had a rim pixel with six neighbors. A winding chain of broken pixels at most doubled the time to build a camera of up to 40,000 pixels.
- **The whole chain.** On 12,000 events, corrections with a common turn gave the same finding, to 3e-9 degrees, as cameras built where they really looked. A batch gave the same charges as its images did one at a time. An event of 5,000 telescopes gave back its source in 0.1 s.

### More gaps that could hurt, for the owner to decide
The gaps above are still open. Images and streaks are as described there, and times are 0 unless given. The simulated night is 5,000 events from hosts/cpp/simulation.hpp, on 18 rings with no broken pixel.

1. **Thresholds that leave `max_delay` out get 0, and not 2.** `camera.clean(charges, times, {.bright = 10, .dim = 5})` is accepted, and zeroes every dim pixel whose time isn't exactly a bright neighbor's. The night's 68% error rises from 0.072 to 0.103 degrees. Cut-off streaks can also look whole, such as 50 in each of (3, 0), (4, 0) and (5, 0), with 9 in (6, 0) at 0.5 ns. README.md doesn't mention this, and GCC warns of it with -Wextra but not -Wall. It does mention the same trap in `max_rival`: with an afterpulse in each image, leaving that out takes the night from 3,514 directions to 9. Should the wrapper fill in the defaults?
2. **One broken pixel can make a round star a trusted streak, in place of the shower.** The shower is 20, 40 and 20 from (-1, -2) to (1, -2). With a second streak at (-1, 1) and angle -45, it gives (0.2771, -0.2771). Add a star of 300 in (-1, 2) and 100 in its six neighbors, and there's no direction, since the star is round. Break (0, 2), and the star gives (-0.02, 0.02). Should a streak beside a broken pixel have to be narrower?
3. **An afterpulse that touches a streak joins it, however late it is.** 20, 40 and 20 from (-1, 0) to (1, 0) have an angle of 0. With 100 in (1, 1) at 30 ns, it's 23.6, with no stray island. SPEC.md keeps every bright pixel, but README.md says that `main_island_only` leaves afterpulses out. Should time split islands?
4. **Light that reaches the rim in pieces can give a direction.** With 30 in each of (0, 0), (1, 0) and (2, 0), and 12 in (4, 0) and (6, 0), the streak is whole, though it's cut off without `main_island_only`. Or take 30, 30, 30, 8, 8, 30 and 8 from (0, 0) to (6, 0), which is cut off. If (5, 0) is broken, it's whole, with or without the option, and shows no stray light. Should a tail be followed across more than one gap?
5. **One stray axis moves a direction, and nothing shows that the axes disagree.** A, B and a streak at (-1, -1) with angle 45 all meet at (0, 0). With a fourth at (2, 2) and angle -45, the direction is (1, 1), which is a degree or more from three of the four axes. Should a direction report the spread of its crossings?
6. **A batch from another camera is cleaned in place, if its size happens to fit.** 32 images of 960 pixels were accepted as 15 images of 2,048, and 13 of their 308 true survivors were zeroed. Should a call say how many images it expects?
7. **Rounding decides delays that are exactly `max_delay`.** With times in tenths of a nanosecond from 0 to 39.9, 16 of the 380 pairs that are 2 ns apart lose their dim pixel, such as 2.3 and 4.3. Should the limit allow for rounding?
8. **Passing `find_direction` itself no longer compiles,** though the pointing ticket says that today's calls work as they are. `std::async(showers::find_direction, streaks, selection)` compiled before it, and now needs a lambda or a third argument. Direct calls are unchanged. Does the pipeline do this?

## 2027-01-08, the owner's decisions
None of the gaps above is still open.
- **Mended:** gap 5 of the first review, and gaps 1 and 8 of the second.
- **Kept, with a warning in README.md:** gaps 2 and 3 of the first review, and gap 3 of the second.
- **Kept as they are:** all the others. So a pair that its corrections make nearly parallel stays out, and corrected axes get no smaller limit.
