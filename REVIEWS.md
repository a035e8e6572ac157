# Reviews

## 2027-01-08, at 15a771f (after pointing corrections)

**No bug found.**

### What was tried
All of it went through C++ callers that aren't committed.
- **Cleaning and measuring** matched a separate model on 115,000 images, with and without `main_island_only`. The cameras were turned, shuffled, uneven or holed, with none to all of their pixels broken. The images had tied islands, charges and times at the thresholds, and times that aren't finite. Cleaning twice changed nothing, and no measured streak refused an event.
- **Directions** matched a separate model on 1,000,000 events, many with angles and corrections at their limits. Events built from a known source gave it back to within 2e-12 degrees. Reversing the telescopes kept the answer, and corrections of 0 or -0 gave the same bits as none. The ticket's cases give its answers.
- **Large input:** a batch of over 2^31 charges, and a shuffled camera of 99,919 pixels with half of them broken, which took 11 s to build.
- **The host:** empty batches and events, 32,000 short-lived threads (8 at once, with steady memory), other rounding modes, trapping on invalid floats, and valgrind, which found no error or leak. README.md's example compiles, and its pipeline runs.

### Known gaps that could hurt, for the owner to decide
Each follows README.md or NOTES.md. Settings are the defaults unless given. Streaks are as in the pointing ticket's cases. Images are cleaned and then measured with `main_island_only`, on a hexagon of six rings, where pixel (q, r) is at x = 0.16 * (q + r / 2) and y = 0.16 * r * sqrt(3) / 2.

1. **Corrections can take a pair away, though the ticket asks for the same pairs.** This is NOTES.md's open question. Streaks at (-1, 0) with angle 0 and at (-1, -0.18) with angle 10.2 give (0.0004, 0). Turn the second by -0.3, and there's no direction, though the axes are still 9.9 degrees apart. An answer can also jump. With streaks at (-1, 0), (-1, -0.1) and (-1, -0.4), at angles 0, 10.2 and 19, turning the second by -0.19 gives x = 0.0254, and by -0.21 gives 0.1617. Both say 3 streaks, so nothing shows that a pair was lost. On a simulated night with the ticket's bends, 76 of 14,304 events that had a direction lost a pair, and 3 lost the direction. Should corrected axes have a smaller limit?
2. **A star is trusted in a telescope that missed the shower.** An image with only 500 in (0, 3), 200 in (1, 3) and 100 in (0, 4) is a whole streak with no rival. Added to the ticket's A and B, it moves their direction from (0, 0) to (-0.0567, 0.2945). Is the default min_pixels of 3 enough?
3. **Broken pixels can join a star to a shower, with no sign of stray light.** With 20, 40 and 20 in (-3, 0), (-2, 0) and (-1, 0), and 500 in (-1, 3), the angle is 0. If (-1, 1) and (-1, 2) are broken, it's 44.8, with no stray island. Should there be a limit on how far broken pixels join light?
4. **Light on the rim that doesn't survive cuts nothing off.** With 20 in each of (2, 0), (3, 0), (4, 0) and (6, 0), the streak is cut off, but it's whole if (6, 0) is broken. With 50 in each of (3, 0), (4, 0) and (5, 0), and 9 in (6, 0), it's cut off if that pixel is 2 ns late, and whole if it's 2.1 ns late. Should a streak this near the rim be trusted?
5. **Times that don't count from the trigger silently weaken cleaning.** A pixel with 6 at 1e9 + 30 ns survives beside one with 20 at 1e9 ns, since both times are the same float. Should times too large to resolve max_delay be refused?
6. **Rounding decides axes that are exactly min_angle apart.** With a min_angle of 60, 12 of 25 pairs of three-pixel lines along two of the honeycomb's directions were `nearly_parallel`, and the rest gave a direction. Should the limit allow for rounding?

The owner has already settled two more, which still hold:
- A dead module bends an axis unmarked. Take 20, 40, 40 and 20 from (-2, 0) to (1, 0), and 20, 40 and 20 from (-2, 1) to (0, 1). Breaking (0, 0) and (1, 0) turns that streak from 0 to 21.9 degrees.
- A direction can be far outside the view. Streaks at (0, 2) with angle 0 and at (0, -2) with angle 10 give (22.69, 2).
