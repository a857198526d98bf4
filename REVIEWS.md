# Reviews

## 2027-01-07, after "Let me change the hold without starting again"
**No bug found.**

### What I tried
- 100,000 random sessions of 400 steps on small, nearly full pools, against a model written for this review. They mixed changes of hold with recording, camera failures, saving, forgetting, replays, and imports of good, cut and corrupted signs. Every answer, attempt, replayed picture and favorite matched. The pictures changed in jumps, so this didn't cover slow hands.
- The simulated learner at four sizes, taking from 3 to 960 frames over a movement. Also a slider that moves at every frame of a slow sign, fading light under four holds, and holds of 1µs, the longest that fits, one frame more, and the largest and smallest times.
- A separate app with README.md's calls for keeping a sign. It imported a file twice, took names of 0, 100 and 101 bytes and odd ones through a file, fed one mirror from another, and imported straight from an export. It builds, runs and proves, and the file's header and checksum agree with another language's reading of them.
- The bench, before and after the ticket. It's no slower.

### For the owner to decide
README.md or NOTES.md names each of these, so none is counted as a bug, but each could hurt a user. I saw them at 160 × 120 with the defaults, and the worst comes first.

1. **A change of light can replace the learner's sign, and a longer hold makes that likelier.** After a sign, with the learner still, the picture dims by 60 shades over 8s. With a hold of 800ms or 1.5s, nothing happens. After `set_hold(3s)`, the dimming is a finished attempt of 196 frames, so an unsaved sign is gone. With a hold of 10s, the same dimming over 30s replaces it too. A lamp that's on for half a second does it at the default hold. Should a change of the whole picture count as signing?
2. **A slow hand can be missed, though it goes further than the sway.** From rest to (40, 84) in 4s is 9 pixels, or nearly 2 in each hold, with a `sway` of 1. Every frame is `waiting`, because too few pixels change. README.md allows that, but rule 1 of NOTES.md reads as if it couldn't happen. Should that rule mention `min_movement`, or should the default be lower?
3. **A handle from another mirror can export the wrong sign, without warning.** Two mirrors filmed different signs in frames 15 to 41. The second took the first's handle, and exported its own sign for it. Should it be refused?
4. **Favorites can use up the slider's range.** With 37 signs of 27 frames saved, `set_hold(1.5s)` is refused until one is forgotten. The message, "live recording needs pool_frames to be at least 1810", doesn't mention favorites, and names a setting that a running mirror can't change. Should an app be able to reserve room for its longest hold?
5. **A very quick sign is dropped.** A hand that goes from rest to the chin in 5 frames is `too_short`, and can't be replayed.
6. **An outage joins two signs.** One sign, 5 still frames, a minute of failed frames and another sign are a single attempt, with no gap.
7. **A camera that fills half its buffer makes a false attempt.** Two such frames, ten apart, replaced the latest attempt.
8. **A stored sign that was altered is accepted,** if its checksum was worked out again.

I didn't try a pool that's too large for memory, which README.md says isn't refused.
