# Reviews

## 2027-01-07, after "Let me change the hold without starting again"
**No bug found.**

### What I tried
- 100,000 random sessions of 400 steps on small, nearly full pools, against a model written for this review. They mixed changes of hold with recording, camera failures, saving, forgetting, replays, and imports of good, cut and corrupted signs. Every answer, attempt, replayed picture and favorite matched. The pictures changed in jumps, so this didn't cover slow hands.
- The simulated learner at four sizes, taking from 3 to 960 frames over a movement. Also a slider that moves at every frame of a slow sign, fading light under four holds, and holds of 1µs, the longest that fits, one frame more, and the largest and smallest times.
- A separate app with README.md's calls for keeping a sign. It imported a file twice, took names of 0, 100 and 101 bytes and odd ones through a file, fed one mirror from another, and imported straight from an export. It builds, runs and proves, and the file's header and checksum agree with another language's reading of them.
- The bench, before and after the ticket. It's no slower.

### For the owner to decide
README.md or NOTES.md names each of these, so none is counted as a bug, but each could hurt a user. I saw them at 160 × 120 with the defaults, and the worst comes first.

1. **A change of light can replace the learner's sign, and a longer hold makes that likelier.** After a sign, with the learner still, the picture dims by 60 shades over 8s. With a hold of 800ms or 1.5s, nothing happens. After `set_hold(3s)`, the dimming is a finished attempt of 196 frames, so an unsaved sign is gone. With a hold of 10s, the same dimming over 30s replaces it too. A lamp that's on for half a second does it at the default hold. Should a change of the whole picture count as signing?
2. **A slow hand can be missed, though it goes further than the sway.** From rest to (40, 84) in 4s is 9 pixels, or nearly 2 in each hold, with a `sway` of 1. Every frame is `waiting`, because too few pixels change. README.md allows that, but rule 1 of NOTES.md reads as if it couldn't happen. Should that rule mention `min_movement`, or should the default be lower?
3. **A handle from another mirror can export the wrong sign, without warning.** Two mirrors filmed different signs in frames 15 to 41. The second took the first's handle, and exported its own sign for it. Should it be refused?
4. **Favorites can use up the slider's range.** With 37 signs of 27 frames saved, `set_hold(1.5s)` is refused until one is forgotten. The message, "live recording needs pool_frames to be at least 1810", doesn't mention favorites, and names a setting that a running mirror can't change. Should an app be able to reserve room for its longest hold?
5. **A very quick sign is dropped.** A hand that goes from rest to the chin in 5 frames is `too_short`, and can't be replayed.
6. **An outage joins two signs.** One sign, 5 still frames, a minute of failed frames and another sign are a single attempt, with no gap.
7. **A camera that fills half its buffer makes a false attempt.** Two such frames, ten apart, replaced the latest attempt.
8. **A stored sign that was altered is accepted,** if its checksum was worked out again.

I didn't try a pool that's too large for memory, which README.md says isn't refused.

## 2027-01-07, a second look at the same code
**One small bug found,** in what README.md promises about memory.

### The bug
**`Mirror.new` can succeed with a pool that doesn't fit in memory.**
- **Input:** `Mirror.new(Settings { width: 1920, height: 1080, pool_frames: 18000 })`, which is 37 GB, on Linux with 24 GB of memory and no swap.
- **Right answer:** README.md says of such a pool that "`Mirror.new` runs out of memory". So an app that gets past that call can take it that its pool fits.
- **What it did:** It returned in under 0.1s, with the program using about 100 MB. Recording and saving then worked, while memory grew by 2 MB a frame, to 3.7 GB after 1,800 frames. I stopped there. At that rate, memory would run out six or seven minutes into a lesson, and any favorites that weren't exported would be lost.

The default pool grows in the same way at that size. At 640 × 480 and smaller, `Mirror.new` takes its memory at once, as README.md says.

### What I tried
- 10,000 random sessions of 400 steps with pictures that drift slowly, against a model in another language. They had widths from 1 to 129, sways from 0 to 8, six frame rates and times at the edge of rounding, with changes of hold, imports, camera failures and replays. Every answer, `movement` count, picture and exported byte matched, in a plain build, one without AVX-512 and a development build. I left out the case in the last line of NOTES.md.
- The simulated learner with longer and longer pauses until the sign split, at four sizes, four speeds and two rates. Also a camera's grain, a blinking light, black frames and repeated frames.
- README.md's way of keeping a sign, with the file replaced, overwritten or cut in mid-import, or reached through a link. Also an import that misses its deadline, and an export that's killed or refused. Each left a whole sign or was refused, and no stored sign was lost.
- An app that imports in mid-sign from a pipe, piped into itself twice, and then released. The compiler refuses one that holds pixels across a `record`, or changes the mirror from inside its camera.
- 2,000 named favorites, a pool of a million frames, and frames from 1 × 19,200 to 1920 × 1080. Nothing was too slow for the camera.

### For the owner to decide
These follow from the rule for movement that README.md gives, so none is counted as a bug. I saw them at 160 × 120 with the defaults, and the worst comes first.

1. **A pause of half the hold can split a slow sign,** though SPEC.md and rule 1 of NOTES.md say that a shorter pause never does. The last frames of a slow movement change too few pixels, so they count toward the pause. Should those two rules allow for that, or should the mirror?
   - The simulated learner pauses 20 frames, moves to (55, 58) in 12, eases to (55, 48) in 90, pauses 14, lowers the hand to rest in 12 and pauses 24. The hold is 24 frames, yet that's two attempts, frames 5 to 111 and 121 to 147, and the lowering of the hand replaces the sign. The tests have this sign with a pause of 10, which is one attempt.
   - Easing between those two points in 60 frames, pausing 12 and easing back in 60 is two attempts too. With 90 frames each way, it splits with no pause at all. With a `sway` of 0, each of the three is one attempt.
2. **One small thing that keeps moving hides every sign.** With a light of 5 × 5 pixels blinking once a second in a corner, three signs in a minute gave no attempt. Once it began, every answer was `signing`, and never `too_long`, which only comes when a movement ends. Should the app be told when a movement outlasts `longest_attempt`?
3. **A little more grain does the same.** With bell-shaped grain whose standard deviation is 3 shades, those three signs are found exactly. At 3.5 there are 19 attempts, and at 4 there are none. README.md says that `noise` and `min_movement` have only been tried with simulated pictures. Should the defaults leave more margin?
4. **Two black frames replace an unsaved sign,** whether they're 4 or 20 frames apart. One alone is `too_short`. Should README.md tell an app to fail a frame that its camera drops, and not to blank it?
