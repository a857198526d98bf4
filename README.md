# Delayed Practice Mirror

It's hard to watch your own hands while you're learning to sign. This Stet package lets an app show a learner each sign just after they've made it. Your app gives it small camera frames, and it finds each attempt from the movement in them. It then replays that attempt, slowed if you like, while the camera keeps recording.

A good attempt can be saved as a favorite, and played beside later ones. Favorites can be named, exported and imported, so a sign can be kept from one lesson to the next. The package doesn't draw anything, and it doesn't judge the signing.

## A first program
Make a program with `stet new practice tool empty`. In its folder, add this package with `stet add PATH/TO/THIS/FOLDER signing/mirror`, and put this in src/main.stet. It uses the package's simulated camera, so you don't need a real one.

```stet
import signing/mirror { Mirror, Settings }
import signing/mirror/camera { Camera, Point, at_rest }

fn main() {
  // The simulated learner touches their chin, lowers their hand, and waits.
  var camera = Camera.new(160, 120)
  camera.pause(30)
  camera.move_hand(Point { x: 55, y: 48 }, frames: 12)
  camera.move_hand(at_rest, frames: 12)
  camera.pause(120)

  var practice = Mirror.new(Settings { width: 160, height: 120 })
  var views = 0
  while camera.frames_left() > 0 {
    // The camera writes straight into the mirror's own buffer.
    match practice.record((edit pixels) => camera.capture(edit pixels)) {
      :waiting | :signing => {}
      :too_short => Console.print("That was too short to be a sign.")
      :too_long(_) => Console.print("That was too long to replay whole.")
      :finished(attempt) => {
        Console.print("Found an attempt of {attempt.size()} frames.")
        practice.replay(attempt, speed: 50, beside: practice.favorites.first())
        practice.save(attempt) catch refusal { Console.print("Not saved: {refusal}.") }
      }
    }

    // An app would draw every view. This one prints a line for every 25th.
    if practice.next_view() is some(view) and practice.pixels(view.attempt) is some(pixels) {
      if views % 25 == 0 {
        Console.print("Draw frame {view.attempt.number}, which has {pixels.size} pixels.")
      }

      views += 1
    }
  }

  Console.print("The replay had {views} views. Favorites saved: {practice.favorites.size}.")
}
```

Run it with `stet run src/main.stet`, and it prints this.

```
Found an attempt of 39 frames.
Draw frame 15, which has 19200 pixels.
Draw frame 27, which has 19200 pixels.
Draw frame 40, which has 19200 pixels.
Draw frame 52, which has 19200 pixels.
The replay had 78 views. Favorites saved: 1.
```

The hand moved for 24 frames, and the attempt also has the 15 before them, which are its *lead-in*. It ended once the hand had been still for 800ms, which is the *hold*. At half speed, each of its frames is shown twice.

demo/main.stet is a longer session, which draws the live picture, the replay and a favorite side by side as text. In this package's folder, run it with `stet build demo/main.stet -o tmp/demo && tmp/demo`.

## What every app needs
For each camera frame, call `record` and then `next_view`, as that program does.

- A frame has one byte of brightness for each pixel. To show it as a mirror would, flip it as you draw.
- Frames live in a fixed *pool*, and your app refers to frames and attempts by *handles*. A handle is good only with the mirror that it came from. Nothing checks that, and another mirror may show, save or export some other sign for it.
- The latest attempt, the one that's being replayed and the favorites are *kept*, and only those can be replayed, saved or exported. So the next attempt replaces a sign that hasn't been saved.
- A new attempt doesn't interrupt a replay. Your app chooses when to replay it.
- Favorites can't have the part of the pool that live recording needs, so be ready for `save` to be refused.

### Calls
| Call | What it does |
|-|-|
| `record(capture)` | Lends `capture` a buffer to fill, and says whether that frame finished an attempt. |
| `has_moved_too_long()` | Says whether the movement under way has already outlasted `longest_attempt`. |
| `set_hold(hold)` | Changes the hold from the next frame. The other settings are fixed. |
| `replay(attempt, speed, beside)` | Starts a replay at 1 to 100 percent of full speed. `set_speed` and `stop_replay` control it. |
| `next_view()` | Returns the frames to draw, or none once the replay is over. Call it once for each camera frame, or not at all to pause. |
| `save(attempt)`, `forget(favorite)` | Adds to `favorites`, or removes from it. `room_to_save()` says how many more frames fit. |
| `set_name(favorite, name)` | Names or renames a favorite, with 1 to 100 bytes of UTF-8 that no other has. `name_of(favorite)` and `favorite_named(name)` look it up. |
| `export_sign(attempt, write)` | Hands `write` a kept attempt's bytes, in pieces. |
| `import_sign(read, name)` | Has `read` fill buffers with those bytes, and returns a new last favorite. `name` is optional, and is used in place of the stored one. |
| `pixels(frame)` | Lends a frame's pixels. Handles come from a view, from `live()` or from `attempt.frame(i)`. |

### Settings
Only `width` and `height` have to be given.

| Setting | Default | What it means |
|-|-|-|
| `width`, `height` | | The size of a frame, in pixels |
| `frames_per_second` | 30 | The camera's rate. The mirror tells the time by counting frames. |
| `hold` | 800ms | A pause this long ends an attempt. |
| `lead_in` | 500ms | How much is replayed from before the first movement |
| `longest_attempt` | 8s | There's always room for an attempt this long. A longer one isn't split. It's reported as `too_long`, and may lose its beginning. |
| `shortest_attempt` | 200ms | A shorter movement, from its first moving frame to its last, isn't an attempt. `record` answers `too_short` once it has paused for the `hold`, and what's kept stays as it was. It's from 0, where every movement is an attempt, to `longest_attempt`. |
| `pool_frames` | 1800 | Live recording needs 3 × (`lead_in` + `longest_attempt`) + `hold` + 1 frames, which is 790 by default. The rest is for favorites. |
| `noise`, `min_movement` | 16, 8 | A frame moves if `min_movement` of its pixels change by more than `noise`. |
| `sway` | `width` / 160, rounded down, and at most 8 | How far the learner may drift during a pause, from 0 to 8 pixels |

### Memory
- The pool has to fit in memory. `Mirror.new` takes all of it, by writing to every byte, so recording needs no more. A pool that doesn't fit isn't refused: `Mirror.new` runs out of memory, and the system may end your app.
- The pool isn't locked in memory. A system that swaps or compresses memory can take some of it back, or let a pool be made that doesn't fit, and recording may then stall or run out. Saving, naming and importing still take a little, for the list of favorites and their names.

## Using a real camera
### What your `capture` has to do
- It has to fill its whole buffer, which nothing checks. What it leaves is an older picture, which is recorded as new and can count as movement.
- If your camera drops a frame, have `capture` fail, and don't blank it. Black frames count as movement, so two of them can replace an unsaved sign.
- A frame that fails isn't recorded. Failed frames don't count as time, however many there are, so signing before and after an outage can be one attempt, which replays with no gap.

### Choosing `noise`, `min_movement` and `sway`
These have only been tried with simulated pictures, so watch `practice.movement` as you choose them. It's the count of changed pixels in the newest frame, and the frame moves if that reaches `min_movement`.

Each frame is compared with two others, and the larger count is used.
- Against the frame before, a pixel counts if it differs by more than `noise`.
- To notice a slow hand, it's also compared with the last frame that moved, or between attempts with the one from a `hold` ago. There a pixel only counts if it's more than `noise` brighter or darker than all that were within `sway` columns and rows of it.

### When a movement never ends
A blinking light or heavy grain can keep a movement going for ever. `record` then answers `signing` to every frame, and finds no attempt. Between any two frames, your app can ask whether that's happening, and warn the learner.

```stet
import signing/mirror { Mirror }

// What to show under the live picture.
fn warning(practice: Mirror) -> Str? {
  if not practice.has_moved_too_long() { return none }
  "This has gone on too long for a sign. Is something else in the picture moving?"
}
```

If the warning stays while the learner is still, look for something else that's moving, or raise `noise`.

The answer is yes if the movement has more frames than `longest_attempt`, from its first moving frame to its latest, both included. The pause since then doesn't count, and with no movement under way it's no. Asking changes nothing, so the movement goes on until it pauses for the `hold`, and is then `too_long`.

### When a sign is split or missed
- Pixels can't always tell a sway from a slow hand. A hand that goes no further than `sway` in a whole `hold` counts as paused, and so does one that changes fewer than `min_movement` pixels beyond that. Lower `min_movement` for smaller frames, but the lower it is, the less grain it takes to count as movement.
- Frames that change too few pixels count toward the pause, even at the slow end or start of a movement. So a pause that's shorter than the `hold` can still split a very slow sign. A longer hold helps.
- A movement that's shorter than `shortest_attempt` is dropped even if it was a very quick sign.

### When something else is taken for a sign
Any of these can become the latest attempt, and so replace an unsaved sign.
- `sway` is measured from the earlier frame, and not from the middle of the sway. So it has to cover all of the drift in one `hold`, and swaying a pixel each way can take a `sway` of 2 if the figure's edges are sharp.
- `sway` doesn't apply from one frame to the next, so a quick sway of a sharp edge is still movement.
- A change of light is movement too. A longer hold makes fading light likelier to count as an attempt, since a slow change is measured over a whole hold.
- Two twitches with less than a `hold` between them are one movement, which may be long enough to be an attempt.

## Changing the hold
The hold can go on a slider. Change it between any two camera frames, as often as you like.

```stet
import signing/mirror { Mirror }

// Returns false if the slider should go back to where it was.
fn slider_moved(edit practice: Mirror, hold: Duration) -> Bool {
  practice.set_hold(hold) catch refusal {
    Console.print("{refusal}")
    return false
  }

  true
}
```

It's rounded up to whole frames, and applies from the next one, even to a pause that has begun. A still frame ends a movement if it brings the pause to the new hold or beyond, and a moving frame carries the movement on. The change itself ends nothing, and a movement that has ended stays ended. The live picture, the latest attempt, the replay, the favorites and the frame numbers all carry on.

| Refusal | |
|-|-|
| `out_of_range("hold")` | The hold is 0 or less. |
| `pool_too_small(needed)` | Even with no favorites, live recording with that hold would need a pool of this many frames. Choose a shorter hold. |
| `favorites_in_the_way(frames)` | The hold would fit with no favorites, and is short by this many frames. Forget at least that many frames of them, or choose a shorter hold. |

These are cases of `BadSettings`, and the first two are just as when a mirror is made with that hold. A refused change changes nothing.

### Limits of a new hold
- Each frame of the hold takes one from the favorites' room, so it can't grow past what they leave. With the defaults and no favorites, the longest is 1034 frames, or about 34s. To be sure of a slider's whole range, keep `room_to_save()` at the frames that it could still add.
- A shorter hold gives its room back at once. But if a pause has already reached it, that pause and one more frame keep their room until the next frame is recorded.
- Between attempts, a longer hold doesn't look further back than the old one was about to, so that an old picture isn't taken for a sign. After going from 1s to 3s, it's 2s before a very slow hand is measured over all three.

## Keeping a sign
Favorites are kept in memory, and go when the mirror does unless you export them. Your app stores the bytes, so the package needs no access to files.

```stet
import io
import signing/mirror { Attempt, Mirror }

// At the lesson.
fn store(edit lesson: Mirror, attempt: Attempt) {
  lesson.save(attempt)
  lesson.set_name(attempt, "MOTHER")
  io.save_with("mother.sign", fill: write => lesson.export_sign(attempt, write))
}

// At home. The favorite that this returns is named MOTHER, and can go beside a replay.
fn bring_back(edit home: Mirror) -> Attempt {
  file = io.open("mother.sign")
  var at = 0

  // Fill the whole buffer and return true, or return false if the bytes run out.
  home.import_sign((edit buffer) => {
    count = file.read_at(at, edit buffer)
    at += count
    count == buffer.size
  })
}
```

Each frame is lent straight from the pool, and read straight into it. An import reads nothing past the sign's end, so several signs can share a file. It can come between any two camera frames, even in mid-sign or mid-replay. Imported frames have negative numbers, so that the camera's aren't disturbed.

A failure of your `read` or `write` is passed on. Otherwise an import gives the first of these refusals that applies.

| Refusal | |
|-|-|
| `damaged` | The parts before the pixels end early or have a wrong mark or a bad name, or the lead-in isn't fewer than the frames. |
| `mismatched` | The width, height or rate isn't this mirror's. Nothing is converted. |
| `too_long` | It has more frames than `lead_in` and `longest_attempt` together. |
| `bad_name`, `name_taken` | The name to be used is bad, or another favorite has it. |
| `no_room(frames)` | It would leave live recording short by this many frames. |
| `damaged` | The rest ends early, or the checksum is wrong. |

### Limits of export and import
- The checksum catches accidents, but not tampering, since anyone can change a sign and work out a new one. The pictures aren't encrypted or compressed.
- The mirror can't record during an import or an export, so if your storage is slow, go by way of memory.
- An import that gets as far as the pixels may push old frames out of the pool, even if it's then refused. No attempt could have needed them. What it had read isn't wiped, but no handle finds it, and the camera writes over it.

### The stored form
The stored form has these parts. Numbers are unsigned, with the low byte first.

| Bytes | |
|-|-|
| 5 | The letters `SIGN`, and a byte of 1 |
| 8 each | The width, height, frames per second, frames and lead-in frames |
| 1, and up to 100 | The name's length, which is 0 if it's unnamed, and the name |
| width × height × frames | Every frame's pixels, in order |
| 4 | The CRC-32, as in zip, of all before it |

## The simulated camera
`Camera.new(width, height)` films a figure with a little grain. `move_hand` and `pause` add to its script, `capture` writes the next frame, and `frames_left` says how much of the script remains. A `Point` is in percent of the picture, from its top left corner. Moving the hand in 0 frames does nothing.

## What's proved
Stet's prover checks each of these rules for every input, and not just for examples. In short, a pause of fewer still frames than the hold never splits an attempt, frames that are being replayed or are saved are never overwritten, a replay keeps their order, and a save never takes live recording's room. Whether the default settings suit a real camera is neither proved nor tested.

### Finding attempts
- The counts of changed pixels, which decide whether a frame moves, are exact. Times are rounded up to whole frames.
- A movement ends exactly when a still frame brings a pause to the hold that was last chosen, or beyond. `record` answers `signing` from the first moving frame until then, and `waiting` between movements. Only an attempt's end changes `latest`.
- A movement is `too_short` exactly when it has fewer frames than `shortest_attempt`. The latest attempt, the replay and the favorites then stay as they were. Any other movement is an attempt.
- Drifting within `sway` doesn't add up to a movement during a pause, in any direction and with grain up to `noise`, so long as nothing new comes into view. From one frame to the next, it can still count as one. A `sway` of 0 makes no allowance for drift.
- A slow hand is noticed once it has changed `min_movement` pixels by more than `noise` and `sway` allow. That's measured from the last frame that moved, or between attempts from one `hold` ago, which is less far back just after the hold is lengthened. A hand that changes fewer can count as paused, even if it has gone further than `sway`.
- An attempt that's no longer than `longest_attempt` has all of its movement and its lead-in, however full the pool is. A longer one is `too_long`, and has its last `lead_in` + `longest_attempt` frames. Neither reaches back into the attempt before, or past the camera's first frame.
- `has_moved_too_long()` is true exactly while the movement under way has more frames than `longest_attempt`, up to its latest moving one. It then stays true until that movement ends as `too_long`, and it was true before any that ends so. Only a recorded frame changes it.
- A frame is recorded unless the camera fails, and a failed one doesn't count toward a pause.

### A change of hold
- It's refused exactly when the hold is 0 or less, or the pool has no room for it beside the favorites. A refused change does nothing, and nor does a hold that comes to the same number of frames.
- It's `pool_too_small`, with what live recording alone needs, exactly when it wouldn't fit even with no favorites. Any other that has no room is `favorites_in_the_way`. The favorites then have that many frames, forgetting that many or more gets the hold accepted, and forgetting fewer doesn't.
- It leaves every frame, the live picture, the latest attempt, the replay and its place, the favorites, their names, the other settings and the pause so far as they were.
- It never brings back an old picture to compare with. Between attempts, a longer hold looks no further back than the old one was about to, and never to before the last movement's end.

### Replays and favorites
- A handle finds the picture that the camera wrote or that was imported for it, or nothing. `live()` always finds the newest picture, and `attempt.frame(i)` always finds that picture of a kept attempt. Only `forget` loses a favorite, and a replay keeps its frames, even once it's over, until it's stopped or replaced.
- Each side of a replay begins with its first frame, never skips one or goes back, and doesn't end before its last, whatever is recorded, saved, named, imported or forgotten meanwhile, and however the hold is changed.
- A replay ends, however its speed is changed. At a steady speed its frames are evenly paced, and it takes 100 / `speed` times as many views as at full speed, rounded up.
- Side by side, one view has both first movements. The sides stay in step, except while one waits on its first frame or rests on its last.
- Saving a kept attempt is refused exactly when it would leave live recording less than its room, and `no_room` then says exactly by how much. `room_to_save()` is exact too. A refused `save`, `replay` or `forget` changes nothing.
- Only favorites have names, and no two have the same one. A name finds its favorite until that's renamed or forgotten. Naming is refused exactly for a non-favorite, a bad name or a taken one, in that order, and then changes nothing.

### Export and import
- An export is refused exactly when the attempt isn't kept. One that succeeds has produced the stored form above, with that attempt's pictures, lead-in and name.
- An import that succeeds has read exactly the stored form of the favorite that it adds, apart from a name that you give instead. So if the bytes are unchanged, a sign can only come back as it was exported. That a good sign is accepted is only tested.
- An import that's refused or fails leaves no favorite, name or frame that can be found.
- Whatever an import's outcome, the live picture, the latest attempt, the replay, the other favorites, the camera's frame numbers and the pause so far are as they were, and live recording has its room. The only frames that leave the pool aren't kept, and are older than a `lead_in`, a `longest_attempt` and a `hold` together.

### Settings and memory
- Settings are refused exactly when one is out of range, or the pool is too small for live recording or too large to address.
- No call that changes the mirror copies a frame that's in the pool. Only `record` and `import_sign` so much as touch a pixel. `record` lends one buffer to the camera, and otherwise reads pixels only to count the changes. `import_sign` only sees the buffers that it lends to your reader, and doesn't allocate while it reads the frames.
- `record`, `replay`, `next_view`, `pixels`, `forget` and `export_sign` don't allocate, apart from what your camera or writer does.

### Where the proofs stop
- All of this takes it that each handle is used with the mirror that it came from.
- The claims on `record` are proved for the cameras in this package, one of which writes any picture and can fail partway (proved/stand_ins.stet). So are those on export and import, for a writer that can fail at any piece and a reader that gives any bytes, and can run out or fail. What your own code copies is up to you.
- The claims on the stored form stop one step short of your writer and reader, at `Writer.put` and `Reader.fill` in stored.stet. It's only tested that your writer gets each piece whole, once and with nothing else, and that an import takes just what your reader gave and stops when that runs out.
- The claims against copying take it that `fill` and `lend`, in slot.stet, are the only ways to the pixels. While a buffer is lent to your camera, reader or writer, they rule out a copy into new memory, but not one into memory that was set aside earlier. They leave out `live`, `is_kept`, `replaying`, `room_to_save`, `name_of` and `favorite_named`, which can't store or return pixels.
- The counts of frames, recorded, imported and replayed, are checked for overflow at run time.

## What's only tested
Tests check these on chosen and generated examples, but nothing proves them.
- Which signs an import refuses, and which reason a refusal gives where that isn't said above
- What each refusal's text says
- That a reader's or writer's failure is passed on
- The order of the favorites after one is forgotten
- That a gently swaying figure is paused from one frame to the next
- That a new hold never makes a sign of a picture that stays as it is
- That a hold's `pool_too_small` has the same number as a new mirror's
- That a hold which is changed back before the next frame or import has no effect
- That the default settings keep a slow sign whole: at 160 × 120, with a hand that goes about 12 pixels in up to 3s, and a pause of up to 18 frames
- That a new mirror has really been given its pool's memory, which test/memory.stet measures
- The simulated camera

tests/model.tests compares the mirror with a model that never forgets a frame, test/hour.stet checks each replayed frame through an hour of practice, test/longest_sign.stet takes the longest sign through a file, and test/longest_hold.stet takes it through the longest hold.

To check all of this yourself, run `stet prove --thorough`, and then `stet test --thorough --scripts`. AGENTS.md says where the code and the tests are.

## Speed
At 160 × 120, recording and replaying a frame takes about 5 µs, including the camera's write, and the default pool takes 35 MB. A frame that ends an attempt takes about 10 µs. At 320 × 240 those are 22 µs and 27 µs. bench/main.stet measures them.

Allowing for a sway takes longer the more of the picture has changed. If all of it has, a frame takes about 20 µs at 160 × 120, and 6 ms at 1920 × 1080 with a `sway` of 8.

At 160 × 120, the longest sign is 4.9 MB, and takes a few milliseconds to export to memory or import from it.
