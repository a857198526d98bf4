// Once a mirror is made, recording needs no more memory. A system may only hand over memory when
// it's first written to, so this goes by what's resident, and not by what's allocated.

import mirror { Mirror, Settings }
import random
import runtime
import tasks

fn main() {
  var sizes: List<Settings> = [
    Settings { width: 640, height: 480 },
    Settings { width: 1920, height: 1080, pool_frames: 790 },
  ]

  // An allocator treats blocks differently by their size, so these go from 16 bytes to over 16 MB.
  var rng = random.new(1)
  for power in 4..=24 {
    sizes.push(with_frames_of((1 << power) + rng.below(1 << power)))
  }

  // Each mirror is kept to the end, so that none is made of memory that another has written to.
  var mirrors = List<Mirror>(), failures = 0
  for settings in sizes {
    var practice = Mirror.new(settings)
    made = resident_bytes()
    film(edit practice, settings.pool_frames)
    growth = resident_bytes() - made
    mirrors.push(practice)

    pool_size = settings.width * settings.height * settings.pool_frames
    Console.print("{settings.width} x {settings.height}: {growth} more, for a pool of {pool_size}")
    if growth >= pool_size / 100 { failures += 1 }
  }

  if failures > 0 { panic("recording took more memory") }
}

// A pool of 16 MB, besides the 5 frames that live recording needs with these times.
fn with_frames_of(pixels: Int) -> Settings {
  Settings {
    width: pixels,
    height: 1,
    frames_per_second: 1,
    pool_frames: 5 + 16_000_000 / pixels,
    lead_in: 0s,
    longest_attempt: 1s,
  }
}

// The light goes on at frame 1, so that a movement begins and ends.
fn film(edit practice: Mirror, frames: Int) {
  for number in 0..frames {
    _ = practice.record((edit pixels) => pixels.fill(if number == 0 { 20 } else { 200 }))
  }
}

fn resident_bytes() -> Int {
  // The runtime's figure can be about 10ms old.
  _ = tasks.sleep(30ms)
  runtime.read(:resident) else panic("this system says how much memory is resident")
}
