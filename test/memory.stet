// Once a mirror is made, recording needs no more memory. A system may only hand over memory when
// it's first written to, so this goes by what's resident, and not by what's allocated.

import mirror { Mirror, Settings }
import runtime
import tasks

fn main() {
  go_round(Settings { width: 640, height: 480 })
  go_round(Settings { width: 1920, height: 1080, pool_frames: 790 })
}

// Records as many frames as the pool has.
fn go_round(settings: Settings) {
  var practice = Mirror.new(settings)
  made = resident_bytes()
  for number in 0..settings.pool_frames {
    // A sign of 10 frames comes once in every 100.
    is_lit = number % 100 < 10 and number % 2 == 1
    _ = practice.record((edit pixels) => pixels.fill(if is_lit { 200 } else { 20 }))
  }

  growth = resident_bytes() - made
  pool_size = settings.width * settings.height * settings.pool_frames
  Console.print(
    "{settings.width} x {settings.height}: {growth} more bytes, for a pool of {pool_size}"
  )
  if growth >= pool_size / 100 { panic("recording took more memory") }
}

fn resident_bytes() -> Int {
  // The runtime's figure can be about 10ms old.
  _ = tasks.sleep(30ms)
  runtime.read(:resident) else panic("this system says how much memory is resident")
}
