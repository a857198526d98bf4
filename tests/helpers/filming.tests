// Helpers for filming with the simulated camera, or with one that fails.

import mirror { Event, Mirror, Settings }
import ../../camera { Camera, Point }

// The hold is 24 frames, the lead-in is 15 and the longest attempt is 240.
pub const usual = Settings { width: 160, height: 120 }

pub const chin = Point { x: 55, y: 48 }

// Films all that's left of a camera's script, and returns the event for each frame.
pub fn film_script(edit practice: Mirror, edit camera: Camera) -> List<Event> {
  List.filled_by(camera.frames_left(), _ => {
    practice.record((edit pixels) => camera.capture(edit pixels))
  })
}

// What a test's camera or reader fails with.
pub data Unplugged {}
