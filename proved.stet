// This file is only here for its proofs, and the package's users can't import it.

import ./mirror { Event, Mirror }

pub data Unplugged {}

// The claims on `record` are proved for the cameras that this package gives it. This one can write
// any picture, and fails partway if the picture is too short.
pub fn record_any(edit practice: Mirror, picture: [u8]) -> Event fails Unplugged {
  // On `record` itself, this would turn away any caller whose camera allocates.
  claim never allocates

  practice.record((edit pixels) => {
    for i in 0..pixels.size { pixels[i] = picture.get(i) else fail Unplugged {} }
  })
}
