// One frame's buffer. A slot is unique, so it can't be copied, and other modules can only reach its
// pixels by `fill` and `lend`. The mirror's claims that no frame is copied name those two, so don't
// add a third way.

must only panic explicitly

pub unique type Slot { pub readonly number: Int, pixels: List<u8> }

// Makes a black picture, and takes its memory now. A large list that starts as zeros is never
// written to, so the system wouldn't hand over its memory until the camera first used it.
pub fn Slot.new(size: Size) -> Slot {
  var pixels = List.filled(size, u8(1))
  pixels.fill(0)
  Slot { number: 0, pixels }
}

// Has the camera, or an import, write a frame in place.
pub fn Slot.fill<E>(edit self, number: Int, capture: fn(edit [u8]) fails E) fails E {
  capture(edit @pixels[..])
  @number = number
}

pub fn Slot.lend(self) -> [u8] { @pixels[..] }

// The same for claims, which are never compiled.
pub spec fn Slot.picture(self) -> [u8] { @pixels }
