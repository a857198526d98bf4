// One frame's buffer. A slot is unique, so it can't be copied, and other modules can only reach its
// pixels by `fill` and `lend`. The mirror's claims that no frame is copied name those two, so don't
// add a third way.

must only panic explicitly

pub unique type Slot { pub readonly number: Int, pixels: List<u8> }

pub fn Slot.new(size: Size) -> Slot { Slot { number: 0, pixels: List.filled(size, u8(0)) } }

// Has the camera, or an import, write a frame in place.
pub fn Slot.fill<E>(edit self, number: Int, capture: fn(edit [u8]) fails E) fails E {
  capture(edit @pixels[..])
  @number = number
}

pub fn Slot.lend(self) -> [u8] { @pixels[..] }

// The same for claims, which are never compiled.
pub spec fn Slot.picture(self) -> [u8] { @pixels }
