// A simulated camera. It films a figure whose hand follows a script, and adds a sensor's grain.

pub module

must only panic explicitly

import random

pub type Side = Int where 1 <= it <= 65_535
pub type Percent = Int where 0 <= it <= 100

// A place in the picture, measured from its top left corner.
pub data Point { x: Percent, y: Percent }

// Where the hand is until it's told to move.
pub const at_rest: Point = Point { x: 35, y: 88 }

const elbow = Point { x: 22, y: 100 }

pub type Camera {
  width: Side,
  height: Side,
  rng: random.Rng,

  // Where the hand is now, and where it will be in each of the frames to come.
  hand: Spot,
  script: Deque<Spot> = Deque(),
}

// A place in the picture, in pixels.
type Spot { x: F64, y: F64 }

// The same seed gives the same grain.
pub fn Camera.new(width: Side, height: Side, seed: Int = 0) -> Camera {
  Camera { width, height, rng: random.new(seed), hand: at_rest.spot(width, height) }
}

// Adds a straight, steady movement to the end of the script. With 0 frames, it does nothing.
pub fn Camera.move_hand(edit self, to: Point, frames: Size) {
  start = @script.last() else @hand
  end = to.spot(@width, @height)
  for done in 0..frames {
    @script.push_back(start.toward(end, F64(done + 1) / F64(frames)))
  }
}

// Adds a pause to the end of the script.
pub fn Camera.pause(edit self, frames: Size) {
  spot = @script.last() else @hand
  for _ in 0..frames { @script.push_back(spot) }
}

// How many frames of the script are left. After the last, the hand stays where it is.
pub fn Camera.frames_left(self) -> Size { @script.size }

// Writes the next frame. Its grain changes a pixel by at most 7 from one frame to the next.
pub fn Camera.capture(edit self, edit pixels: [u8]) {
  if pixels.size != @width * @height { panic("the buffer isn't the size of the camera's frames") }
  if @script.pop_front() is some(spot) { @hand = spot }

  pixels.fill(24)
  @draw_disc(edit pixels, Point { x: 55, y: 100 }.spot(@width, @height), 0.5, 80)
  @draw_disc(edit pixels, Point { x: 55, y: 30 }.spot(@width, @height), 0.2, 136)
  joint = elbow.spot(@width, @height)
  for part in 0..16 {
    @draw_disc(edit pixels, joint.toward(@hand, F64(part) / 16.0), 0.05, 176)
  }

  @draw_disc(edit pixels, @hand, 0.1, 240)

  // The shades are multiples of 8, which leaves their low three bits for the grain.
  var bits = u64(0)
  for i in 0..pixels.size {
    bits = if i % 16 == 0 { @rng.next() } else { bits >> 3 }
    pixels[i] |= u8(bits & 7)
  }
}

// `size` is the radius, as a fraction of the picture's height.
fn Camera.draw_disc(self, edit pixels: [u8], center: Spot, size: F64, shade: u8) {
  require pixels.size == @width * @height

  radius = size * F64(@height)
  top = (center.y - radius).to_int_clamped(0, @height)
  bottom = (center.y + radius + 1.0).to_int_clamped(0, @height)
  for y in top..bottom {
    rise = F64(y) + 0.5 - center.y
    if rise.abs() >= radius { continue }
    reach = (radius * radius - rise * rise).sqrt()
    left = (center.x - reach).round().to_int_clamped(0, @width)
    right = (center.x + reach).round().to_int_clamped(left, @width)
    pixels[y * @width + left..y * @width + right].fill(shade)
  }
}

fn Point.spot(self, width: Side, height: Side) -> Spot {
  Spot { x: F64(@x * width) / 100.0, y: F64(@y * height) / 100.0 }
}

fn Spot.toward(self, other: Spot, fraction: F64) -> Spot {
  Spot { x: @x + (other.x - @x) * fraction, y: @y + (other.y - @y) * fraction }
}
