// Imports that are refused or fail.

import mirror { Frame, Mirror, Settings }
import ./helpers/filming { Unplugged }
import ./helpers/letters { pictures, record_all, tiny, tiny_film }
import ./helpers/signs { Tape, altered, bring_in, mum, unnamed }

// Has `disturb` act on a mirror in mid-sign, which then has to go on as if it hadn't.
fn leaves_no_trace(disturb: fn(edit Mirror)) {
  var practice = Mirror.new(tiny)
  _ = record_all(edit practice, tiny_film[..4])
  disturb(edit practice)
  expect practice.favorites.is_empty() and practice.room_to_save() == 6
  expect practice.favorite_named("MUM") is none and practice.live()?.number == 3
  for number in -9..0 { expect practice.pixels(Frame { number }) is none }

  events = record_all(edit practice, tiny_film[4..])
  attempt = practice.latest else panic("the last frame ends the attempt")
  expect events == [:signing, :finished(attempt)]
  expect attempt.frame(0)?.number == 1 and pictures(practice, attempt) == tiny_film[1..4]
}

fn with_byte(at: Size, byte: u8) -> List<u8> {
  var bytes = mum()
  bytes[at] = byte
  bytes
}

test "a sign that ends early is damaged" {
  leaves_no_trace((edit practice) => {
    for size in 0..=58 { expect bring_in(edit practice, mum()[..size]) fails :damaged }
  })
}

test "so is one with a changed pixel, a wrong mark, too much lead-in or a bad name" {
  bytes = each(
    with_byte(54, 91),
    with_byte(4, 2),
    altered(mum(), 4, [2]),
    altered(mum(), 0, "s"),
    altered(mum(), 37, [3]),
    altered(mum(), 44, [0x80]),
    altered(mum(), 29, [0; 16]),
    altered(mum(), 46, [0xff]),
    altered(unnamed()[..46] + concat(["x".repeat(101)]) + unnamed()[46..], 45, [101]),
  )

  leaves_no_trace((edit practice) => {
    expect bring_in(edit practice, bytes) fails :damaged
    expect bring_in(edit practice, bytes, "DAD") fails :damaged
  })
}

test "a sign with any one byte changed is refused" {
  leaves_no_trace((edit practice) => {
    for at, byte in mum() {
      for flipped in 1..=255 {
        expect bring_in(edit practice, with_byte(at, byte ^ u8(flipped))) fails _
      }
    }
  })
}

test "a reader's failure is passed on, whichever piece it fails in" {
  // The pieces are the header, the name, three frames and the checksum.
  failing_piece = each(1..=6)
  leaves_no_trace((edit practice) => {
    var tape = Tape { bytes: mum() }, pieces = 0
    expect practice.import_sign((edit buffer) => {
      pieces += 1
      is_filled = tape.read(edit buffer)
      if pieces == failing_piece { fail Unplugged {} }
      is_filled
    }) fails Unplugged {}

    expect pieces == failing_piece
  })
}

test "the first refusal that applies is the one that's given" {
  var practice = Mirror.new(Settings { ..tiny, pool_frames: 18 })
  first = bring_in(edit practice, mum())

  // Each of these has all the faults of the one before.
  cut = mum()[..58]
  long = altered(cut, 29, [5])
  wide = altered(long, 5, [3])
  misnamed = altered(wide, 48, [0xc3])
  expect bring_in(edit practice, misnamed, "") fails :damaged
  expect bring_in(edit practice, wide[..48], "") fails :damaged
  expect bring_in(edit practice, wide, "") fails :mismatched
  expect bring_in(edit practice, long, "") fails :too_long
  expect bring_in(edit practice, cut, each("", "x".repeat(101))) fails :bad_name
  expect bring_in(edit practice, cut) fails :name_taken
  expect bring_in(edit practice, unnamed(), "MUM") fails :name_taken
  expect bring_in(edit practice, cut, "DAD") fails :no_room(3)
  practice.forget(first)
  expect bring_in(edit practice, cut) fails :damaged
}
