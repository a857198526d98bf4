// Helpers for the tests that store signs and bring them back.

import codec
import crc
import mirror { Attempt, Event, Mirror, Settings }

// Live recording needs 3 * (1 + 3) + 2 + 1 = 15 of these frames, which leaves 6 for favorites.
pub const tiny = Settings {
  width: 2,
  height: 1,
  frames_per_second: 1,
  pool_frames: 21,
  hold: 2s,
  lead_in: 1s,
  longest_attempt: 3s,
  noise: 10,
  min_movement: 1,
}

// Its last frame finishes an attempt that has frames 1 to 3.
pub const tiny_film: List<List<u8>> = [[10, 10], [10, 10], [50, 10], [50, 90], [50, 90], [50, 90]]

// That attempt's stored form, with the name MUM and with none.
pub fn mum() -> List<u8> { tiny_header() + hex("03 4d554d 0a0a320a325a a425f724") }
pub fn unnamed() -> List<u8> { tiny_header() + hex("00 0a0a320a325a 3f345e9c") }

fn tiny_header() -> List<u8> {
  hex("5349474e01 0200000000000000 0100000000000000")
    + hex("0100000000000000 0300000000000000 0100000000000000")
}

fn hex(digits: Str) -> List<u8> {
  codec.from_hex(digits.replace(" ", "")) else panic("these are pairs of hex digits")
}

pub fn record_all(edit practice: Mirror, pictures: [List<u8>]) -> List<Event> {
  pictures.map(picture => practice.record((edit pixels) => pixels.copy_from(picture)))
}

pub fn exported(practice: Mirror, attempt: Attempt) -> List<u8> {
  var bytes = List<u8>()
  practice.export_sign(attempt, piece => bytes.extend(piece))
  bytes
}

// Bytes to import from, which count how many have been read.
pub data Tape { bytes: List<u8>, used: Size = 0 }

pub fn Tape.read(edit self, edit buffer: [u8]) -> Bool {
  piece = @bytes.slice(@used, @used + buffer.size) else return false
  buffer.copy_from(piece)
  @used += buffer.size
  true
}

pub fn bring_in(edit practice: Mirror, bytes: [u8], name: Str? = none) -> Attempt {
  var tape = Tape { bytes }
  practice.import_sign((edit buffer) => tape.read(edit buffer), name)
}

// Replaces some of a sign's bytes, and makes its checksum match.
pub fn altered(sign: [u8], at: Size, replacement: [u8]) -> List<u8> {
  var bytes = copy sign[..sign.size - 4]
  bytes[at..at + replacement.size].copy_from(replacement)
  bytes.put_le32(crc.crc32(0, bytes))
  bytes
}

// An attempt's pictures, for those that are still in the pool.
pub fn pictures(practice: Mirror, attempt: Attempt) -> List<List<u8>> {
  List
    .filled_by(attempt.size(), i => i)
    .filter_map(i => { copy try practice.pixels(try attempt.frame(i)) })
}
