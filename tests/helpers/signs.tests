// Helpers for the tests that store signs and bring them back.

import codec
import crc
import mirror { Attempt, Mirror }

// The stored form of the attempt in letters.tests's `tiny_film`, with the name MUM and with none.
pub fn mum() -> List<u8> { tiny_header() + hex("03 4d554d 0a0a320a325a a425f724") }
pub fn unnamed() -> List<u8> { tiny_header() + hex("00 0a0a320a325a 3f345e9c") }

fn tiny_header() -> List<u8> {
  hex("5349474e01 0200000000000000 0100000000000000")
    + hex("0100000000000000 0300000000000000 0100000000000000")
}

fn hex(digits: Str) -> List<u8> {
  codec.from_hex(digits.replace(" ", "")) else panic("these are pairs of hex digits")
}

pub fn exported(practice: Mirror, attempt: Attempt) -> List<u8> {
  var bytes = List<u8>()
  practice.export_sign(attempt, piece => bytes.extend(piece))
  bytes
}

// Bytes to import from, which count how many have been read.
pub data Tape { bytes: List<u8>, used: Size = 0 }

pub fn Tape.read(edit self, edit buffer: [u8]) -> Bool {
  piece = @bytes.slice(@used, @used + buffer.size) else return false
  buffer.copy_from(piece)
  @used += buffer.size
  true
}

pub fn bring_in(edit practice: Mirror, bytes: [u8], name: Str? = none) -> Attempt {
  var tape = Tape { bytes }
  practice.import_sign((edit buffer) => tape.read(edit buffer), name)
}

// Replaces some of a sign's bytes, and makes its checksum match.
pub fn altered(sign: [u8], at: Size, replacement: [u8]) -> List<u8> {
  var bytes = copy sign[..sign.size - 4]
  bytes[at..at + replacement.size].copy_from(replacement)
  bytes.put_le32(crc.crc32(0, bytes))
  bytes
}

// An unnamed sign of four frames, of which three are lead-in.
pub fn four_frames() -> List<u8> {
  longer = unnamed()[..46] + [10, 10] + unnamed()[46..]
  altered(altered(longer, 29, [4]), 37, [3])
}
