// The stored form of a sign. Numbers are unsigned, with the low byte first.
//
//   the header    SIGN and a byte of 1, then eight bytes each for the width, height, frames per
//                 second, frames and lead-in, and one for the size of the name
//   the name      no bytes if it's unnamed
//   the pixels    every frame's, in order
//   the checksum  four bytes of CRC-32, of all before it

must only panic explicitly

import crc
import ./names { max_name_size }

const mark: [u8; 5] = ['S', 'I', 'G', 'N', 1]
const header_size = 46

internal data Header {
  width: u64,
  height: u64,
  frames_per_second: u64,
  frames: u64,
  lead_in: u64,
  name_size: u8,
} where lead_in < frames and name_size <= max_name_size

internal fn Header.bytes(self) -> [u8; header_size] {
  var bytes = [u8(0); header_size]
  bytes[..5].copy_from(mark)
  bytes.store_le64(5, @width)
  bytes.store_le64(13, @height)
  bytes.store_le64(21, @frames_per_second)
  bytes.store_le64(29, @frames)
  bytes.store_le64(37, @lead_in)
  bytes[45] = @name_size
  bytes
}

// Returns none if it's damaged.
fn Header.parse(bytes: [u8; header_size]) -> Header? {
  (frames, lead_in, name_size) = (bytes.load_le64(29), bytes.load_le64(37), bytes[45])
  if not bytes.starts_with(mark) or lead_in >= frames or name_size > max_name_size { return none }
  Header {
    width: bytes.load_le64(5),
    height: bytes.load_le64(13),
    frames_per_second: bytes.load_le64(21),
    frames,
    lead_in,
    name_size,
  }
}

// Hands one sign to the app in pieces, and works out its checksum on the way.
internal type Writer { checksum: u32 = 0 }

internal fn Writer.new() -> Writer { Writer {} }

internal fn Writer.put<E>(edit self, piece: [u8], write: fn([u8]) fails E) fails E {
  write(piece)
  @checksum = crc.crc32(@checksum, piece)
}

internal fn Writer.put_checksum<E>(edit self, write: fn([u8]) fails E) fails E {
  @put(@checksum.le_bytes(), write)
}

// Takes one sign from the app in the same way. Its calls return none or false if the sign is
// damaged, as it is if `read` runs out of bytes.
internal type Reader { checksum: u32 = 0 }

internal fn Reader.new() -> Reader { Reader {} }

internal fn Reader.fill<E>(edit self, edit piece: [u8], read: fn(edit [u8]) -> Bool fails E) -> Bool
    fails E {
  if not read(edit piece) { return false }
  @checksum = crc.crc32(@checksum, piece)
  true
}

internal fn Reader.header<E>(edit self, read: fn(edit [u8]) -> Bool fails E) -> Header? fails E {
  var bytes = [u8(0); header_size]
  if @fill(edit bytes, read) { Header.parse(bytes) } else { none }
}

// The name is empty if the sign has none.
internal fn Reader.name<E>(edit self, header: Header, read: fn(edit [u8]) -> Bool fails E) -> Text?
    fails E {
  var bytes = List.filled(Int(header.name_size), u8(0))
  if bytes.is_empty() or @fill(edit bytes, read) { bytes.into_text() } else { none }
}

internal fn Reader.ends_with_checksum<E>(edit self, read: fn(edit [u8]) -> Bool fails E) -> Bool
    fails E {
  expected = @checksum
  var bytes = [u8(0); 4]
  @fill(edit bytes, read) and bytes.load_le32(0) == expected
}
