// The stored form of a sign. Numbers are unsigned, with the low byte first.
//
//   the header    SIGN and a byte of 1, then eight bytes each for the width, height, frames per
//                 second, frames and lead-in, and one for the size of the name
//   the name      no bytes if it's unnamed
//   the pixels    every frame's, in order
//   the checksum  four bytes of CRC-32, of all before it

must only panic explicitly

import crc

const mark: [u8; 5] = ['S', 'I', 'G', 'N', 1]
const header_size = 46

internal data Header {
  width: u64,
  height: u64,
  frames_per_second: u64,
  frames: u64,
  lead_in: u64,
  name_size: u8,
}

internal fn Header.bytes(self) -> [u8; header_size] {
  var bytes = [u8(0); header_size]
  bytes[..5].copy_from(mark)
  bytes.store_le64(5, @width)
  bytes.store_le64(13, @height)
  bytes.store_le64(21, @frames_per_second)
  bytes.store_le64(29, @frames)
  bytes.store_le64(37, @lead_in)
  bytes[45] = @name_size
  bytes
}

// Hands one sign to the app in pieces, and works out its checksum on the way.
internal type Writer { checksum: u32 = 0 }

internal fn Writer.new() -> Writer { Writer {} }

internal fn Writer.put<E>(edit self, piece: [u8], write: fn([u8]) fails E) fails E {
  write(piece)
  @checksum = crc.crc32(@checksum, piece)
}

internal fn Writer.put_checksum<E>(edit self, write: fn([u8]) fails E) fails E {
  @put(@checksum.le_bytes(), write)
}
