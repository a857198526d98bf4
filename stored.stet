// The stored form of a sign. Numbers are unsigned, with the low byte first.
//
//   the header    SIGN and a byte of 1, then eight bytes each for the width, height, frames per
//                 second, frames and lead-in, and one for the size of the name
//   the name      no bytes if it's unnamed
//   the pixels    every frame's, in order
//   the checksum  four bytes of CRC-32, of all before it

must only panic explicitly

import crc
import ./names { max_name_size }

const mark: [u8; 5] = ['S', 'I', 'G', 'N', 1]
const header_size = 46

internal data Header {
  width: u64,
  height: u64,
  frames_per_second: u64,
  frames: u64,
  lead_in: u64,
  name_size: u8,
} where lead_in < frames and name_size <= max_name_size

internal fn Header.bytes(self) -> [u8; header_size] {
  claim @is_in(result)

  var bytes = [u8(0); header_size]
  bytes[..5].copy_from(mark)
  bytes.store_le64(5, @width)
  bytes.store_le64(13, @height)
  bytes.store_le64(21, @frames_per_second)
  bytes.store_le64(29, @frames)
  bytes.store_le64(37, @lead_in)
  bytes[45] = @name_size
  bytes
}

// Returns none if it's damaged.
fn Header.parse(bytes: [u8; header_size]) -> Header? {
  claim if result is some(header) { header.is_in(bytes) }

  (frames, lead_in, name_size) = (bytes.load_le64(29), bytes.load_le64(37), bytes[45])
  if not bytes.starts_with(mark) or lead_in >= frames or name_size > max_name_size { return none }
  Header {
    width: bytes.load_le64(5),
    height: bytes.load_le64(13),
    frames_per_second: bytes.load_le64(21),
    frames,
    lead_in,
    name_size,
  }
}

// Hands one sign to the app in pieces, and works out its checksum on the way.
internal type Writer { checksum: u32 = 0, pub readonly bytes: ProofOnly<List<u8>> = proof_only([]) }
  claim @checksum == crc.crc32_of(0, @bytes)

internal fn Writer.new() -> Writer { Writer {} }

internal fn Writer.put<E>(edit self, piece: [u8], write: fn([u8]) fails E) fails E {
  claim if succeeds { @bytes == old @bytes + piece }

  write(piece)
  proof crc.crc32_of_concatenation(0, @bytes, piece)
  @checksum = crc.crc32(@checksum, piece)
  @bytes = proof_only(@bytes + piece)
}

internal fn Writer.put_checksum<E>(edit self, write: fn([u8]) fails E) fails E {
  claim if succeeds { is_sealed(old @bytes, @bytes) }

  @put(@checksum.le_bytes(), write)
}

// Takes one sign from the app in the same way. Its calls return none or false if the sign is
// damaged, as it is if `read` runs out of bytes.
internal type Reader { checksum: u32 = 0, pub readonly bytes: ProofOnly<List<u8>> = proof_only([]) }
  claim @checksum == crc.crc32_of(0, @bytes)

internal fn Reader.new() -> Reader { Reader {} }

internal fn Reader.fill<E>(edit self, edit piece: [u8], read: fn(edit [u8]) -> Bool fails E) -> Bool
    fails E {
  claim if succeeds and result { @bytes == old @bytes + piece }

  if not read(edit piece) { return false }
  proof crc.crc32_of_concatenation(0, @bytes, piece)
  @checksum = crc.crc32(@checksum, piece)
  @bytes = proof_only(@bytes + piece)
  true
}

internal fn Reader.header<E>(edit self, read: fn(edit [u8]) -> Bool fails E) -> Header? fails E {
  claim if succeeds and result is some(header) and (old @bytes).is_empty() { header.is_in(@bytes) }

  var bytes = [u8(0); header_size]
  if @fill(edit bytes, read) { Header.parse(bytes) } else { none }
}

// The name is empty if the sign has none.
internal fn Reader.name<E>(edit self, header: Header, read: fn(edit [u8]) -> Bool fails E) -> Text?
    fails E {
  claim if succeeds and result is some(name) {
    @bytes == old @bytes + name.bytes and name.size == header.name_size
  }

  var bytes = List.filled(Int(header.name_size), u8(0))
  if bytes.is_empty() or @fill(edit bytes, read) { bytes.into_text() } else { none }
}

internal fn Reader.ends_with_checksum<E>(edit self, read: fn(edit [u8]) -> Bool fails E) -> Bool
    fails E {
  claim if succeeds and result { is_sealed(old @bytes, @bytes) }

  expected = @checksum
  var bytes = [u8(0); 4]
  @fill(edit bytes, read) and bytes.load_le32(0) == expected
}

// The claims are written in terms of these definitions, which are never compiled.

// All that there is to a sign. Its name is empty if it has none.
internal spec data Sign {
  width: Int,
  height: Int,
  frames_per_second: Int,
  lead_in: Int,
  name: List<u8>,
  pictures: List<List<u8>>,
}

internal spec fn Sign.is_stored_as(self, bytes: [u8]) -> Bool {
  opaque

  bytes.size >= 50
    and bytes[..5] == ['S', 'I', 'G', 'N', 1]
    and bytes.load_le64(5) == @width
    and bytes.load_le64(13) == @height
    and bytes.load_le64(21) == @frames_per_second
    and bytes.load_le64(29) == @pictures.size
    and bytes.load_le64(37) == @lead_in
    and bytes[45] == @name.size
    and bytes[46..bytes.size - 4] == @name + joined(@pictures)
    and is_sealed(bytes[..bytes.size - 4], bytes)
}

internal spec fn joined(pictures: [List<u8>]) -> [u8] { pictures.flat_map(picture => picture) }

// Whether `bytes` is `body` and then its checksum.
internal spec fn is_sealed(body: [u8], bytes: [u8]) -> Bool {
  bytes.size == body.size + 4
    and bytes[..body.size] == body
    and bytes.load_le32(body.size) == crc.crc32_of(0, body)
}

internal spec fn Header.is_in(self, bytes: [u8]) -> Bool {
  bytes.size == header_size
    and bytes[..5] == ['S', 'I', 'G', 'N', 1]
    and bytes.load_le64(5) == @width
    and bytes.load_le64(13) == @height
    and bytes.load_le64(21) == @frames_per_second
    and bytes.load_le64(29) == @frames
    and bytes.load_le64(37) == @lead_in
    and bytes[45] == @name_size
}

// A sign's parts, one after another, are its stored form.
internal proof fn parts_add_up(sign: Sign, header: Header, start: [u8], bytes: [u8]) {
  require header.is_in(start) and is_sealed(start + sign.name + joined(sign.pictures), bytes)
  require header.width == sign.width and header.height == sign.height
  require header.frames_per_second == sign.frames_per_second and header.lead_in == sign.lead_in
  require header.frames == sign.pictures.size and header.name_size == sign.name.size

  claim sign.is_stored_as(bytes)
}
