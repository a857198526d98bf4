// Reads a stored sign straight into the pool, and makes it a favorite.

part of mirror

// Adds a stored sign as the last favorite, under `name` if that's given. `read` is lent a buffer
// for each piece, which for a frame is in the pool. It has to fill it with the next bytes and
// return true, or return false if there aren't that many. If it fails, its failure is passed on.
pub fn Mirror.import_sign<E>(
  edit self,
  read: fn(edit [u8]) -> Bool fails E,
  name: Str? = none,
) -> Attempt fails Refusal | E {
  // No frame is copied. Pixels are only seen by `read_frames`, which has nowhere to keep them.
  claim never uses Slot.lend except [read]
  claim never uses Slot.fill except [read, read_frames]

  // It isn't time, and the replay stays where it was.
  claim @pool.recorded == old @pool.recorded and identical(@playing, old @playing)

  // The only frames that leave the pool aren't kept, and are too old for any later attempt.
  claim every frame: Frame {
    if (old self).pixels(frame) is not none and @pixels(frame) is none {
      end_of(@latest) <= frame.number < @pool.recorded - @plan.clip_size() - @plan.hold
    }
  }

  // One that's refused or fails leaves no favorite, name or frame behind.
  claim if fails {
    @favorites == old @favorites and identical(@names, old @names) and every frame: Frame {
      @pixels(frame) is none or (old self).pixels(frame) is not none
    }
  }

  // Otherwise there's one more favorite, whose frames have numbers that no handle has had.
  claim if succeeds {
    @favorites == old @favorites + [result] and result.span.end <= old @pool.lowest
  }

  claim if succeeds {
    every other: Attempt {
      other == result or @name_of(other) == (old self).name_of(other)
    }
  }

  claim if succeeds and name is some(given) { @name_of(result) == given }

  // It's the sign that was stored, and nothing past its end was read.
  claim if succeeds {
    any Reader.ends_with_checksum(reader, _) returned true {
      any Reader.name(_, _, _) returned some(stored_name) {
        @sign(result, stored_name).is_stored_as(reader.bytes)
          and (name is not none or (@name_of(result) else "") == stored_name)
      }
    }
  }

  var reader = Reader.new()
  header = reader.header(read) else fail :damaged
  spec start = reader.bytes
  stored_name = reader.name(header, read) else fail :damaged
  size = @size_to_import(header)
  new_name: Name? = if name is none and stored_name.is_empty() {
    none
  } else {
    @free_name(name else stored_name)
  }

  @check_room(size)
  span = @pool.make_spare(size)

  // Live recording's room is left in the ring, so only older frames have gone.
  prove @pool.oldest <= max(old @pool.oldest, @pool.recorded - @plan.clip_size() - @plan.hold)
  read_frames(edit @pool, span, edit reader, read)
  if not reader.ends_with_checksum(read) { fail :damaged }

  spec pictures = @pool.spare_pictures(size)
  @pool.keep_spare(span)
  favorite = Attempt.imported(span, Size(header.lead_in))
  @favorites.push(favorite)
  @saved_frames += size
  if new_name is some(given) { @names.put(favorite, given) }

  // The favorite is made of the parts that were read. Each app's reader is proved anew, and these
  // steps keep that quick.
  prove @pool.pictures(span.start, span.end) == pictures
  proof parts_add_up(@sign(favorite, stored_name), header, start, reader.bytes)
  favorite
}

// How many frames a stored sign has. It's refused unless this mirror could have recorded them.
fn Mirror.size_to_import(self, header: Header) -> Size fails Refusal {
  if header.width != u64(@plan.gauge.width)
      or header.height != u64(@plan.gauge.height)
      or header.frames_per_second != u64(@plan.frames_per_second) {
    fail :mismatched
  }

  if header.frames > u64(@plan.clip_size()) { fail :too_long }
  Size(header.frames)
}

internal fn read_frames<E>(
  edit pool: Pool,
  span: Span,
  edit reader: Reader,
  read: fn(edit [u8]) -> Bool fails E,
) fails Refusal | E {
  proved require pool.has_spare(span, filled: 0)

  claim pool.has_shape_of(old pool)
  claim every number: Int { pool.keeps(number) == (old pool).keeps(number) }
  claim if succeeds { pool.has_spare(span, filled: span.size()) }
  claim if succeeds {
    reader.bytes == old reader.bytes + joined(pool.spare_pictures(span.size()))
  }

  for index in 0..span.size() {
    invariant pool.has_shape_of(old pool) and pool.has_spare(span, filled: index)
    invariant every number: Int { pool.keeps(number) == (old pool).keeps(number) }
    invariant reader.bytes == old reader.bytes + joined(pool.spare_pictures(index))

    spec before = reader.bytes
    spec earlier = pool.spare_pictures(index)
    pool.fill_spare(span, index, (edit pixels) => {
      if not reader.fill(edit pixels, read) { fail Refusal.damaged }
    })

    spec picture = pool.spare_pictures(index + 1)[index]
    prove reader.bytes == before + picture
    prove pool.spare_pictures(index + 1) == earlier + [picture]
    prove joined(earlier + [picture]) == joined(earlier) + picture
  }
}
