// Hands an app the stored form of a kept attempt. stored.stet describes that form.

part of mirror

// Hands `write` a kept attempt's stored form, in pieces. Each frame is a piece, which is lent from
// the pool. If `write` fails, its failure is passed on.
pub fn Mirror.export_sign<E>(self, attempt: Attempt, write: fn([u8]) fails E) fails Refusal | E {
  // Nothing is written for an attempt that isn't kept.
  claim if not @is_kept(attempt) { fails :not_kept and Writer.put never called } except [write]
  claim if succeeds {
    any Writer.put_checksum(writer, _) returned _ {
      @sign(attempt, @name_of(attempt) else "").is_stored_as(writer.bytes)
    }
  }

  if not @is_kept(attempt) { fail :not_kept }
  name = @name_of(attempt) else ""
  header = Header {
    width: u64(@plan.gauge.width),
    height: u64(@plan.gauge.height),
    frames_per_second: u64(@plan.frames_per_second),
    frames: u64(attempt.size()),
    lead_in: u64(attempt.lead_in),
    name_size: u8(name.size),
  }

  var writer = Writer.new()
  writer.put(header.bytes(), write)
  if not name.is_empty() { writer.put(name, write) }
  spec before = writer.bytes
  for number in attempt.span.start..attempt.span.end {
    invariant writer.bytes == before + joined(@pool.pictures(attempt.span.start, number))

    pixels = @pool.pixels(number) else panic("a kept attempt is in the pool")
    writer.put(pixels, write)
    proof one_more_picture(@pool, attempt.span.start, number)
  }

  writer.put_checksum(write)

  // As in `import_sign`, this keeps the proof quick for each app's writer.
  proof parts_add_up(@sign(attempt, name), header, header.bytes(), writer.bytes)
}

// What's stored for a kept attempt, under this name.
internal spec fn Mirror.sign(self, attempt: Attempt, name: Str) -> Sign {
  Sign {
    width: @plan.gauge.width,
    height: @plan.gauge.height,
    frames_per_second: @plan.frames_per_second,
    lead_in: attempt.lead_in,
    name: name.bytes,
    pictures: @pool.pictures(attempt.span.start, attempt.span.end),
  }
}

// A step for `export_sign`'s loop.
proof fn one_more_picture(pool: Pool, start: Int, number: Int) {
  require pool.lowest <= start <= number < pool.recorded and (start >= 0 or number < 0)

  claim joined(pool.pictures(start, number + 1))
    == joined(pool.pictures(start, number)) + pool.picture(number)

  prove pool.pictures(start, number + 1) == pool.pictures(start, number) + [pool.picture(number)]
}
