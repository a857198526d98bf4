// A call that takes a camera, a reader or a writer is only proved for those that this package gives
// it. So these stand in for an app's, with any picture or bytes, and a failure at any point.

part of proved

pub data Unplugged {}

// This camera can write any picture, and fails partway if the picture is too short.
pub fn record_any(edit practice: Mirror, picture: [u8]) -> Event fails Unplugged {
  // On `record` itself, this would turn away any caller whose camera allocates.
  claim never allocates

  // The camera is lent one of the pool's buffers, and no other is written.
  claim Slot.fill.calls.size == 1

  // The mirror never turns a frame away, and what it calls filmed is what the camera wrote.
  claim fails == (picture.size < practice.frame_size())
  claim practice.filmed()
    == if succeeds {
      (old practice).filmed() + [picture[..practice.frame_size()]]
    } else {
      (old practice).filmed()
    }

  practice.record((edit pixels) => {
    for i in 0..pixels.size {
      invariant pixels[..i] == picture[..i] and i <= picture.size

      pixels[i] = picture.get(i) else fail Unplugged {}
    }
  })
}

// This reader can give any bytes. When they run out partway through a buffer, it either says so or
// fails.
pub fn import_any(edit practice: Mirror, bytes: [u8], is_unplugged: Bool, name: Str?) -> Attempt
    fails Refusal | Unplugged {
  claim identical(practice.playing, old practice.playing)

  var used: Size = 0
  practice.import_sign((edit buffer) => {
    for edit byte in buffer {
      byte = bytes.get(used) else if is_unplugged { fail Unplugged {} } else { return false }
      used += 1
    }

    true
  }, name)
}

// An import allocates for its name and its place among the favorites, but not for its frames.
pub fn frames_need_no_memory(edit pool: Pool, span: Span, bytes: [u8]) fails Refusal {
  proved require pool.has_spare(span, filled: 0)

  claim never allocates

  var reader = Reader.new()
  read_frames(edit pool, span, edit reader, (edit buffer) => {
    buffer.copy_from(bytes.slice(0, buffer.size) else return false)
    true
  })
}

// This writer takes any number of pieces, and then fails.
pub fn export_any(practice: Mirror, attempt: Attempt, pieces: Size) fails Refusal | Unplugged {
  claim never allocates

  // A kept attempt is never refused.
  claim (fails Refusal) == (not practice.is_kept(attempt))

  var left = pieces
  practice.export_sign(attempt, _ => {
    if left == 0 { fail Unplugged {} }
    left -= 1
  })
}
