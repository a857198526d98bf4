// Proves that an exported sign can only come back as it was.

part of proved

// Export writes a sign's stored form, and import only accepts the stored form of the sign that it
// adds. No two signs have the same form, so one that's exported can only come back as it was.
pub proof fn a_sign_comes_back_as_it_was(
  lesson: Mirror,
  taught: Attempt,
  home: Mirror,
  favorite: Attempt,
  stored_name: Str,
  bytes: [u8],
) {
  require lesson.is_kept(taught), home.is_kept(favorite)
  require lesson.sign(taught, lesson.name_of(taught) else "").is_stored_as(bytes)
  require home.sign(favorite, stored_name).is_stored_as(bytes)

  claim stored_name == (lesson.name_of(taught) else "")
  claim favorite.size() == taught.size() and favorite.lead_in == taught.lead_in
  claim every index in 0..taught.size() {
    home.picture(favorite.span.start + index) == lesson.picture(taught.span.start + index)
  }

  sent = lesson.sign(taught, lesson.name_of(taught) else "")
  received = home.sign(favorite, stored_name)
  prove lesson.frame_size() == home.frame_size()
  prove every index in 0..taught.size() { sent.pictures[index].size == lesson.frame_size() } by {
    handles_show_the_attempt(lesson, taught, index)
  }

  prove every index in 0..favorite.size() {
    received.pictures[index].size == home.frame_size()
  } by {
    handles_show_the_attempt(home, favorite, index)
  }

  prove sent.name + joined(sent.pictures) == stored_name.bytes + joined(received.pictures)
  prove sent.name == bytes[46..46 + sent.name.size] == stored_name.bytes
  prove joined(sent.pictures)
    == bytes[46 + sent.name.size..bytes.size - 4]
    == joined(received.pictures)
  splits_one_way(sent.pictures, received.pictures)
}

proof fn splits_one_way(a: [List<u8>], b: [List<u8>]) {
  require a.size == b.size and joined(a) == joined(b)
  require every i in 0..a.size { a[i].size == b[i].size }

  claim a == b

  decreases a.size

  if a.size > 0 { splits_one_way(a[1..], b[1..]) }
}

// A caller who goes through a kept attempt's handles sees each picture of it, in order.
pub proof fn handles_show_the_attempt(practice: Mirror, attempt: Attempt, index: Int) {
  require practice.is_kept(attempt), 0 <= index < attempt.size()

  claim attempt.frame(index) is some(frame)
    and practice.pixels(frame) is some(pixels)
    and pixels == practice.picture(attempt.span.start + index)
}
