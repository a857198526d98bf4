// Proves that a hold's refusal gives good advice.

part of proved

// Asks for a hold. If the favorites are in its way, forgets those of these that it can, and asks
// again. Returns how many frames it was short by, and whether it was then accepted.
pub fn make_room_for(edit practice: Mirror, hold: Duration, unwanted: [Attempt]) -> (Int, Bool)? {
  // The favorites have that many frames. Forgetting that many is enough, and fewer isn't.
  claim if result is some((short, is_accepted)) {
    1 <= short <= total_frames(old practice.favorites)
      and is_accepted
        == (total_frames(old practice.favorites) - total_frames(practice.favorites) >= short)
  }

  some(:favorites_in_the_way(short)) = refusal_of(edit practice, hold) else return none
  for favorite in unwanted {
    practice.forget(favorite) catch _ {}
  }

  (short, refusal_of(edit practice, hold) is none)
}

fn refusal_of(edit practice: Mirror, hold: Duration) -> BadSettings? {
  practice.set_hold(hold) catch refusal { return refusal }
  none
}
