// Helpers that film pictures of two pixels, at one frame a second.

import mirror { Attempt, Event, Mirror, Settings }
import ./answers { Answer, answer }

// Live recording needs 3 * (1 + 3) + 2 + 1 = 15 of these frames, which leaves 6 for favorites.
pub const tiny = Settings {
  width: 2,
  height: 1,
  frames_per_second: 1,
  pool_frames: 21,
  hold: 2s,
  lead_in: 1s,
  longest_attempt: 3s,
  noise: 10,
  min_movement: 1,
}

// Live recording needs 3 * (1 + 6) + 2 + 1 = 24 of these frames, which leaves 16 for favorites.
pub const roomy = Settings { ..tiny, longest_attempt: 6s, pool_frames: 40 }

// Its last frame finishes an attempt that has frames 1 to 3.
pub const tiny_film: List<List<u8>> = [[10, 10], [10, 10], [50, 10], [50, 90], [50, 90], [50, 90]]

const abc: List<List<u8>> = [[10, 10], [50, 10], [50, 90]]

// The pictures that letters such as "AABC" stand for.
pub fn spelled(letters: Str) -> List<List<u8>> { letters.bytes.map(letter => abc[letter - 'A']) }

pub fn record_all(edit practice: Mirror, pictures: [List<u8>]) -> List<Event> {
  pictures.map(picture => practice.record((edit pixels) => pixels.copy_from(picture)))
}

pub fn show(edit practice: Mirror, letters: Str) -> List<Answer> {
  record_all(edit practice, spelled(letters)).map(answer)
}

// An attempt's pictures, for those that are still in the pool.
pub fn pictures(practice: Mirror, attempt: Attempt) -> List<List<u8>> {
  List
    .filled_by(attempt.size(), i => i)
    .filter_map(i => { copy try practice.pixels(try attempt.frame(i)) })
}
