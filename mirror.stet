// A practice mirror for sign language. It finds each attempt from the movement in a camera's
// frames, and replays it while the camera keeps recording.
//
// This file has the mirror's state, and the claims that every call has to keep. Each job is in
// mirror/, with its own claims and the definitions that they use:
//
//   recording   takes each frame from the camera
//   measuring   how much a frame moved
//   endings     when a movement begins and ends
//   attempts    whether it's a twitch, a whole attempt or too long, and which frames are kept
//   hold        changes the hold
//   replaying   starts, controls and stops a replay
//   favorites   saves and forgets them, and says how much room they have
//   naming      names them
//   exporting   writes a sign's stored form
//   importing   reads one back

pub module

must only panic explicitly

part mirror/recording
part mirror/measuring
part mirror/endings
part mirror/attempts
part mirror/hold
part mirror/replaying
part mirror/favorites
part mirror/naming
part mirror/exporting
part mirror/importing

import ./attempt as handles
import ./detector { Detector, Span, ends_with_hold, is_still }
import ./movement { Gauge, changed_pixels, changes, strays_are_changes }
import ./names { Name, Names, max_name_size }
import ./pool { Pool }
import ./replay as playback { Replay, replay_length }
import ./settings as setup
import ./slot { Slot }
import ./stored { Header, Reader, Sign, Writer, joined, parts_add_up }

pub type Attempt = handles.Attempt
pub type BadSettings = setup.BadSettings
pub type Frame = handles.Frame
pub type Settings = setup.Settings
pub type Speed = playback.Speed
pub type View = playback.View

// A call that's refused changes nothing, except that a damaged import may cost the pool some old
// frames that no attempt needs.
pub type Refusal =
  // Only the latest attempt, the one that's being replayed and the favorites are kept.
  | not_kept
  | not_a_favorite
  // A favorite can't be forgotten while a replay has it beside an attempt.
  | beside_replay
  // Saving or importing would leave live recording short by this many frames.
  | no_room(Int)
  // A name is 1 to 100 bytes.
  | bad_name
  | name_taken
  // The bytes to import end early, or aren't a sign as it was exported.
  | damaged
  // The sign to import has another width, height or rate.
  | mismatched
  // It has more frames than `lead_in` and `longest_attempt` together.
  | too_long

Refusal is Shown {
  fn text(self) -> Text {
    match self {
      :not_kept => "that attempt is no longer kept"
      :not_a_favorite => "that attempt isn't a favorite"
      :beside_replay => "that favorite is beside the attempt that's being replayed"
      :no_room(frames) =>
        "saving would leave live recording {frames.with_noun("frame", "frames")} short"
      :bad_name => "a name has to be 1 to {max_name_size} bytes"
      :name_taken => "another favorite has that name"
      :damaged => "the stored sign is damaged"
      :mismatched => "the stored sign has another width, height or frame rate"
      :too_long => "the stored sign is too long for this mirror"
    }
  }
}

// Owns every frame. Use a handle only with the mirror that it came from.
pub unique type Mirror {
  plan: setup.Plan,
  pool: Pool,
  detector: Detector,

  // How many of the newest frame's pixels changed since the frame before, or beyond a sway over the
  // pause so far, whichever is more. It can drive a meter for choosing `min_movement`.
  pub readonly movement: Int = 0,

  // The attempt that finished last. It's kept until the next one finishes.
  pub readonly latest: Attempt? = none,
  internal readonly playing: Replay? = none,

  // In the order that they were saved or imported.
  pub readonly favorites: List<Attempt> = [],
  saved_frames: Size = 0,
  names: Names = Names.new(),
}
  // The pool is as planned, and the detector has seen each frame.
  claim @pool.capacity() == @plan.pool_frames and @pool.frame_size == @plan.frame_size
  claim @detector.seen == @pool.recorded

  // Only `set_hold` changes a setting.
  claim every pub method except [set_hold] { @plan == old @plan }

  // Frames. No call changes what one showed when it was recorded.
  claim every pub method {
    @pool.recorded >= old @pool.recorded and @pool.filmed[..old @pool.recorded] == old @pool.filmed
  }

  // Nor what an imported one showed, so its number is never given to another.
  claim every pub method {
    @pool.lowest <= old @pool.lowest
      and every number in old @pool.lowest..0 { @picture(number) == (old self).picture(number) }
  }

  // No frame is copied, since these calls never so much as see a pixel.
  claim every pub method except [record, import_sign] {
    Slot.lend never called and Slot.fill never called
  }

  // Kept attempts. Every frame of one is out of the camera's reach, and belongs to no other.
  claim every attempt: Attempt {
    if is_held(attempt, @latest, @playing, @favorites) {
      @pool.keeps_all(attempt.span)
        and attempt.size() <= @plan.clip_size()
        and attempt.span.end <= end_of(@latest)
    }
  }

  claim every a: Attempt {
    every b: Attempt {
      if a != b
          and is_held(a, @latest, @playing, @favorites)
          and is_held(b, @latest, @playing, @favorites) {
        a.span.end <= b.span.start or b.span.end <= a.span.start
      }
    }
  }

  // No frame is kept for nothing.
  claim @pool.kept <= frames_held(@latest, @playing?.attempt, @favorites)

  // Recording. The ring has all that the next attempt could need.
  claim end_of(@latest) <= @pool.oldest
  claim @pool.oldest
    <= max(end_of(@latest), (@detector.ongoing?.end else @pool.recorded) - @plan.clip_size())
  claim if @detector.ongoing is some(moving) { end_of(@latest) <= moving.start }

  // The pause after the latest attempt stays in the ring, so the newest frame is always there.
  claim end_of(@latest) <= @detector.horizon and @pool.oldest <= @detector.still_since(@plan.hold)

  // An import is never the latest attempt.
  claim if @latest is some(attempt) { attempt.span.start >= 0 }

  // No attempt goes unreported: any movement since the latest was too short, or is still under way.
  claim @has_only_twitches(end_of(@latest), @detector.ongoing?.start else @detector.seen)

  // Small changes don't add up unseen during a pause.
  claim if @detector.ongoing is some(moving) { @stays_put(moving.end - 1) }

  // Nothing but a new frame can end a movement, or change which attempt is the latest.
  claim every pub method except [record, set_hold] {
    @latest == old @latest and @movement == old @movement and identical(@detector, old @detector)
  }

  // Nor can any other call make a movement too long, or take that back.
  claim every pub method except [record] {
    @has_moved_too_long() == (old self).has_moved_too_long()
  }

  // Replays. One keeps its frames, even once it's over, until it's stopped or replaced.
  claim every pub method except [replay, stop_replay] {
    @playing?.attempt == old @playing?.attempt and @playing?.beside == old @playing?.beside
  }

  claim if @playing?.beside is some(favorite) { @favorites.has(favorite) }

  // Favorites. None is listed twice, and they leave live recording its room.
  claim every j in 0..@favorites.size {
    every i in 0..j { @favorites[i] != @favorites[j] }
  }

  claim @saved_frames == total_frames(@favorites)
  claim @saved_frames + @frames_needed() <= @plan.pool_frames

  // Only `forget` loses one, and only `save` and `import_sign` add one.
  claim every pub method except [forget] {
    every favorite in old @favorites { @favorites.has(favorite) }
  }

  claim every pub method except [save, import_sign, forget] { @favorites == old @favorites }

  // Names. Only a favorite has one, which stays until that's renamed or forgotten.
  claim every attempt: Attempt { @favorites.has(attempt) or @names.get(attempt) is none }
  claim every pub method except [set_name, import_sign, forget] { identical(@names, old @names) }

// Takes all of the pool's memory, so that recording needs no more.
pub fn Mirror.new(settings: Settings) -> Mirror fails BadSettings {
  claim succeeds == settings.are_usable()
  claim if succeeds { result.plan.follows(settings) }
  claim if succeeds { result.pool.recorded == 0 and result.favorites.is_empty() }
  claim if succeeds { result.detector.is_steady(result.plan.hold) }

  plan = settings.plan()
  Mirror { plan, pool: Pool.new(plan.pool_frames, plan.frame_size), detector: Detector.new() }
}

// Lends a frame's pixels without copying them, or returns none if the frame is no longer in the
// pool.
pub fn Mirror.pixels(self, frame: Frame) -> [u8]? {
  claim never allocates
  claim if result is some(pixels) {
    pixels == @pool.picture(frame.number) and pixels.size == @plan.frame_size
  }

  claim every attempt: Attempt {
    if @is_kept(attempt) and attempt.span.start <= frame.number < attempt.span.end {
      result is not none
    }
  }

  @pool.pixels(frame.number)
}

// Whether an attempt's frames are safe from the camera.
pub fn Mirror.is_kept(self, attempt: Attempt) -> Bool {
  claim result == (@latest == attempt or @replaying() == attempt or @favorites.has(attempt))

  is_held(attempt, @latest, @playing, @favorites)
}

fn is_held(attempt: Attempt, latest: Attempt?, playing: Replay?, favorites: [Attempt]) -> Bool {
  latest == attempt or playing?.attempt == attempt or favorites.has(attempt)
}

// The claims are written in terms of these definitions, which are never compiled.

internal spec fn Mirror.frame_size(self) -> Int { @pool.frame_size }

// Every picture so far, whether or not it's still in the pool.
internal spec fn Mirror.filmed(self) -> [List<u8>] { @pool.filmed }

// What a frame showed when it was filmed or imported.
internal spec fn Mirror.picture(self, number: Int) -> [u8] { @pool.picture(number) }

// How many frames the kept attempts have, counting each attempt once.
spec fn frames_held(latest: Attempt?, replayed: Attempt?, favorites: [Attempt]) -> Int {
  total_frames(favorites)
    + unsaved_size(latest, favorites)
    + if replayed == latest { 0 } else { unsaved_size(replayed, favorites) }
}

spec fn unsaved_size(attempt: Attempt?, favorites: [Attempt]) -> Int {
  if attempt is some(kept) and not favorites.has(kept) {
    kept.span.end - kept.span.start
  } else {
    0
  }
}
