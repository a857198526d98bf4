// A practice mirror for sign language. It finds each attempt from the movement in a camera's
// frames, and replays it while the camera keeps recording.

pub module

must only panic explicitly

part mirror/hold
part mirror/replaying
part mirror/favorites
part mirror/naming
part mirror/exporting
part mirror/importing

import ./attempt as handles
import ./detector { Detector, Span, ends_with_hold, is_still }
import ./movement { Gauge, changed_pixels, changes, strays_are_changes }
import ./names { Name, Names, max_name_size }
import ./pool { Pool }
import ./replay as playback { Replay, replay_length }
import ./settings as setup
import ./slot { Slot }
import ./stored { Header, Reader, Sign, Writer, joined, parts_add_up }

pub type Attempt = handles.Attempt
pub type BadSettings = setup.BadSettings
pub type Frame = handles.Frame
pub type Settings = setup.Settings
pub type Speed = playback.Speed
pub type View = playback.View

// What the newest frame showed.
pub type Event =
  | waiting
  // A movement is under way, or has paused for less than the hold.
  | signing
  | finished(Attempt)
  // It finished, but outlasted `longest_attempt`, so its beginning may be missing.
  | too_long(Attempt)
  // The movement ended, but was shorter than `shortest_attempt`, so it isn't an attempt.
  | too_short

// A call that's refused changes nothing, except that a damaged import may cost the pool some old
// frames that no attempt needs.
pub type Refusal =
  // Only the latest attempt, the one that's being replayed and the favorites are kept.
  | not_kept
  | not_a_favorite
  // A favorite can't be forgotten while a replay has it beside an attempt.
  | beside_replay
  // Saving or importing would leave live recording short by this many frames.
  | no_room(Int)
  // A name is 1 to 100 bytes.
  | bad_name
  | name_taken
  // The bytes to import end early, or aren't a sign as it was exported.
  | damaged
  // The sign to import has another width, height or rate.
  | mismatched
  // It has more frames than `lead_in` and `longest_attempt` together.
  | too_long

Refusal is Shown {
  fn text(self) -> Text {
    match self {
      :not_kept => "that attempt is no longer kept"
      :not_a_favorite => "that attempt isn't a favorite"
      :beside_replay => "that favorite is beside the attempt that's being replayed"
      :no_room(frames) =>
        "saving would leave live recording {frames.with_noun("frame", "frames")} short"
      :bad_name => "a name has to be 1 to {max_name_size} bytes"
      :name_taken => "another favorite has that name"
      :damaged => "the stored sign is damaged"
      :mismatched => "the stored sign has another width, height or frame rate"
      :too_long => "the stored sign is too long for this mirror"
    }
  }
}

// Owns every frame. Use a handle only with the mirror that it came from.
pub unique type Mirror {
  plan: setup.Plan,
  pool: Pool,
  detector: Detector,

  // How many of the newest frame's pixels changed since the frame before, or beyond a sway over the
  // pause so far, whichever is more. It can drive a meter for choosing `min_movement`.
  pub readonly movement: Int = 0,

  // The attempt that finished last. It's kept until the next one finishes.
  pub readonly latest: Attempt? = none,
  internal readonly playing: Replay? = none,

  // In the order that they were saved or imported.
  pub readonly favorites: List<Attempt> = [],
  saved_frames: Size = 0,
  names: Names = Names.new(),
}
  claim @pool.capacity() == @plan.pool_frames and @pool.frame_size == @plan.frame_size
  claim @detector.seen == @pool.recorded

  // Every frame of a kept attempt is out of the camera's reach, and belongs to no other attempt.
  claim every attempt: Attempt {
    if is_held(attempt, @latest, @playing, @favorites) {
      @pool.keeps_all(attempt.span)
        and attempt.size() <= @plan.clip_size()
        and attempt.span.end <= end_of(@latest)
    }
  }

  claim every a: Attempt {
    every b: Attempt {
      if a != b
          and is_held(a, @latest, @playing, @favorites)
          and is_held(b, @latest, @playing, @favorites) {
        a.span.end <= b.span.start or b.span.end <= a.span.start
      }
    }
  }

  claim every j in 0..@favorites.size {
    every i in 0..j { @favorites[i] != @favorites[j] }
  }
  claim if @playing?.beside is some(favorite) { @favorites.has(favorite) }

  // Only a favorite has a name.
  claim every attempt: Attempt { @favorites.has(attempt) or @names.get(attempt) is none }

  // No frame is kept for nothing, and the favorites stay within their room.
  claim @pool.kept <= frames_held(@latest, @playing?.attempt, @favorites)
  claim @saved_frames == total_frames(@favorites)
  claim @saved_frames + @frames_needed() <= @plan.pool_frames

  // The ring has all that the next attempt could need.
  claim end_of(@latest) <= @pool.oldest
  claim @pool.oldest
    <= max(end_of(@latest), (@detector.ongoing?.end else @pool.recorded) - @plan.clip_size())
  claim if @detector.ongoing is some(moving) { end_of(@latest) <= moving.start }

  // The pause after the latest attempt stays in the ring, so the newest frame is always there.
  claim end_of(@latest) <= @detector.horizon and @pool.oldest <= @detector.still_since(@plan.hold)

  // An import is never the latest attempt.
  claim if @latest is some(attempt) { attempt.span.start >= 0 }

  // No attempt goes unreported: any movement since the latest was too short, or is still under way.
  claim @has_only_twitches(end_of(@latest), @detector.ongoing?.start else @detector.seen)

  // Small changes don't add up unseen during a pause.
  claim if @detector.ongoing is some(moving) { @stays_put(moving.end - 1) }

  // Only `forget` loses a favorite, and only `set_hold` changes a setting.
  claim every pub method except [forget] {
    every favorite in old @favorites { @favorites.has(favorite) }
  }

  claim every pub method except [set_hold] { @plan == old @plan }

  // Only `save` and `import_sign` add one.
  claim every pub method except [save, import_sign, forget] { @favorites == old @favorites }

  // A name stays until its favorite is renamed or forgotten.
  claim every pub method except [set_name, import_sign, forget] { identical(@names, old @names) }

  // A replay keeps its frames, even once it's over, until it's stopped or replaced.
  claim every pub method except [replay, stop_replay] {
    @playing?.attempt == old @playing?.attempt and @playing?.beside == old @playing?.beside
  }

  // Nothing but a new frame can end a movement, or change which attempt is the latest.
  claim every pub method except [record, set_hold] {
    @latest == old @latest and @movement == old @movement and identical(@detector, old @detector)
  }

  // Nor can any other call make a movement too long, or take that back.
  claim every pub method except [record] {
    @has_moved_too_long() == (old self).has_moved_too_long()
  }

  // No call changes what a frame showed when it was recorded.
  claim every pub method {
    @pool.recorded >= old @pool.recorded and @pool.filmed[..old @pool.recorded] == old @pool.filmed
  }

  // Nor what an imported one showed, so its number is never given to another.
  claim every pub method {
    @pool.lowest <= old @pool.lowest
      and every number in old @pool.lowest..0 { @picture(number) == (old self).picture(number) }
  }

  // No frame is copied, since these calls never so much as see a pixel.
  claim every pub method except [record, import_sign] {
    Slot.lend never called and Slot.fill never called
  }

// Takes all of the pool's memory, so that recording needs no more.
pub fn Mirror.new(settings: Settings) -> Mirror fails BadSettings {
  claim succeeds == settings.are_usable()
  claim if succeeds { result.plan.follows(settings) }
  claim if succeeds { result.pool.recorded == 0 and result.favorites.is_empty() }
  claim if succeeds { result.detector.is_steady(result.plan.hold) }

  plan = settings.plan()
  Mirror { plan, pool: Pool.new(plan.pool_frames, plan.frame_size), detector: Detector.new() }
}

// Records one frame. `capture` is lent a buffer from the pool, and has to write all of it. If that
// fails, its failure is passed on and nothing is recorded.
pub fn Mirror.record<E>(edit self, capture: fn(edit [u8]) fails E) -> Event fails E {
  spec clip_size = old @plan.lead_in + old @plan.longest_attempt
  spec was_signing = old @detector.ongoing is not none

  // The last frame that moved, or between attempts the one from a hold ago, if that's in view.
  spec since = if old @detector.ongoing is some(moving) {
    moving.end - 1
  } else {
    max(old @pool.recorded - old @plan.hold, old @detector.horizon)
  }

  // No frame is copied. Pixels are only read by `newest_movement`, which has nowhere to keep them.
  claim never uses Slot.lend except [capture, newest_movement]

  claim @favorites == old @favorites and identical(@playing, old @playing)
  claim @pool.recorded == old @pool.recorded + if succeeds { 1 } else { 0 }

  // A frame that failed doesn't count toward a pause.
  claim if fails {
    @latest == old @latest and @movement == old @movement and identical(@detector, old @detector)
  }

  // A frame moves if enough of its pixels differ from the frame before, or from the last one that
  // moved by more than a sway explains. Between attempts, the frame from a hold ago stands in for
  // that one.
  claim if succeeds {
    newest = old @pool.recorded
    @movement == max(@changes_between(newest - 1, newest), @strays_between(since, newest))
  }

  claim if succeeds {
    @detector.moved == old @detector.moved + [@movement >= @plan.min_movement]
      and @detector.under_way == old @detector.under_way + [result is :signing]
      and @detector.horizon == max(old @detector.horizon, @pool.recorded - @plan.hold)
  }

  // A movement ends exactly when the pause after it reaches the hold, or is beyond it.
  claim if succeeds {
    (result is :finished(_) | :too_long(_) | :too_short)
      == (was_signing and is_still(@detector.moved, @pool.recorded - @plan.hold, @pool.recorded))
  }

  // It's an attempt unless it's too short.
  claim if succeeds and result is :finished(_) | :too_long(_) | :too_short {
    (result is :too_short) == @is_in_twitch(since)
  }

  // Whatever the answer, a twitch never costs the learner an attempt that was kept.
  claim if (any attempt: Attempt { (old self).is_kept(attempt) and not @is_kept(attempt) }) {
    @latest is some(newer) and not @is_in_twitch(newer.span.end - 1)
  }

  // That pause is a real one, however slow the hand: all of it looks like the attempt's last frame.
  claim if succeeds and result is :finished(attempt) | :too_long(attempt) {
    @stays_put(attempt.span.end - 1)
  }

  claim if succeeds and result is :too_short { @stays_put(since) }

  // Nor is a slow hand missed: if it's waiting, the picture is as it was a hold ago.
  claim if succeeds and result is :waiting { @looks_like(since, old @pool.recorded) }

  // The learner is signing from a movement until it ends, and is then waiting until the next.
  claim if succeeds {
    (result is :waiting) == (not was_signing and @movement < @plan.min_movement)
  }

  // So while the hold stays as it is, the answer only depends on which of the last frames moved.
  claim if succeeds and (old @detector).is_steady(@plan.hold) {
    pause_start = @pool.recorded - @plan.hold
    @detector.is_steady(@plan.hold)
      and (result is :finished(_) | :too_long(_) | :too_short)
        == ends_with_hold(@detector.moved, @plan.hold)
      and (result is :signing) == (not is_still(@detector.moved, pause_start, @pool.recorded))
      and (result is :waiting) == is_still(@detector.moved, pause_start - 1, @pool.recorded)
  }

  claim if succeeds and result is :waiting | :signing | :too_short { @latest == old @latest }

  // An attempt has all of its movement, and all the lead-in that no earlier attempt has.
  claim if succeeds and result is :finished(attempt) {
    old @detector.ongoing is some(moving)
      and moving.end - moving.start <= @plan.longest_attempt
      and @latest == attempt
      and attempt.span.end == moving.end
      and attempt.span.start + attempt.lead_in == moving.start
      and attempt.lead_in == min(@plan.lead_in, moving.start - end_of(old @latest))
  }

  // One that's too long has as much of its end as fits in a clip, and none of the attempt before.
  claim if succeeds and result is :too_long(attempt) {
    old @detector.ongoing is some(moving)
      and moving.end - moving.start > @plan.longest_attempt
      and @latest == attempt
      and attempt.span.end == moving.end
      and attempt.span.start == max(moving.end - clip_size, end_of(old @latest))
      and attempt.lead_in == max(moving.start - attempt.span.start, 0)
  }

  // Either way, only twitches are left out since the attempt before, unless the clip is full.
  claim if succeeds and result is :finished(attempt) | :too_long(attempt) {
    is_still(@detector.moved, attempt.span.end, @pool.recorded)
      and (@has_only_twitches(end_of(old @latest), attempt.span.start + attempt.lead_in)
        or (result is :too_long(_) and attempt.span.end - attempt.span.start == clip_size))
  }

  // A movement that has gone on too long can only end as `too_long`, and none ends so unforeseen.
  claim if (old self).has_moved_too_long() {
    @has_moved_too_long() != (succeeds and result is :too_long(_))
  }

  claim if succeeds and @has_moved_too_long() { result is :signing }
  claim if succeeds and result is :too_long(_) { (old self).has_moved_too_long() }

  @pool.record(capture)
  @movement = newest_movement(@pool, @detector.still_since(@plan.hold), @plan.gauge)
  ended = @detector.observe(@movement >= @plan.min_movement, @plan.hold) else {
    return if @detector.ongoing is none { :waiting } else { :signing }
  }

  if ended.size() < @plan.shortest_attempt { return :too_short }
  attempt = keep_attempt(edit @pool, ended, end_of(@latest), @plan)
  if replace(edit @latest, attempt) is some(previous)
      and not is_held(previous, @latest, @playing, @favorites) {
    @pool.release(previous.span)
  }

  if ended.size() > @plan.longest_attempt { :too_long(attempt) } else { :finished(attempt) }
}

// Whether the movement under way has already outlasted `longest_attempt`. The pause since its
// latest moving frame doesn't count.
pub fn Mirror.has_moved_too_long(self) -> Bool {
  // Two frames moved, too far apart for one attempt, and nothing has ended since the first.
  claim result == any first in 0..@pool.recorded {
    @detector.moved[first]
      and (every number in first..@pool.recorded { @detector.under_way[number] })
      and not is_still(@detector.moved, first + @plan.longest_attempt, @pool.recorded)
  }

  @detector.ongoing is some(moving) and moving.size() > @plan.longest_attempt
}

// The newest frame, for a live picture.
pub fn Mirror.live(self) -> Frame? {
  claim (result is none) == @pool.filmed.is_empty()
  claim if result is some(frame) {
    frame.number == @pool.filmed.size - 1
      and @pixels(frame) is some(pixels)
      and pixels == @pool.filmed[frame.number]
  }

  if @pool.recorded > 0 { Frame { number: @pool.recorded - 1 } } else { none }
}

// Lends a frame's pixels without copying them, or returns none if the frame is no longer in the
// pool.
pub fn Mirror.pixels(self, frame: Frame) -> [u8]? {
  claim never allocates
  claim if result is some(pixels) {
    pixels == @pool.picture(frame.number) and pixels.size == @plan.frame_size
  }

  claim every attempt: Attempt {
    if @is_kept(attempt) and attempt.span.start <= frame.number < attempt.span.end {
      result is not none
    }
  }

  @pool.pixels(frame.number)
}

// Whether an attempt's frames are safe from the camera.
pub fn Mirror.is_kept(self, attempt: Attempt) -> Bool {
  claim result == (@latest == attempt or @replaying() == attempt or @favorites.has(attempt))

  is_held(attempt, @latest, @playing, @favorites)
}

fn keep_attempt(edit pool: Pool, moving: Span, earliest: Int, plan: setup.Plan) -> Attempt {
  proved require 0 <= earliest <= moving.start and moving.end <= pool.recorded
  proved require pool.oldest <= max(earliest, moving.end - plan.clip_size())

  attempt = Attempt.around(moving, earliest, plan)
  pool.keep(attempt.span)
  attempt
}

fn is_held(attempt: Attempt, latest: Attempt?, playing: Replay?, favorites: [Attempt]) -> Bool {
  latest == attempt or playing?.attempt == attempt or favorites.has(attempt)
}

// The first frame that a later attempt could have.
fn end_of(latest: Attempt?) -> Int {
  claim result == if latest is some(attempt) { attempt.span.end } else { 0 }

  latest?.span.end else 0
}

// A slow hand changes too few pixels from one frame to the next, so the newest frame is compared
// with the one from the start of the pause as well. A sway adds up in the same way, so that
// comparison allows for one.
fn newest_movement(pool: Pool, still_since: Int, gauge: Gauge) -> Int {
  proved require pool.frame_size == gauge.width * gauge.height
  proved require pool.recorded < 2 or pool.oldest <= still_since <= pool.recorded - 2

  claim never panics
  claim never allocates
  claim result
    == if pool.recorded < 2 {
      0
    } else {
      newest = pool.filmed[pool.recorded - 1]
      max(
        changes(pool.filmed[pool.recorded - 2], newest, gauge.noise, newest.size),
        gauge.strays(pool.filmed[still_since], newest, gauge.height),
      )
    }

  if pool.recorded < 2 { return 0 }
  newest = pool.pixels(pool.recorded - 1) else panic("the ring has the last two frames")
  before = pool.pixels(pool.recorded - 2) else panic("the ring has the last two frames")
  sudden = changed_pixels(before, newest, gauge.noise)
  proof strays_are_changes(gauge, before, newest, gauge.height)
  if still_since == pool.recorded - 2 { return sudden }
  pose = pool.pixels(still_since) else panic("the ring has the whole pause")
  max(sudden, gauge.strayed_pixels(pose, newest))
}

// How many pixels differ between two frames. The first frame has nothing to differ from.
spec fn Mirror.changes_between(self, earlier: Int, later: Int) -> Int {
  if not 0 <= earlier < later < @pool.filmed.size { return 0 }
  changes(@pool.filmed[earlier], @pool.filmed[later], @plan.gauge.noise, @pool.filmed[later].size)
}

// How many differ by more than a sway explains.
spec fn Mirror.strays_between(self, earlier: Int, later: Int) -> Int {
  if not 0 <= earlier < later < @pool.filmed.size { return 0 }
  @plan.gauge.strays(@pool.filmed[earlier], @pool.filmed[later], @plan.gauge.height)
}

// Whether two frames are too alike, but for a sway, to count as movement.
spec fn Mirror.looks_like(self, earlier: Int, later: Int) -> Bool {
  @strays_between(earlier, later) < @plan.min_movement
}

// Whether every frame after this one looks like it.
spec fn Mirror.stays_put(self, since: Int) -> Bool {
  every later in since + 1..@pool.recorded { @looks_like(since, later) }
}

spec fn Mirror.is_in_twitch(self, number: Int) -> Bool {
  @detector.is_in_twitch(number, @plan.shortest_attempt)
}

spec fn Mirror.has_only_twitches(self, start: Int, end: Int) -> Bool {
  @detector.has_only_twitches(start, end, @plan.shortest_attempt)
}

internal spec fn Mirror.frame_size(self) -> Int { @pool.frame_size }

// Every picture so far, whether or not it's still in the pool.
internal spec fn Mirror.filmed(self) -> [List<u8>] { @pool.filmed }

// What a frame showed when it was filmed or imported.
internal spec fn Mirror.picture(self, number: Int) -> [u8] { @pool.picture(number) }

// How many frames the kept attempts have, counting each attempt once.
spec fn frames_held(latest: Attempt?, replayed: Attempt?, favorites: [Attempt]) -> Int {
  total_frames(favorites)
    + unsaved_size(latest, favorites)
    + if replayed == latest { 0 } else { unsaved_size(replayed, favorites) }
}

spec fn unsaved_size(attempt: Attempt?, favorites: [Attempt]) -> Int {
  if attempt is some(kept) and not favorites.has(kept) {
    kept.span.end - kept.span.start
  } else {
    0
  }
}
