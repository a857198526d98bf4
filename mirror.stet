// A practice mirror for sign language. It finds each attempt from the movement in a camera's
// frames, and replays it while the camera keeps recording.

pub module

must only panic explicitly

import ./attempt as handles
import ./detector { Detector, Span }
import ./movement { changed_pixels }
import ./pool { Pool }
import ./replay as playback { Replay }
import ./settings as setup

pub type Attempt = handles.Attempt
pub type BadSettings = setup.BadSettings
pub type Frame = handles.Frame
pub type Settings = setup.Settings
pub type Speed = playback.Speed
pub type View = playback.View

// What the newest frame showed.
pub type Event =
  | waiting
  // An attempt is under way, or has paused for less than the hold.
  | signing
  | finished(Attempt)
  // It finished, but outlasted `longest_attempt`, so its beginning may be missing.
  | too_long(Attempt)

// A call that's refused changes nothing.
pub type Refusal =
  // Only the latest attempt, the one that's being replayed and the favorites are kept.
  | not_kept
  | not_a_favorite
  // A favorite can't be forgotten while a replay has it beside an attempt.
  | beside_replay
  // Saving would leave live recording short by this many frames.
  | no_room(Int)

Refusal is Shown {
  fn text(self) -> Text {
    match self {
      :not_kept => "that attempt is no longer kept"
      :not_a_favorite => "that attempt isn't a favorite"
      :beside_replay => "that favorite is beside the attempt that's being replayed"
      :no_room(frames) =>
        "saving would leave live recording {frames.with_noun("frame", "frames")} short"
    }
  }
}

// Owns every frame. Use a handle only with the mirror that it came from.
pub unique type Mirror {
  plan: setup.Plan,
  pool: Pool,
  detector: Detector,

  // How many pixels changed in the newest frame. It can drive a meter for choosing `min_movement`.
  pub readonly movement: Int = 0,

  // The attempt that finished last. It's kept until the next one finishes.
  pub readonly latest: Attempt? = none,
  playing: Replay? = none,

  // In the order that they were saved.
  pub readonly favorites: List<Attempt> = [],
}

// Allocates the whole pool.
pub fn Mirror.new(settings: Settings) -> Mirror fails BadSettings {
  plan = settings.plan()
  Mirror {
    plan,
    pool: Pool.new(plan.pool_frames, plan.frame_size),
    detector: Detector.new(plan.hold),
  }
}

// Records one frame. `capture` is lent a buffer from the pool, and has to write all of it. If that
// fails, its failure is passed on and nothing is recorded.
pub fn Mirror.record<E>(edit self, capture: fn(edit [u8]) fails E) -> Event fails E {
  claim never allocates

  @pool.record(capture)
  @movement = @newest_movement()
  match @detector.observe(@movement >= @plan.min_movement) {
    some(movement) => @finish_attempt(movement)
    none => if @detector.attempt is none { :waiting } else { :signing }
  }
}

// The newest frame, for a live picture.
pub fn Mirror.live(self) -> Frame? {
  if @pool.recorded > 0 { Frame { number: @pool.recorded - 1 } } else { none }
}

// Lends a frame's pixels without copying them, or returns none if the frame is no longer in the
// pool.
pub fn Mirror.pixels(self, frame: Frame) -> [u8]? { @pool.pixels(frame.number) }

// Whether an attempt's frames are safe from the camera.
pub fn Mirror.is_kept(self, attempt: Attempt) -> Bool {
  @latest == attempt or @replaying() == attempt or @favorites.has(attempt)
}

// Starts to replay an attempt from its beginning, in place of any other replay. Its frames are kept
// until the replay is stopped or replaced, even once it's over, so it can still be watched again.
// A favorite can play beside it, with their first movements lined up.
pub fn Mirror.replay(edit self, attempt: Attempt, speed: Speed = 100, beside: Attempt? = none)
    fails Refusal {
  claim never allocates

  if not @is_kept(attempt) { fail :not_kept }
  if beside is some(favorite) and not @favorites.has(favorite) { fail :not_a_favorite }
  @set_replay(Replay.new(attempt, beside, speed))
}

pub fn Mirror.replaying(self) -> Attempt? { @playing?.attempt }

// Returns what the replay shows next, or none if it's over or there isn't one. Call it once for
// each frame that the camera takes. To pause, don't call it.
pub fn Mirror.next_view(edit self) -> View? {
  claim never allocates

  edit replay = try @playing
  replay.next()
}

// Changes the speed of the replay, if there is one, from where it has got to.
pub fn Mirror.set_speed(edit self, speed: Speed) {
  if edit @playing is some(replay) { replay.speed = speed }
}

pub fn Mirror.stop_replay(edit self) { @set_replay(none) }

// Keeps an attempt until it's forgotten. Saving it a second time does nothing.
pub fn Mirror.save(edit self, attempt: Attempt) fails Refusal {
  if not @is_kept(attempt) { fail :not_kept }
  if @favorites.has(attempt) { return }
  room = @room_to_save()
  if attempt.size() > room { fail :no_room(attempt.size() - room) }
  @favorites.push(attempt)
}

// How many more frames can be saved.
pub fn Mirror.room_to_save(self) -> Int {
  @plan.room_for_favorites() - @favorites.sum(favorite => favorite.size())
}

// Gives a favorite's room back. If it's the latest attempt, or is being replayed, it's still kept
// as that.
pub fn Mirror.forget(edit self, favorite: Attempt) fails Refusal {
  claim never allocates

  at = @favorites.find(favorite) else fail :not_a_favorite
  if @playing is some(replay) and replay.beside == favorite { fail :beside_replay }
  _ = @favorites.remove(at)
  @release_unless_kept(favorite)
}

fn Mirror.set_replay(edit self, replay: Replay?) {
  previous = @replaying()
  @playing = replay
  @release_unless_kept(previous)
}

fn Mirror.release_unless_kept(edit self, candidate: Attempt?) {
  if candidate is some(attempt) and not @is_kept(attempt) { @pool.release(attempt.span) }
}

fn Mirror.newest_movement(self) -> Int {
  if @pool.recorded < 2 { return 0 }
  before = @pool.pixels(@pool.recorded - 2) else panic("the ring has the last two frames")
  after = @pool.pixels(@pool.recorded - 1) else panic("the ring has the last two frames")
  changed_pixels(before, after, @plan.noise)
}

fn Mirror.finish_attempt(edit self, movement: Span) -> Event {
  attempt = Attempt.around(movement, @latest?.span.end else 0, @plan)
  @pool.keep(attempt.span)
  previous = replace(edit @latest, attempt)
  @release_unless_kept(previous)
  if movement.size() > @plan.longest_attempt { :too_long(attempt) } else { :finished(attempt) }
}
