// Compares a mirror with a model that never forgets a frame, and so has no pool to get wrong.

import mirror { Attempt, BadSettings, Event, Mirror, Refusal, Settings, Speed }
import random
import ./helpers/signs { bring_in, exported }
import ./helpers/marks { contents, film_frame, shown, small }

type Few = Int where 0 <= it <= 9
type Short = Int where 1 <= it <= 4

const some_names: List<Text> = ["", "MUM", "mum", "DAD"]

// A pick counts back from the newest attempt, or along the favorites, the stored signs or the
// names.
type Step =
  | sign(Few, Few)
  | watch(Few)
  | replay(Few, Speed)
  | compare(Few, Speed, Few)
  | stop
  | save(Few)
  | forget(Few)
  | name(Few, Few)
  | store(Few)
  | bring_back(Few, Few?, Damage?)
  | set_hold(Few)

// Either is a count of bytes back from the end. Every sign has that many after its name.
type Damage = cut(Short) | changed(Short)

// An imported take's frames are the numbers that they had when they were filmed.
type Take { handle: Attempt, frames: List<Int>, first_movement: Int, name: Text? = none }

type Stored { taken: Take, bytes: List<u8> }

type Model {
  settings: Settings,
  moved: List<Bool> = [],
  takes: List<Take> = [],
  stored: List<Stored> = [],

  // How many frames had been filmed when a movement last ended, whether or not it was an attempt.
  settled: Int = 0,

  // These are positions in `takes`.
  latest: Int? = none,
  favorites: List<Int> = [],
  replayed: Int? = none,
  beside: Int? = none,

  // The frames that the rest of the replay should show.
  views: Deque<(Int, Int?)> = Deque(),
}

fn Model.film(edit self, edit practice: Mirror, is_moving: Bool) {
  expect practice.has_moved_too_long() == @has_moved_too_long()
  event = film_frame(edit practice, is_moving)
  @moved.push(is_moving and not @moved.is_empty())

  earliest = if @latest.map(at => @takes[at]) is some(previous) {
    previous.frames[0] + previous.frames.size
  } else {
    0
  }

  movements = numbers(@settled, @moved.size).filter(i => @moved[i])
  if movements.is_empty() {
    expect event == :waiting
    return
  }

  (first, end) = (movements[0], movements[movements.size - 1] + 1)
  if 1s * (@moved.size - end) < @settings.hold {
    expect event == :signing
    return
  }

  @settled = @moved.size
  if 1s * (end - first) < @settings.shortest_attempt {
    expect event == :too_short
    return
  }

  handle = practice.latest else panic("an attempt should have finished")
  (lead_in, longest) = (@settings.lead_in.seconds(), @settings.longest_attempt.seconds())
  expect event
    == if end - first > longest { Event.too_long(handle) } else { Event.finished(handle) }
  frames = numbers(max(first - lead_in, earliest), end)
  kept = frames.last_items(lead_in + longest)
  @latest = @takes.size
  @takes.push(Take { handle, frames: kept, first_movement: max(first, kept[0]) })
}

fn Model.has_moved_too_long(self) -> Bool {
  numbers(@settled, @moved.size).filter(i => @moved[i]) is [first, .., latest]
    and 1s * (latest - first + 1) > @settings.longest_attempt
}

fn Model.is_kept(self, at: Int) -> Bool { @latest == at or @replayed == at or @favorites.has(at) }

fn Model.replay(edit self, edit practice: Mirror, at: Int, speed: Speed, beside: Int?) {
  refusal =
    refusal_of(() => practice.replay(@takes[at].handle, speed, beside.map(i => @takes[i].handle)))
  expect refusal == if @is_kept(at) { none } else { some(Refusal.not_kept) }
  if refusal is not none { return }

  (@replayed, @beside, @views) = (at, beside, Deque())
  (left, right) = (@takes[at], @takes[beside else at])
  (left_frames, right_frames) = (padded(left, right), padded(right, left))
  var tick = 0
  while left_frames.get(tick * speed / 100) is some(frame) {
    @views.push_back((frame, beside.map(_ => right_frames[tick * speed / 100])))
    tick += 1
  }
}

// Repeats a take's first and last frames until it lines up with another.
fn padded(side: Take, other: Take) -> List<Int> {
  var frames = copy side.frames
  for _ in side.first_movement - side.frames[0]..other.first_movement - other.frames[0] {
    frames.insert(0, side.frames[0])
  }

  for _ in side.frames.count(i => i >= side.first_movement)..other.frames.count(
    i => i >= other.first_movement
  ) {
    frames.push(side.frames[side.frames.size - 1])
  }

  frames
}

fn Model.save(edit self, edit practice: Mirror, at: Int) {
  refusal = refusal_of(() => practice.save(@takes[at].handle))
  short = @short_by(@takes[at])
  if not @is_kept(at) {
    expect refusal == :not_kept
  } else if short > 0 and not @favorites.has(at) {
    expect refusal == :no_room(short)
  } else {
    expect refusal is none
    @favorites.push_unique(at)
  }
}

// How many frames live recording would lack if this were a favorite too.
fn Model.short_by(self, taken: Take) -> Int {
  @pool_needed(@settings.hold.seconds()) + taken.frames.size - @settings.pool_frames
}

// The frames that the favorites and live recording need. A pause that has begun takes at least one
// more frame to end a movement, whatever the hold.
fn Model.pool_needed(self, hold: Int) -> Int {
  clip = (@settings.lead_in + @settings.longest_attempt).seconds()
  last_moved = numbers(@settled, @moved.size).last_where(i => @moved[i])
  closing_pause = if last_moved is some(frame) { max(hold, @moved.size - frame) } else { hold }
  3 * clip + closing_pause + 1 + @favorites.sum(i => @takes[i].frames.size)
}

fn Model.set_hold(edit self, edit practice: Mirror, hold: Int) {
  refusal = refusal_of(() => practice.set_hold(1s * hold))
  live_frames = @pool_needed(hold) - @favorites.sum(i => @takes[i].frames.size)
  if hold <= 0 {
    expect refusal == BadSettings.out_of_range("hold")
  } else if live_frames > @settings.pool_frames {
    expect refusal == BadSettings.pool_too_small(live_frames)
    expect refusal
      == refusal_of(() => { _ = Mirror.new(Settings { ..@settings, hold: 1s * hold }) })
  } else if @pool_needed(hold) > @settings.pool_frames {
    expect refusal == BadSettings.favorites_in_the_way(@pool_needed(hold) - @settings.pool_frames)
  } else {
    expect refusal is none
    @settings.hold = 1s * hold
  }
}

fn Model.forget(edit self, edit practice: Mirror, at: Int) {
  refusal = refusal_of(() => practice.forget(@takes[at].handle))
  expect refusal == if @beside == at { some(Refusal.beside_replay) } else { none }
  if refusal is not none { return }
  @favorites.retain(i => i != at)
  @takes[at].name = none
}

fn Model.name(edit self, edit practice: Mirror, at: Int, name: Str) {
  refusal = refusal_of(() => practice.set_name(@takes[at].handle, name))
  if not @favorites.has(at) {
    expect refusal == :not_a_favorite
  } else if name == "" {
    expect refusal == :bad_name
  } else if @favorites.any(i => i != at and @takes[i].name == name) {
    expect refusal == :name_taken
  } else {
    expect refusal is none
    @takes[at].name = name
  }
}

fn Model.store(edit self, practice: Mirror, at: Int) {
  taken = @takes[at]
  refusal =
    refusal_of(() => @stored.push(Stored { taken, bytes: exported(practice, taken.handle) }))
  expect refusal == if @is_kept(at) { none } else { some(Refusal.not_kept) }
}

fn Model.bring_back(edit self, edit practice: Mirror, sign: Stored, given: Text?, damage: Damage?) {
  var bytes = copy sign.bytes, handles = List<Attempt>()
  if damage is some(:cut(count)) { bytes.truncate(bytes.size - count) }
  if damage is some(:changed(count)) { bytes[bytes.size - 2 - count] ^= 1 }

  refusal = refusal_of(() => handles.push(bring_in(edit practice, bytes, given)))
  name = given else sign.taken.name
  if name == "" {
    expect refusal == :bad_name
  } else if name is not none and @favorites.any(i => @takes[i].name == name) {
    expect refusal == :name_taken
  } else if @short_by(sign.taken) > 0 {
    expect refusal == :no_room(@short_by(sign.taken))
  } else if damage is not none {
    expect refusal == :damaged
  } else {
    expect refusal is none
    if given is none { expect exported(practice, handles[0]) == bytes }
    @favorites.push(@takes.size)
    @takes.push(Take { ..sign.taken, handle: handles[0], name })
  }
}

fn Model.take_step(edit self, edit practice: Mirror, step: Step) {
  match step {
    :sign(moving, still) => for i in 0..moving + still { @film(edit practice, i < moving) }
    :watch(ticks) => for _ in 0..ticks {
      seen = practice.next_view().map(view => {
        (
          shown(practice, view.attempt) else -1,
          view.favorite.map(frame => shown(practice, frame) else -1),
        )
      })

      expect seen == @views.pop_front()
    }
    :replay(pick, speed) => if @recent(pick) is some(at) { @replay(edit practice, at, speed, none) }
    :compare(pick, speed, other) => if @recent(pick) is some(at) {
      @replay(edit practice, at, speed, @favorite(other))
    }
    :stop => {
      practice.stop_replay()
      (@replayed, @beside, @views) = (none, none, Deque())
    }
    :save(pick) => if @recent(pick) is some(at) { @save(edit practice, at) }
    :forget(pick) => if @favorite(pick) is some(at) { @forget(edit practice, at) }
    :name(pick, name) => if @recent(pick) is some(at) { @name(edit practice, at, name_for(name)) }
    :store(pick) => if @recent(pick) is some(at) { @store(practice, at) }
    :bring_back(pick, name, damage) => if not @stored.is_empty() {
      @bring_back(edit practice, @stored[pick % @stored.size], name.map(name_for), damage)
    }
    :set_hold(hold) => @set_hold(edit practice, hold)
  }

  expect practice.room_to_save() == @settings.pool_frames - @pool_needed(@settings.hold.seconds())
  expect practice.has_moved_too_long() == @has_moved_too_long()
  expect practice.latest == @latest.map(at => @takes[at].handle)
  if practice.live() is some(frame) { expect shown(practice, frame) == @moved.size - 1 }
  expect practice.favorites == @favorites.map(at => @takes[at].handle)
  for at, taken in @takes {
    expect practice.is_kept(taken.handle) == @is_kept(at)
    expect contents(practice, taken.handle) == if @is_kept(at) { taken.frames } else { [] }
    expect practice.name_of(taken.handle) == taken.name
  }

  for name in some_names {
    expect practice.favorite_named(name) == @takes.first_where(taken => taken.name == name)?.handle
  }
}

fn name_for(pick: Few) -> Text { some_names[pick % some_names.size] }

fn Model.recent(self, pick: Few) -> Int? {
  if @takes.is_empty() { none } else { max(@takes.size - 1 - pick / 3, 0) }
}

fn Model.favorite(self, pick: Few) -> Int? {
  if @favorites.is_empty() { none } else { @favorites[pick % @favorites.size] }
}

fn numbers(start: Int, end: Int) -> List<Int> { List.filled_by(end - start, i => start + i) }

fn refusal_of<E>(call: fn() fails E) -> E? {
  call() catch refusal { return refusal }
  none
}

fn run(hold: Int, lead_in: Int, shortest: Int, longest: Int, spare: Int, steps: [Step]) -> Model {
  settings = Settings {
    ..small,
    hold: 1s * hold,
    lead_in: 1s * lead_in,
    shortest_attempt: 1s * shortest,
    longest_attempt: 1s * longest,
    pool_frames: 3 * (lead_in + longest) + hold + 1 + spare,
  }

  var practice = Mirror.new(settings), model = Model { settings }
  for step in steps { model.take_step(edit practice, step) }
  model
}

test "it agrees with the model" (
  hold: Short,
  lead_in: Few,
  shortest: Few,
  longest: Short,
  spare: Few,
  steps: List<Step>,
) {
  _ = run(hold, lead_in, shortest % (longest + 1), longest, 2 * spare, steps)
}

// The kinds of step that a long session draws from. One that's listed twice is twice as likely.
type Kind =
  | sign
  | watch
  | replay
  | compare
  | stop
  | save
  | forget
  | name
  | store
  | bring_back
  | bring_back_renamed
  | bring_back_damaged
  | set_hold

const practicing: List<Kind> = [
  :sign,
  :sign,
  :sign,
  :sign,
  :watch,
  :watch,
  :replay,
  :compare,
  :stop,
  :save,
  :save,
  :forget,
]

// Imports fill the favorites' room sooner, so these forget more.
const keeping_signs: List<Kind> = [
  :forget,
  :name,
  :store,
  :bring_back,
  :bring_back_renamed,
  :bring_back_damaged,
]

const changing_the_hold: List<Kind> = [:set_hold, :set_hold, :set_hold, :set_hold]

fn random_step(edit rng: random.Rng, kinds: [Kind]) -> Step {
  (a, b, speed) = (Few(rng.below(10)), Few(rng.below(10)), Speed(30 + rng.below(71)))
  match kinds[rng.below(kinds.size)] {
    :sign => :sign(a, b)
    :watch => :watch(a)
    :replay => :replay(a, speed)
    :compare => :compare(a, speed, b)
    :stop => :stop
    :save => :save(a)
    :forget => :forget(a)
    :name => :name(a, b)
    :store => :store(a)
    :bring_back => :bring_back(a, none, none)
    :bring_back_renamed => :bring_back(a, b, none)
    :bring_back_damaged =>
      :bring_back(a, none, if b < 5 { :cut(1 + b % 4) } else { :changed(1 + b % 4) })
    :set_hold => :set_hold(a)
  }
}

// Generated lists are short, and seldom take the ring round while the pool is full.
test "it agrees with the model through long sessions" {
  (seed, shortest) = (each(0..24), each(0, 3))
  (kinds, length) = each(
    (practicing, 400),
    (practicing + keeping_signs, 600),
    (practicing + keeping_signs + changing_the_hold, 1000),
  )

  var rng = random.new(seed)
  steps = List.filled_by(length, _ => random_step(edit rng, kinds))
  model = run(hold: 1 + seed % 4, lead_in: seed % 3 * 2, shortest, longest: 6, spare: seed, steps)
  expect model.takes.size > 40
}
