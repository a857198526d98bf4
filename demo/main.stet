// A short practice session. A learner tries the sign for "thank you" three times, and the mirror
// replays each attempt at half speed beside the first, which is saved as a favorite.

import mirror { Attempt, Frame, Mirror, Settings, View }
import ../camera { Camera, Point, at_rest }

const width = 160
const height = 120

// This pool has room for one favorite, so that the demo can show a refusal.
const settings: Settings = Settings { width, height, longest_attempt: 4s, pool_frames: 500 }

fn main() {
  var camera = Camera.new(width, height), practice = Mirror.new(settings)
  sign_thank_you(edit camera, hesitation: 0, toward: Point { x: 85, y: 60 })
  sign_thank_you(edit camera, hesitation: 20, toward: Point { x: 85, y: 60 })
  sign_thank_you(edit camera, hesitation: 0, toward: Point { x: 82, y: 22 })
  camera.pause(30)

  var ticks = 0
  while camera.frames_left() > 0 {
    match practice.record((edit pixels) => camera.capture(edit pixels)) {
      :waiting | :signing => {}
      :too_short => say(practice, "That was too short to be a sign.")
      :too_long(_) => say(practice, "That went on too long to replay whole.")
      :finished(attempt) => {
        review(edit practice, attempt)
        ticks = 0
      }
    }

    // An app would draw every view. This prints one from each replay.
    if practice.next_view() is some(view) {
      ticks += 1
      if ticks == 72 { draw(practice, view) }
    }
  }
}

// The hand goes to the chin, out, and back to rest. The hesitation at the chin is in frames.
fn sign_thank_you(edit camera: Camera, hesitation: Size, toward: Point) {
  camera.pause(20)
  camera.move_hand(Point { x: 55, y: 48 }, 12)
  camera.pause(hesitation)
  camera.move_hand(toward, 10)
  camera.move_hand(at_rest, 12)
  camera.pause(80)
}

fn review(edit practice: Mirror, attempt: Attempt) {
  say(practice, "An attempt of {attempt.size()} frames, of which {attempt.lead_in} are lead-in.")
  practice.replay(attempt, speed: 50, beside: practice.favorites.first())
  practice.save(attempt) catch refusal {
    say(practice, "Refused: {refusal}.")
    return
  }

  say(practice, "Saved as a favorite.")
}

fn say(practice: Mirror, message: Str) {
  seconds = F64(practice.live()?.number else 0) / F64(settings.frames_per_second)
  Console.print("{seconds.to_fixed(1).pad_start(4)} s  {message}")
}

const columns = 32
const rows = 12

fn draw(practice: Mirror, view: View) {
  panels = [
    ("live", practice.live()),
    ("replay", some(view.attempt)),
    ("favorite", view.favorite),
  ].filter_map(((title, frame)) => panel(practice, title, try frame))

  Console.print("")
  for row in 0..=rows {
    Console.print(panels.map(lines => lines[row]).join("|").trim_end())
  }

  Console.print("")
}

// A title, and then a frame as lines of text. It's read from right to left, as a mirror shows it.
fn panel(practice: Mirror, title: Str, frame: Frame) -> List<Text> {
  pixels = practice.pixels(frame) else panic("the live frame and the replay's are in the pool")
  var lines: List<Text> = [" {title}, frame {frame.number}".pad_end(columns)]
  for row in 0..rows {
    var line = ""
    for column in reverse 0..columns {
      (x, y) = ((2 * column + 1) * width / (2 * columns), (2 * row + 1) * height / (2 * rows))
      line.push(" .:-=+#@"[pixels[y * width + x] / 32])
    }

    lines.push(line)
  }

  lines
}
