import mirror { Mirror, Settings }
import ./helpers/filming { Unplugged }
import ./helpers/letters { show, tiny }
import ./helpers/marks { contents, film, film_frame, shown, small }

test "an attempt runs from its lead-in to its last movement, across a short pause" {
  var practice = Mirror.new(small)
  expect film(edit practice, ".....x..x.").is_empty()
  expect film_frame(edit practice, false) == :signing
  attempt = film(edit practice, ".")[0]
  expect contents(practice, attempt) == [3, 4, 5, 6, 7, 8] and attempt.lead_in == 2
  expect attempt.frame(each(-1, 6)) is none
  expect practice.latest == attempt and film_frame(edit practice, false) == :waiting
}

test "the first frame isn't a movement, however bright it is" {
  var practice = Mirror.new(small)
  expect practice.live() is none
  expect film_frame(edit practice, true) == :waiting and practice.movement == 0
}

test "a frame moves once min_movement pixels change" {
  var practice = Mirror.new(Settings { ..small, min_movement: 2 })
  _ = practice.record((edit pixels) => pixels.copy_from([0, 0, 0]))
  expect practice.record((edit pixels) => pixels.copy_from([128, 127, 0])) == :waiting
  expect practice.movement == 1
  expect practice.record((edit pixels) => pixels.copy_from([0, 255, 0])) == :signing
  expect practice.movement == 2
}

// Films frames of one pixel, with a noise of 10 and a hold of 3. Returns the movement in each.
fn movements(shades: [u8]) -> List<Int> {
  var practice = Mirror.new(Settings { ..small, width: 1, noise: 10 })
  shades.map(shade => {
    _ = practice.record((edit pixels) => pixels.fill(shade))
    practice.movement
  })
}

test "small changes add up to a movement, but only within the hold" {
  expect movements([0, 4, 8, 12, 16, 20, 24]) == [0, 0, 0, 1, 0, 0, 1]
  expect movements([0, 3, 6, 9, 12, 15, 18, 21]) == [0, 0, 0, 0, 0, 0, 0, 0]
}

test "a tremble moves, though it never strays far from where the pause began" {
  expect movements([0, 100, 106, 94]) == [0, 1, 0, 1]
}

test "a lead-in stops at the first frame, and at the attempt before" {
  var practice = Mirror.new(Settings { ..small, hold: 1s })
  first = film(edit practice, ".x.")[0]
  expect contents(practice, first) == [0, 1]
  second = film(edit practice, "x.")[0]
  expect contents(practice, second) == [2, 3]
}

test "the latest attempt is kept until the next one finishes" {
  var practice = Mirror.new(small)
  first = film(edit practice, "...xx" + ".".repeat(100) + "x".repeat(100))[0]
  expect contents(practice, first) == [1, 2, 3, 4]
  _ = film(edit practice, "...")
  expect contents(practice, first).is_empty()
}

test "an old handle finds nothing, and not the frame that took its place" {
  var practice = Mirror.new(small)
  _ = film(edit practice, "..")
  frame = try practice.live()
  expect shown(practice, frame) == 1
  _ = film(edit practice, ".".repeat(38))
  expect practice.pixels(frame) is none
}

test "a frame that the camera fails to finish isn't part of anything" {
  var practice = Mirror.new(small)
  _ = film(edit practice, "...x..")
  expect practice.record((edit pixels) => {
    pixels.fill(200)
    fail Unplugged {}
  }) fails Unplugged {}

  attempt = film(edit practice, "x...")[0]
  expect contents(practice, attempt) == [1, 2, 3, 4, 5, 6]
}

test "frames that fail before the first one leave no live picture, and take no number" {
  var practice = Mirror.new(tiny)
  for _ in 0..2 {
    expect practice.record((edit _) => fail Unplugged {}) fails Unplugged {}
  }

  expect practice.live() is none
  expect show(edit practice, "BB") == [:waiting, :waiting] and practice.live()?.number == 1
}
