import mirror { Mirror }
import ./helpers/letters { record_all, tiny, tiny_film }
import ./helpers/signs { exported, mum, unnamed }

test "an attempt is exported with its name, if it has one" {
  var practice = Mirror.new(tiny)
  events = record_all(edit practice, tiny_film)
  attempt = try practice.latest
  expect events[5] == :finished(attempt)
  expect attempt.frame(0)?.number == 1 and attempt.size() == 3
  expect exported(practice, attempt) == unnamed() and unnamed().size == 56

  practice.save(attempt)
  practice.set_name(attempt, "MUM")
  expect exported(practice, attempt) == mum() and mum().size == 59
}

test "an attempt that's only kept by a replay can be exported, until that stops" {
  var practice = Mirror.new(tiny)
  _ = record_all(edit practice, tiny_film)
  attempt = try practice.latest
  practice.replay(attempt)
  _ = record_all(edit practice, tiny_film)
  expect practice.latest != attempt and exported(practice, attempt) == unnamed()

  practice.stop_replay()
  var pieces = 0
  expect practice.export_sign(attempt, _ => { pieces += 1 }) fails :not_kept
  expect pieces == 0
}

data DiskFull {}

test "a writer's failure is passed on, and ends the export" {
  var practice = Mirror.new(tiny)
  _ = record_all(edit practice, tiny_film)
  attempt = try practice.latest
  practice.save(attempt)
  practice.set_name(attempt, "MUM")

  var pieces = 0
  failing_piece = each(1..=6)
  expect practice.export_sign(attempt, _ => {
    pieces += 1
    if pieces == failing_piece { fail DiskFull {} }
  }) fails DiskFull {}

  expect pieces == failing_piece and exported(practice, attempt) == mum()
}
