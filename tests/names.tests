import mirror { Attempt, Mirror }
import ./helpers/marks { film, small }

fn new_favorite(edit practice: Mirror) -> Attempt {
  attempt = film(edit practice, "...x...")[0]
  practice.save(attempt)
  attempt
}

test "a favorite starts unnamed, and can be named, renamed and found" {
  var practice = Mirror.new(small)
  favorite = new_favorite(edit practice)
  expect practice.name_of(favorite) is none and practice.favorite_named("") is none

  practice.set_name(favorite, "MUM")
  practice.save(favorite)
  expect practice.name_of(favorite) == "MUM" and practice.favorite_named("MUM") == favorite

  practice.set_name(favorite, "MOTHER")
  expect practice.favorite_named("MOTHER") == favorite and practice.favorite_named("MUM") is none
}

test "names are compared exactly" {
  var practice = Mirror.new(small)
  (first, second) = (new_favorite(edit practice), new_favorite(edit practice))
  practice.set_name(first, "café")
  name = each("CAFÉ", "café ", "caf", "cafe\u{301}")
  expect practice.favorite_named(name) is none
  practice.set_name(second, name)
  expect practice.favorite_named(name) == second and practice.favorite_named("café") == first
}

test "naming is refused for a non-favorite, then a bad name, then a taken one" {
  var practice = Mirror.new(small)
  (first, second) = (new_favorite(edit practice), new_favorite(edit practice))
  practice.set_name(first, "MUM")
  practice.set_name(second, "x".repeat(100))
  unsaved = film(edit practice, "x...")[0]
  expect practice.set_name(unsaved, each("DAD", "", "MUM")) fails :not_a_favorite
  expect practice.set_name(second, each("", "x".repeat(101))) fails :bad_name
  expect practice.set_name(second, "MUM") fails :name_taken
  expect practice.name_of(second) == "x".repeat(100) and practice.name_of(unsaved) is none

  // A favorite's own name isn't taken.
  practice.set_name(first, "MUM")
}

test "forgetting a favorite frees its name, even if it's still kept" {
  var practice = Mirror.new(small)
  (first, latest) = (new_favorite(edit practice), new_favorite(edit practice))
  practice.set_name(latest, "MUM")
  practice.forget(latest)
  expect practice.is_kept(latest) and practice.favorite_named("MUM") is none

  practice.set_name(first, "MUM")
  practice.save(latest)
  expect practice.name_of(latest) is none and practice.favorite_named("MUM") == first
}

test "a favorite that can't be forgotten keeps its name" {
  var practice = Mirror.new(small)
  favorite = new_favorite(edit practice)
  practice.set_name(favorite, "MUM")
  practice.replay(favorite, beside: favorite)
  expect practice.forget(favorite) fails :beside_replay
  expect practice.name_of(favorite) == "MUM"
}
