// Names the favorites, and finds them by name.

part of mirror

// Names a favorite, or renames it.
pub fn Mirror.set_name(edit self, favorite: Attempt, name: Str) fails Refusal {
  claim if not (old @favorites).has(favorite) {
    fails :not_a_favorite
  } else if not 1 <= name.size <= 100 {
    fails :bad_name
  } else if (old self).favorite_named(name) is some(other) and other != favorite {
    fails :name_taken
  } else {
    succeeds and @name_of(favorite) == name
  }

  claim if fails { identical(self, old self) }
  claim every other: Attempt {
    other == favorite or @name_of(other) == (old self).name_of(other)
  }

  if not @favorites.has(favorite) { fail :not_a_favorite }
  if @name_of(favorite) == name { return }
  @names.put(favorite, @free_name(name))
}

// Returns none unless it's a favorite that has a name.
pub fn Mirror.name_of(self, favorite: Attempt) -> Str? { @names.get(favorite) }

pub fn Mirror.favorite_named(self, name: Str) -> Attempt? {
  claim every attempt: Attempt {
    (result == attempt) == (@favorites.has(attempt) and @name_of(attempt) == name)
  }

  @names.find(name)
}

// Refuses a name that's bad, or that a favorite already has.
fn Mirror.free_name(self, name: Str) -> Name fails Refusal {
  valid = Name.of(name) else fail :bad_name
  if @names.find(name) is not none { fail :name_taken }
  valid
}
