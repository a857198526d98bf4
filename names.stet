// What the favorites are called.

must only panic explicitly

import ./attempt { Attempt }

internal const max_name_size = 100

// Its size is in bytes, and it's compared exactly.
internal type Name = Text where 1 <= it.size <= max_name_size

internal type Names { names: Map<Attempt, Name> = Map() }
  // No two favorites have the same name.
  claim every a: Attempt {
    every b: Attempt {
      if a != b and @names.has(a) { @names.get(a) != @names.get(b) }
    }
  }

internal fn Names.new() -> Names { Names {} }

internal fn Names.get(self, favorite: Attempt) -> Str? { @names.get(favorite) }

internal fn Names.find(self, name: Str) -> Attempt? {
  claim every favorite: Attempt { (result == favorite) == (@get(favorite) == name) }

  for favorite, given in @names {
    if given == name { return favorite }
  }

  none
}

internal fn Names.put(edit self, favorite: Attempt, take name: Name) {
  proved require every other: Attempt { other == favorite or @get(other) != name }

  @names[favorite] = name
}

internal fn Names.remove(edit self, favorite: Attempt) { _ = @names.swap_remove(favorite) }
