// Which of several functions of one name are overridden by none of the others.
part of library

// Whether this is an ancestor of the type that declares the function.
spec fn Library.is_above(self, id: Id, function: Id) -> Bool {
  @declarations.get(Int(function))?.scope is some(owner) and @descends(owner, id)
}

// Whether one function overrides another, given that they have the same name.
spec fn Library.overrides(self, function: Id, other: Id) -> Bool {
  function != other
    and @declarations.get(Int(other))?.scope is some(owner)
    and @is_above(owner, function)
}

spec fn Library.is_current(self, function: Id, namesakes: [Id]) -> Bool {
  every other in namesakes { not @overrides(other, function) }
}

// Adds a type's ancestors to a set that already has the ancestors of all that's in it.
pub fn Library.add_ancestors(self, edit seen: Set<Id>, from: Id) {
  spec before = (old seen).keys()
  claim if @is_closed(before) {
    @is_closed(seen.keys())
      and every id: Id { seen.has(id) == (before.has(id) or @descends(from, id)) }
  }

  var at = seen.size, child = from
  loop {
    invariant before.size <= at <= seen.size and before.is_prefix_of(seen.keys())
    invariant every id in seen.keys() { before.has(id) or @descends(from, id) }
    invariant child == from or @descends(from, child)
    invariant child == from or every parent in @parents_of(from) { seen.has(parent) }
    invariant every id in seen.keys()[before.size..at] {
      id == child or every parent in @parents_of(id) { seen.has(parent) }
    }

    proof parents_are_ancestors(self, from, child)
    seen.extend(@declarations[child].parents)
    if at == seen.size { break }
    child = seen.key_at(at)
    at += 1
  }

  prove if @is_closed(before) {
    every id: Id {
      if @descends(from, id) { seen.has(id) }
    }
  } by {
    has_ancestors(self, seen.keys(), from)
  }
}

// Returns the functions that no earlier one overrides, and the ancestors of all their types.
fn Library.sift(self, namesakes: [Id]) -> (Set<Id>, Set<Id>) {
  claim @has_sifted(namesakes, namesakes.size, result.0, result.1)

  var kept = Set<Id>(), above = Set<Id>()
  above.reserve(namesakes.size)
  for at, function in namesakes {
    invariant @is_closed(above.keys()) and @has_sifted(namesakes, at, kept, above)

    owner = @owner(function)
    if above.has(owner) {
      proof has_ancestors(self, above.keys(), owner)
    } else {
      kept.add(function)
      @add_ancestors(edit above, owner)
    }
  }

  (kept, above)
}

// Of functions that have one name, returns those that no other of them overrides, in the same
// order.
pub fn Library.current(self, namesakes: [Id]) -> List<Id> {
  claim if namesakes.all_distinct(each => each) {
    result == namesakes.filter(function => @is_current(function, namesakes))
  }

  if namesakes.size < 2 { return copy namesakes }
  (kept, above) = @sift(namesakes)
  if not kept.any(function => above.has(@owner(function))) {
    prove every function in namesakes {
      if namesakes.all_distinct(each => each) {
        kept.has(function) == @is_current(function, namesakes)
      }
    }

    return namesakes.filter(function => kept.has(function))
  }

  // In a lineage, only a cycle puts one of those above a later one, or above itself. A search from
  // the other end tells which.
  (from_the_end, _) = @sift(namesakes.reversed())
  proof sifting_back_finds_later(self, namesakes, from_the_end)
  prove every function in namesakes {
    if namesakes.all_distinct(each => each) {
      (kept.has(function) and from_the_end.has(function)) == @is_current(function, namesakes)
    }
  }

  namesakes.filter(function => kept.has(function) and from_the_end.has(function))
}
