// Which of several functions of one name are overridden by none of the others.
part of library

// Adds a type and its ancestors to a set that already has the ancestors of all that's in it.
pub fn Library.add_with_ancestors(self, edit seen: Set<Id>, from: Id) {
  var at = seen.size
  seen.add(from)
  while at < seen.size {
    for parent in @declarations[seen.key_at(at)].parents { seen.add(parent) }
    at += 1
  }
}

// Returns those of the functions that an earlier one overrides.
fn Library.overridden_by_earlier(self, functions: [Id]) -> Set<Id> {
  var seen = Set<Id>(), found = Set<Id>()
  for at, function in functions {
    if seen.has(@owner(function)) {
      found.add(function)
    } else if at + 1 < functions.size {
      @add_with_ancestors(edit seen, @owner(function))
    }
  }

  found
}

// Of functions that have one name, returns those that no other of them overrides, in the same
// order.
pub fn Library.current(self, functions: [Id]) -> List<Id> {
  // Searching in each direction keeps a function on a cycle from overriding itself.
  by_earlier = @overridden_by_earlier(functions)
  by_later = @overridden_by_earlier(functions.reversed())
  functions.filter(function => not by_earlier.has(function) and not by_later.has(function))
}
