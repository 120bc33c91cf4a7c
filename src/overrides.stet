// Which of several functions of one name are overridden by none of the others.
part of library

// Adds a type and its ancestors to a set that already has the ancestors of all that's in it.
pub fn Library.add_with_ancestors(self, edit seen: Set<Id>, from: Id) {
  var at = seen.size
  seen.add(from)
  while at < seen.size {
    for parent in @declarations[seen.key_at(at)].parents { seen.add(parent) }
    at += 1
  }
}

// Returns the functions that no earlier one overrides, and the ancestors of all their types.
fn Library.sift(self, functions: [Id]) -> (Set<Id>, Set<Id>) {
  var kept = Set<Id>(), above = Set<Id>()
  above.reserve(functions.size)
  for function in functions {
    if above.has(@owner(function)) { continue }
    kept.add(function)
    for parent in @declarations[@owner(function)].parents {
      @add_with_ancestors(edit above, parent)
    }
  }

  (kept, above)
}

// Of functions that have one name, returns those that no other of them overrides, in the same
// order.
pub fn Library.current(self, functions: [Id]) -> List<Id> {
  if functions.size < 2 { return copy functions }
  (kept, above) = @sift(functions)
  if not kept.any(function => above.has(@owner(function))) { return kept.keys() }

  // In a lineage, that takes a cycle. A function may then be overridden by a later one, or may only
  // have come back to itself.
  (kept_from_later, _) = @sift(functions.reversed())
  kept.keys().filter(function => kept_from_later.has(function))
}
