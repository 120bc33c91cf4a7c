// Works out all that a type offers: its own functions, and those that it inherits.
import ./library { Id, Library }

// Returns each name that a scope has or inherits, in its page's order, with all the declarations of
// that name in the scope's lineage. The first of those is the one that's listed.
pub fn of(library: Library, scope: Id) -> Map<Text, List<Id>> {
  var found = Map<Text, List<Id>>()
  for owner in library.lineage(scope) {
    for name, id in library.declarations[owner].members { found.get_or_insert(name, []).push(id) }
  }

  found
}

// Returns just these names of `of`, without going through all the members of a large ancestor.
pub fn named(library: Library, scope: Id, names: Set<Text>) -> Map<Text, List<Id>> {
  var found = Map<Text, List<Id>>()
  for owner in library.lineage(scope) {
    members = library.declarations[owner].members
    ids = if names.size < members.size {
      names.filter_map(name => members.get(name)).sorted()
    } else {
      members.filter_map((name, id) => if names.has(name) { id } else { none })
    }

    for id in ids {
      found.get_or_insert(library.declarations[id].name, []).push(id)
    }
  }

  found
}
