// Works out all that a type offers: its own functions, and those that it inherits.
import ./entries { namesakes_in }
import ./library { Id, Library }
import ./names

proof fn first_namesake(library: Library, owners: [Id], name: Text) {
  require every owner in owners { Int(owner) < library.declarations.size }
  claim namesakes_in(library, owners, name).first()
    == match owners.first_where(owner => library.declarations[owner].members.has(name)) {
      some(first) => library.declarations[first].members.get(name)
      none => none
    }

  if owners.size > 0 { first_namesake(library, owners[..owners.size - 1], name) }
}

// Returns each name that a scope has or inherits, in its page's order, with all the declarations of
// that name in the scope's lineage. The first of those is the one that the scope has.
pub fn of(library: Library, scope: Id) -> Map<Text, List<Id>> {
  spec owners = library.lineage(scope)
  claim every name: Text {
    (result.get(name) else []) == namesakes_in(library, owners, name)
  }

  // Nothing that the scope or an ancestor declares is left out, and nothing is listed twice.
  claim every owner in owners {
    every name, _ in library.declarations[owner].members { result.has(name) }
  }

  claim every name, ids in result {
    ids.first() is some(listed) and library.declarations[listed].name == name
  }

  // The first of a name is the one that a link to that member leads to.
  claim every name: Text {
    result.get(name)?.first() == names.member(library, scope, name)
  } by {
    first_namesake(library, owners, name)
  }

  var found = Map<Text, List<Id>>()
  for at, owner in library.lineage(scope) {
    invariant every name: Text {
      (found.get(name) else []) == namesakes_in(library, owners[..at], name)
    }

    invariant every _, ids in found { ids.size > 0 }

    members = library.declarations[owner].members
    for name, id in members {
      invariant every other: Text {
        (found.get(other) else [])
          == namesakes_in(library, owners[..if _rest.has(other) { at } else { at + 1 }], other)
      }

      invariant every _, ids in found { ids.size > 0 }

      found.get_or_insert(name, []).push(id)
    }
  }

  found
}

// Returns the names of `of` that the reference shows. A marked member takes its name with it, since
// the scope doesn't have the functions that it overrides or hides.
pub fn listed(library: Library, scope: Id) -> Map<Text, List<Id>> {
  // A name is there just when a link to it leads to something unmarked, and it's as `of` has it.
  claim every name: Text {
    result.get(name)
      == if names.member(library, scope, name) is some(id)
          and not library.declarations[id].is_marked {
            of(library, scope).get(name)
          } else {
            none
          }
  }

  // Nothing that's marked is listed.
  claim every _, ids in result {
    ids.first() is some(first) and not library.declarations[first].is_marked
  }

  var offered = of(library, scope)
  offered.retain((_, ids) => not library.declarations[ids[0]].is_marked)
  offered
}

// Returns just these names of `of`, without going through all the members of a large ancestor.
pub fn named(library: Library, scope: Id, wanted: Set<Text>) -> Map<Text, List<Id>> {
  var found = Map<Text, List<Id>>()
  for owner in library.lineage(scope) {
    members = library.declarations[owner].members
    ids = if wanted.size < members.size {
      wanted.filter_map(name => members.get(name)).sorted()
    } else {
      members.filter_map((name, id) => if wanted.has(name) { id } else { none })
    }

    for id in ids {
      found.get_or_insert(library.declarations[id].name, []).push(id)
    }
  }

  found
}
