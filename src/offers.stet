// Works out all that a type offers: its own functions, and those that it inherits.
//
// The declarations of one name in a scope's lineage are called *namesakes*, and are kept in that
// order. So the first is the one that the scope has, and it overrides or hides the others. `of`
// finds them for many names at once, and `namesakes_of` for one function.
import ./library { Id, Library }
import ./names

// The members with this name that are declared in these scopes, in the same order.
spec fn namesakes_in(library: Library, owners: [Id], name: Text) -> [Id] {
  owners.filter_map(owner => library.declarations.get(Int(owner))?.members.get(name))
}

// Those of a function's name, in the lineage of the scope that declares it.
pub spec fn namesakes_around(library: Library, function: Id) -> [Id] {
  declaration = library.declarations.get(Int(function)) else return []
  scope = declaration.scope else return []
  namesakes_in(library, library.lineage(scope), declaration.name)
}

// Returns the function, and then those that it overrides.
pub fn namesakes_of(library: Library, function: Id) -> List<Id> {
  claim result.first() == function
  claim result == namesakes_around(library, function)

  name = library.declarations[function].name
  owners = library.lineage(library.owner(function))
  owners.filter_map(owner => library.declarations[owner].members.get(name))
}

proof fn first_namesake(library: Library, owners: [Id], name: Text) {
  require every owner in owners { Int(owner) < library.declarations.size }
  claim namesakes_in(library, owners, name).first()
    == match owners.first_where(owner => library.declarations[owner].members.has(name)) {
      some(first) => library.declarations[first].members.get(name)
      none => none
    }

  if owners.size > 0 { first_namesake(library, owners[..owners.size - 1], name) }
}

// The namesakes of each name.
pub type Offers = Map<Text, List<Id>>

spec fn is_wanted(wanted: Set<Text>?, name: Text) -> Bool {
  if wanted is some(few) { few.has(name) } else { true }
}

// Whether the only change to a name's namesakes is that `added`, if there is one, is at their end.
spec fn has_grown(before: Offers, after: Offers, name: Text, added: Id?) -> Bool {
  id = added else return after.get(name) == before.get(name)
  after.get(name) is some(grown) and grown == (before.get(name) else []) + [id]
}

// Adds each wanted member of one scope to its namesakes, in the order they were declared.
fn gather(edit found: Offers, members: Map<Text, Id>, wanted: Set<Text>?) {
  claim every name: Text {
    added = if is_wanted(wanted, name) { members.get(name) } else { none }
    has_grown(old found, found, name, added)
  }

  // Looking up a few names spares going through a large ancestor. They're sorted into its order,
  // since that's the page's, and clashes are reported in it.
  if wanted is some(few) and few.size < members.size {
    positions = few.filter_map(name => members.position(name)).sorted()
    prove positions.all_distinct(each => each)
    for done, at in positions {
      invariant every name: Text {
        is_done = members.position(name) is some(position) and positions[..done].has(position)
        has_grown(old found, found, name, if is_done { members.get(name) } else { none })
      }

      found.get_or_insert(members.key_at(at), []).push(members.value_at(at))
    }

    return
  }

  for name, id in members {
    invariant every other: Text {
      is_done = is_wanted(wanted, other) and not _rest.has(other)
      has_grown(old found, found, other, if is_done { members.get(other) } else { none })
    }

    if wanted?.has(name) else true { found.get_or_insert(name, []).push(id) }
  }
}

// Whether this has all the namesakes in `owners` of each wanted name, and nothing else.
spec fn has_gathered(found: Offers, library: Library, owners: [Id], wanted: Set<Text>?) -> Bool {
  every name: Text {
    (found.get(name) else [])
      == if is_wanted(wanted, name) { namesakes_in(library, owners, name) } else { [] }
  }
}

// Returns each name that a scope has or inherits, in its page's order, with its namesakes. If only
// some names are `wanted`, it returns just those.
pub fn of(library: Library, scope: Id, wanted: Set<Text>? = none) -> Offers {
  spec owners = library.lineage(scope)
  claim has_gathered(result, library, owners, wanted)

  // Nothing that the scope or an ancestor declares is left out, and nothing is listed twice.
  claim every owner in owners {
    every name, _ in library.declarations[owner].members {
      result.has(name) == is_wanted(wanted, name)
    }
  }

  claim every name, namesakes in result {
    namesakes.first() is some(listed) and library.declarations[listed].name == name
  }

  // The first of a name is the one that a link to that member leads to.
  claim every name: Text {
    if is_wanted(wanted, name) {
      result.get(name)?.first() == names.member(library, scope, name)
    }
  } by {
    first_namesake(library, owners, name)
  }

  var found = Offers()
  for at, owner in library.lineage(scope) {
    invariant has_gathered(found, library, owners[..at], wanted)
    invariant every _, namesakes in found { namesakes.size > 0 }

    gather(edit found, library.declarations[owner].members, wanted)
  }

  found
}

// Returns the names of `of` that the reference shows. A marked member takes its name with it, since
// the scope doesn't have the functions that it overrides or hides.
pub fn listed(library: Library, scope: Id) -> Offers {
  // A name is there just when a link to it leads to something unmarked, and it's as `of` has it.
  claim every name: Text {
    result.get(name)
      == if names.member(library, scope, name) is some(id)
          and not library.declarations[id].is_marked {
            of(library, scope).get(name)
          } else {
            none
          }
  }

  // Nothing that's marked is listed.
  claim every _, namesakes in result {
    namesakes.first() is some(first) and not library.declarations[first].is_marked
  }

  var offered = of(library, scope)
  offered.retain((_, namesakes) => not library.declarations[namesakes[0]].is_marked)
  offered
}
