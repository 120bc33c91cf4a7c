// Finds what a name refers to, from the innermost scope outward.
import ./library { Declaration, Id, Library }
import ./problems { Warning }
import ./signatures { Parameter }

// A parameter is always one of the function whose comment has the link.
pub type Target = declaration(Id) | parameter(position: Int)

// Returns the member with this name in the first of the scopes that has one.
fn first_member(library: Library, scopes: [Id], name: Str) -> Id? {
  require every scope in scopes { Int(scope) < library.declarations.size }

  // A name is found if any of the scopes has it.
  claim (result is none) == scopes.all(scope => not library.declarations[scope].members.has(name))

  // A later scope never hides an earlier one.
  claim every at in 0..scopes.size {
    if library.declarations[scopes[at]].members.get(name) is some(found)
        and (every inner in 0..at { not library.declarations[scopes[inner]].members.has(name) }) {
      result == found
    }
  }

  scope = try scopes.first_where(scope => library.declarations[scope].members.has(name))
  library.declarations[scope].members.get(name)
}

spec fn is_named(library: Library, id: Id, name: Str) -> Bool {
  library.declarations.get(Int(id)) is some(found) and found.name == name
}

// Returns a scope's own member with this name, or else the first one in its lineage.
pub fn member(library: Library, scope: Id, name: Str) -> Id? {
  claim result == first_member(library, library.lineage(scope), name)
  claim if library.declarations[scope].members.get(name) is some(own) { result == own }
  claim if result is some(found) { is_named(library, found, name) }

  first_member(library, library.lineage(scope), name)
}

// Looks for a name without dots in `from`, and then in each scope around it.
fn innermost(library: Library, from: Id, name: Str) -> Id? {
  spec scopes = library.outward(from)
  claim (result is none) == (every scope in scopes { member(library, scope, name) is none })
  claim if result is some(found) { is_named(library, found, name) }

  // An outer scope never hides what an inner one has or inherits.
  claim every at, scope in scopes {
    if member(library, scope, name) is some(found)
        and (every inner in 0..at { member(library, scopes[inner], name) is none }) {
      result == found
    }
  }

  for scope in library.outward(from) {
    if member(library, scope, name) is some(found) { return found }
  }

  none
}

// The innermost scope that has a dotted name's first part decides, and each later part has to be a
// member of the one before it.
spec fn meaning(library: Library, start: Id, parts: [Str]) -> Id? {
  last = parts.last() else return none
  if parts.size == 1 { return innermost(library, start, last) }
  member(library, try meaning(library, start, parts[..parts.size - 1]), last)
}

fn parts_of(name: Str) -> List<Str> {
  claim result.size > 0 and every part in result { not part.has('.') }
  claim result.join(".") == name.trim_prefix(".")
  claim if not name.has('.') { result == [name] }

  name.trim_prefix(".").split('.').list()
}

// A leading dot starts from the top level.
fn declaration(library: Library, from: Id, name: Str) -> Id? {
  claim result
    == meaning(library, if name.starts_with(".") { library.top() } else { from }, parts_of(name))

  // Whatever is found has the name that was asked for.
  claim if result is some(found) {
    parts_of(name).last() is some(last) and is_named(library, found, last)
  }

  start = if name.starts_with(".") { library.top() } else { from }
  parts = parts_of(name)
  var found = innermost(library, start, parts[0])
  for at in 1..parts.size {
    invariant found == meaning(library, start, parts[..at])
    invariant if found is some(id) { is_named(library, id, parts[at - 1]) }

    if found is some(scope) { found = member(library, scope, parts[at]) }
  }

  found
}

spec fn parameters_of(library: Library, id: Id) -> [Parameter] {
  if library.declarations.get(Int(id))?.kind is some(:function(signature)) {
    signature.parameters
  } else {
    []
  }
}

// Resolves a link in the comment of `author`. A function's parameters are its innermost scope.
pub fn resolve(library: Library, author: Id, name: Str) -> Target? {
  spec parameters = parameters_of(library, author)

  // A parameter hides every declaration of its name.
  claim every at, parameter in parameters {
    if parameter.name == name { result is some(:parameter(position)) and position == at }
  }

  // Any other name is looked up from the author, and one without dots is the innermost of that
  // name.
  claim if (every parameter in parameters { parameter.name != name }) {
    result == declaration(library, author, name).map(id => Target.declaration(id))
      and (if not name.has('.') {
        result == innermost(library, author, name).map(id => Target.declaration(id))
      })
  }

  if library.declarations[author].kind is :function(signature)
      and signature.position_of(name) is some(position) {
    return :parameter(position)
  }

  :declaration(try declaration(library, author, name))
}

// Resolves a parent, or a type in a signature. It starts from the module around `user`, since a
// type has only functions in it, and those shouldn't hide a type.
pub fn resolve_type(library: Library, user: Id, name: Str) -> Id? {
  module = try library.outward(user).first_where(id => library.declarations[id].kind is :module)
  found = try declaration(library, module, name)
  if library.declarations[found].kind is :type(_) { found } else { none }
}

fn find_parents(edit library: Library, id: Id) {
  :type(parent_names) = library.declarations[id].kind else return
  var found = List<Id>(), missing = List<Text>()
  for name in parent_names {
    if resolve_type(library, id, name) is some(parent) {
      found.push(parent)
    } else {
      missing.push(name)
    }
  }

  library.set_parents(id, found, missing)
}

pub fn missing_parent_warnings(heir: Declaration) -> List<Warning> {
  heir.missing_parents.map(name => Warning { place: heir.place, problem: :unknown_parent(name) })
}

// Fills in each type's parents, and reports those that are missing or form a cycle.
pub fn connect_parents(edit library: Library, edit warnings: List<Warning>) {
  for index in 0..library.declarations.size {
    id = Id.at(library.declarations, index)
    find_parents(edit library, id)
    warnings.append(missing_parent_warnings(library.declarations[id]))
  }

  for id: Id, each in library.declarations {
    if library.nearest_first(id).any(ancestor => library.declarations[ancestor].parents.has(id)) {
      warnings.push(Warning { place: each.place, problem: :own_ancestor(library.full_name(id)) })
    }
  }
}
