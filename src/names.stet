// Finds what a name refers to, from the innermost scope outward.
import ./library { Id, Library }
import ./problems { Warning }

// A parameter is always one of the function whose comment has the link.
pub type Target = declaration(Id) | parameter(position: Int)

// Returns the member with this name in the first of the scopes that has one.
fn first_member(library: Library, scopes: [Id], name: Str) -> Id? {
  require every scope in scopes { Int(scope) < library.declarations.size }

  // A name is found if any of the scopes has it.
  claim (result is none) == scopes.all(scope => not library.declarations[scope].members.has(name))

  // A later scope never hides an earlier one.
  claim every at in 0..scopes.size {
    if library.declarations[scopes[at]].members.get(name) is some(member)
        and (every inner in 0..at { not library.declarations[scopes[inner]].members.has(name) }) {
      result == member
    }
  }

  scope = try scopes.first_where(scope => library.declarations[scope].members.has(name))
  library.declarations[scope].members.get(name)
}

// The innermost scope that has a dotted name's first part decides, and the rest has to be inside
// that. A type's scope includes what it inherits. A leading dot starts from the top level.
fn declaration(library: Library, from: Id, name: Str) -> Id? {
  start = if name.starts_with(".") { library.top() } else { from }
  var scopes = library.outward(start).flat_map(scope => library.lineage(scope))
  var found: Id? = none
  for part in name.trim_prefix(".").split('.') {
    member = try first_member(library, scopes, part)
    scopes = library.lineage(member)
    found = member
  }

  found
}

// Resolves a link in the comment of `author`. A function's parameters are its innermost scope.
pub fn resolve(library: Library, author: Id, name: Str) -> Target? {
  if library.declarations[author].kind is :function(signature)
      and signature.position_of(name) is some(position) {
    return :parameter(position)
  }

  :declaration(try declaration(library, author, name))
}

// Resolves a parent, or a type in a signature. It starts from the module around `user`, since a
// type has only functions in it, and those shouldn't hide a type.
pub fn resolve_type(library: Library, user: Id, name: Str) -> Id? {
  module = try library.outward(user).first_where(id => library.declarations[id].kind is :module)
  found = try declaration(library, module, name)
  if library.declarations[found].kind is :type(_) { found } else { none }
}

fn parents_of(library: Library, id: Id, edit warnings: List<Warning>) -> List<Id> {
  :type(parent_names) = library.declarations[id].kind else return []
  var parents = List<Id>()
  for name in parent_names {
    if resolve_type(library, id, name) is some(parent) {
      parents.push(parent)
    } else {
      warnings.push(Warning {
        place: library.declarations[id].place,
        problem: :unknown_parent(name),
      })
    }
  }

  parents
}

// Fills in each type's parents, and reports those that are missing or form a cycle.
pub fn connect_parents(edit library: Library, edit warnings: List<Warning>) {
  for index in 0..library.declarations.size {
    id = Id.at(library.declarations, index)
    library.set_parents(id, parents_of(library, id, edit warnings))
  }

  for id: Id, each in library.declarations {
    if library.lineage(id).any(ancestor => library.declarations[ancestor].parents.has(id)) {
      warnings.push(Warning { place: each.place, problem: :own_ancestor(library.full_name(id)) })
    }
  }
}
