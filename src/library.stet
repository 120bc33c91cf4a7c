// All the declarations of all the sources, as a tree of scopes.
import ./comments { Comment }
import ./problems { Place }

pub type Id = index of Library.declarations

// A type as it was written, such as `Map<Text, shapes.Circle>?`.
pub type TypePart = name(Text) | punctuation(Text)
pub data Parameter { name: Text, type_parts: List<TypePart> }

pub type Signature { pub readonly parameters: List<Parameter>, pub result_type: List<TypePart>? }
  // No two parameters have the same name.
  claim every later in 0..@parameters.size {
    every earlier in 0..later { @parameters[earlier].name != @parameters[later].name }
  }

pub fn Signature.new() -> Signature { Signature { parameters: [], result_type: none } }

pub fn Signature.position_of(self, name: Str) -> Int? {
  @parameters.find_where(parameter => parameter.name == name)
}

// Returns false if the name is taken.
pub fn Signature.add(edit self, take parameter: Parameter) -> Bool {
  claim result == not (old @parameters).any(other => other.name == (old parameter).name)
  claim @parameters == if result { old @parameters + [old parameter] } else { old @parameters }

  if @position_of(parameter.name) is not none { return false }
  @parameters.push(parameter)
  true
}

pub type Kind = module | type(parent_names: List<Text>) | function(Signature)

pub fn Kind.noun(self) -> Str {
  match self {
    :module => "module"
    :type(_) => "type"
    :function(_) => "function"
  }
}

pub data Declaration {
  name: Text,
  kind: Kind,
  place: Place,
  // The module or type that it's declared in. Only the top level has none.
  scope: Id?,
  comment: Comment? = none,
  members: Map<Text, Id> = Map(),
  // A type's parents, which are looked up once all the sources have been read.
  parents: List<Id> = [],
}

// The first declaration is the top level: a module with no name, which all the sources share.
pub data Library { declarations: List<Declaration> }

pub fn Library.new() -> Library {
  top = Declaration { name: "", kind: :module, place: Place { file: 0, line: 1 }, scope: none }
  Library { declarations: [top] }
}

pub fn Library.top(self) -> Id { Id.at(@declarations, 0) }

// Adds a member to a scope. Returns none if the name is taken, but a module may be opened again.
pub fn Library.declare(edit self, scope: Id, name: Str, take kind: Kind, place: Place) -> Id? {
  if @declarations[scope].members.get(name) is some(earlier) {
    return if kind is :module and @declarations[earlier].kind is :module { earlier } else { none }
  }

  @declarations.push(Declaration { name, kind, place, scope })
  id = Id.at(@declarations, @declarations.size - 1)
  @declarations[scope].members[name] = id
  id
}

// Returns the declaration and then the scopes around it, from the innermost to the top level.
pub fn Library.outward(self, from: Id) -> List<Id> {
  claim result.first() == from
  claim every at in 0..result.size { @declarations[result[at]].scope == result.get(at + 1) }

  var scopes: List<Id> = [from], current = from
  while @declarations[current].scope is some(outer) {
    invariant scopes.first() == from and scopes.last() == current
    invariant every at in 1..scopes.size {
      Int(scopes[at - 1]) < @declarations.size and @declarations[scopes[at - 1]].scope == scopes[at]
    }

    scopes.push(outer)
    current = outer
  }

  scopes
}

// Returns the declaration and then its ancestors, nearest first. Of those that are equally near,
// the one that's listed first comes first. Each comes once, even if the parents form a cycle.
pub fn Library.lineage(self, from: Id) -> List<Id> {
  var found: List<Id> = [from], seen = Set.of([from]), at = 0
  while at < found.size {
    for parent in @declarations[found[at]].parents {
      if seen.add(parent) { found.push(parent) }
    }

    at += 1
  }

  found
}

// Returns a name such as shapes.Circle.area.
pub fn Library.full_name(self, id: Id) -> Text {
  @outward(id).reversed()[1..].map(each => @declarations[each].name).join(".")
}
