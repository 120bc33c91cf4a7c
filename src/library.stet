// All the declarations of all the sources, as a tree of scopes.
part lineage, overrides, proofs/lineage, proofs/overrides

import ./comments { Comment }
import ./problems { Place }
import ./signatures { Signature }

pub type Id = index of Library.declarations

pub type Kind = module | type(parent_names: List<Text>) | function(Signature)

pub fn Kind.noun(self) -> Str {
  match self {
    :module => "module"
    :type(_) => "type"
    :function(_) => "function"
  }
}

pub data Declaration {
  name: Text,
  kind: Kind,
  place: Place,
  // The module or type that it's declared in. Only the top level has none.
  scope: Id?,
  comment: Comment? = none,
  // Whether it has an @internal of its own.
  is_marked: Bool = false,
  members: Map<Text, Id> = Map(),
  // A type's parents, which are looked up once all the sources have been read.
  parents: List<Id> = [],
  // The names among them that led to no type.
  missing_parents: List<Text> = [],
}

// The first declaration is the top level: a module with no name, which all the sources share.
pub type Library { pub readonly declarations: List<Declaration> }
  claim @declarations.size > 0 and @declarations[0].scope is none
  // Each other declaration is what its name means in its scope, so none is lost or replaced.
  claim every at in 1..@declarations.size {
    @declarations[at].scope is some(outer)
      and Int(outer) < at
      and @declarations[outer].members.get(@declarations[at].name) is some(id)
      and Int(id) == at
  }
  // A scope's member was declared in that scope, with that name.
  claim every at, declaration in @declarations {
    every name, id in declaration.members {
      @declarations.get(Int(id)) is some(member)
        and member.name == name
        and member.scope is some(outer)
        and Int(outer) == at
    }
  }

pub fn Library.new() -> Library {
  top = Declaration { name: "", kind: :module, place: Place { file: 0, line: 1 }, scope: none }
  Library { declarations: [top] }
}

pub fn Library.top(self) -> Id {
  claim @declarations[result].scope is none

  Id.at(@declarations, 0)
}

// Adds a member to a scope. Returns none if the name is taken, but a module may be opened again.
pub fn Library.declare(edit self, scope: Id, name: Str, take kind: Kind, place: Place) -> Id? {
  if @declarations[scope].members.get(name) is some(earlier) {
    return if kind is :module and @declarations[earlier].kind is :module { earlier } else { none }
  }

  @declarations.push(Declaration { name, kind, place, scope })
  id = Id.at(@declarations, @declarations.size - 1)
  @declarations[scope].members[name] = id
  id
}

pub fn Library.set_comment(edit self, id: Id, take comment: Comment) {
  @declarations[id].comment = comment
}

pub fn Library.mark(edit self, id: Id) { @declarations[id].is_marked = true }

pub fn Library.set_parents(edit self, id: Id, take found: List<Id>, take missing: List<Text>) {
  @declarations[id].parents = found
  @declarations[id].missing_parents = missing
}

// Returns the declaration and then the scopes around it, from the innermost to the top level.
pub fn Library.outward(self, from: Id) -> List<Id> {
  claim result.first() == from and result.last() == @top()
  claim every at in 0..result.size { @declarations[result[at]].scope == result.get(at + 1) }

  var scopes: List<Id> = [from], current = from
  while @declarations[current].scope is some(outer) {
    invariant scopes.first() == from and scopes.last() == current
    invariant every at in 1..scopes.size {
      Int(scopes[at - 1]) < @declarations.size and @declarations[scopes[at - 1]].scope == scopes[at]
    }

    scopes.push(outer)
    current = outer
  }

  scopes
}

// Whether a declaration is marked, or is inside something that is. A type's parents don't count.
pub spec fn Library.is_under_mark(self, id: Id) -> Bool {
  decreases Int(id)

  declaration = @declarations.get(Int(id)) else return false
  declaration.is_marked
    or (declaration.scope is some(outer) and Int(outer) < Int(id) and @is_under_mark(outer))
}

pub fn Library.is_internal(self, id: Id) -> Bool {
  claim result == @is_under_mark(id)

  var current = id
  while not @declarations[current].is_marked {
    current = @declarations[current].scope else return false
  }

  true
}

pub fn Library.owner(self, member: Id) -> Id {
  @declarations[member].scope else panic("only the top level is in no scope")
}

pub fn Library.signature(self, function: Id) -> read Signature {
  :function(signature) = @declarations[function].kind else panic("only a function has a signature")
  signature
}

// Returns a name such as shapes.Circle.area.
pub fn Library.full_name(self, id: Id) -> Text {
  @outward(id).reversed()[1..].map(each => @declarations[each].name).join(".")
}
