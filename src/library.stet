// All the declarations of all the sources, as a tree of scopes.
part lineage, overrides, proofs/library, proofs/lineage, proofs/overrides

import ./comments { Comment }
import ./problems { Place }
import ./signatures { Signature }

pub type Id = index of Library.declarations

pub type Kind = module | type(parent_names: List<Text>) | function(Signature)

pub fn Kind.noun(self) -> Str {
  match self {
    :module => "module"
    :type(_) => "type"
    :function(_) => "function"
  }
}

pub data Declaration {
  name: Text,
  kind: Kind,
  place: Place,
  // The module or type that it's declared in. Only the top level has none.
  scope: Id?,
  comment: Comment? = none,
  // Whether it has an @internal of its own.
  is_marked: Bool = false,
  members: Map<Text, Id> = Map(),
  // A type's parents, which are looked up once all the sources have been read.
  parents: List<Id> = [],
  // The names among them that led to no type.
  missing_parents: List<Text> = [],
}

// The first declaration is the top level: a module with no name, which all the sources share.
pub type Library { pub readonly declarations: List<Declaration> }
  claim @declarations.size > 0 and @declarations[0].scope is none
  // Each other declaration is what its name means in its scope, so none is lost or replaced.
  claim every at in 1..@declarations.size {
    @declarations[at].scope is some(outer)
      and Int(outer) < at
      and @declarations[outer].members.get(@declarations[at].name) is some(id)
      and Int(id) == at
  }
  // A scope's member was declared in that scope, with that name.
  claim every at, declaration in @declarations {
    every name, id in declaration.members {
      @declarations.get(Int(id)) is some(member)
        and member.name == name
        and member.scope is some(outer)
        and Int(outer) == at
    }
  }

pub fn Library.new() -> Library {
  top = Declaration { name: "", kind: :module, place: Place { file: 0, line: 1 }, scope: none }
  Library { declarations: [top] }
}

pub fn Library.top(self) -> Id {
  claim @declarations[result].scope is none

  Id.at(@declarations, 0)
}

// Adds a member to a scope. Returns none if the name is taken, but a module may be opened again.
pub fn Library.declare(edit self, scope: Id, name: Str, take kind: Kind, place: Place) -> Id? {
  if @declarations[scope].members.get(name) is some(earlier) {
    return if kind is :module and @declarations[earlier].kind is :module { earlier } else { none }
  }

  @declarations.push(Declaration { name, kind, place, scope })
  id = Id.at(@declarations, @declarations.size - 1)
  @declarations[scope].members[name] = id
  id
}

pub fn Library.set_comment(edit self, id: Id, take comment: Comment) {
  @declarations[id].comment = comment
}

pub fn Library.mark(edit self, id: Id) { @declarations[id].is_marked = true }

pub fn Library.set_parents(edit self, id: Id, take found: List<Id>, take missing: List<Text>) {
  @declarations[id].parents = found
  @declarations[id].missing_parents = missing
}

// Returns the declaration and then the scopes around it, from the innermost to the top level.
pub fn Library.outward(self, from: Id) -> List<Id> {
  claim result.first() == from and result.last() == @top()
  claim every at in 0..result.size { @declarations[result[at]].scope == result.get(at + 1) }

  var scopes: List<Id> = [from], current = from
  while @declarations[current].scope is some(outer) {
    invariant scopes.first() == from and scopes.last() == current
    invariant every at in 1..scopes.size {
      Int(scopes[at - 1]) < @declarations.size and @declarations[scopes[at - 1]].scope == scopes[at]
    }

    scopes.push(outer)
    current = outer
  }

  scopes
}

// Whether a declaration is marked, or is inside something that is. A type's parents don't count.
pub spec fn Library.is_under_mark(self, id: Id) -> Bool {
  decreases Int(id)

  declaration = @declarations.get(Int(id)) else return false
  declaration.is_marked
    or (declaration.scope is some(outer) and Int(outer) < Int(id) and @is_under_mark(outer))
}

pub fn Library.is_internal(self, id: Id) -> Bool {
  claim result == @is_under_mark(id)

  var current = id
  while not @declarations[current].is_marked {
    current = @declarations[current].scope else return false
  }

  true
}

spec fn Library.parents_of(self, id: Id) -> [Id] {
  if @declarations.get(Int(id)) is some(found) { found.parents } else { [] }
}

// Whether going to a parent at most this many times can lead from `from` to `ancestor`.
spec fn Library.reaches(self, from: Id, ancestor: Id, steps: Int) -> Bool {
  decreases steps

  if steps <= 0 { return ancestor == from }
  ancestor == from or any child: Id {
    @parents_of(child).has(ancestor) and @reaches(from, child, steps - 1)
  }
}

// A path's length. An Int alone would limit it to 64 bits, and then two paths couldn't be joined.
spec data Steps { count: Int }

// Whether going to a parent one or more times can lead from `from` to `ancestor`.
spec fn Library.descends(self, from: Id, ancestor: Id) -> Bool {
  any child: Id, steps: Steps {
    @reaches(from, child, steps.count) and @parents_of(child).has(ancestor)
  }
}

// `known`, and then each of `ids` that's new.
spec fn with_new(known: [Id], ids: [Id]) -> [Id] {
  last = ids.last() else return known
  before = with_new(known, ids[..ids.size - 1])
  if before.has(last) { before } else { before + [last] }
}

// `from`, and then the parents of each of `children` as it lists them, without repeats.
spec fn Library.listed_by(self, from: Id, children: [Id]) -> [Id] {
  last = children.last() else return [from]
  with_new(@listed_by(from, children[..children.size - 1]), @parents_of(last))
}

// Returns the declaration and then its ancestors, nearest first. Of those that are equally near,
// the one that's listed first comes first. Each comes once, even if the parents form a cycle.
pub fn Library.nearest_first(self, from: Id) -> Set<Id> {
  claim result.keys().first() == from
  claim every later in 0..result.size {
    every earlier in 0..later { result.keys()[earlier] != result.keys()[later] }
  }

  // It has only ancestors, and has all of them.
  claim every at, id in result.keys() { @reaches(from, id, at) }
  claim every id: Id, steps: Size {
    if @reaches(from, id, steps) { result.has(id) }
  }

  // None comes before one that's nearer.
  claim every later in 0..result.size {
    every earlier in 0..later {
      every steps: Size {
        if @reaches(from, result.keys()[later], steps) {
          @reaches(from, result.keys()[earlier], steps)
        }
      }
    }
  }

  // Ties go to the parents of the earlier type, and then to the parent that's listed first.
  claim result.keys() == @listed_by(from, result.keys())

  var found = Set.of([from]), at = 0
  spec var depths: [Int] = [0]
  while at < found.size {
    invariant @has_searched(from, found.keys(), depths, at)
      and found.keys() == @listed_by(from, found.keys()[..at])

    spec before = found.keys()
    spec parents = @parents_of(found.keys()[at])
    for position, parent in @declarations[found.key_at(at)].parents {
      invariant @has_searched(from, found.keys(), depths, at) and before.is_prefix_of(found.keys())
      invariant found.keys() == with_new(before, parents[..position])
      invariant every id in parents[..position] {
        has_within(found.keys(), depths, id, depths[at] + 1)
      }

      if found.add(parent) {
        prove parents.has(parent) and @reaches(from, parent, depths[at] + 1)
        spec depths = depths + [depths[at] + 1]
      }
    }

    at += 1
  }

  proof search_is_nearest_first(self, from, found.keys(), depths)
  found
}

pub fn Library.owner(self, member: Id) -> Id {
  @declarations[member].scope else panic("only the top level is in no scope")
}

pub fn Library.signature(self, function: Id) -> read Signature {
  :function(signature) = @declarations[function].kind else panic("only a function has a signature")
  signature
}

// Returns a name such as shapes.Circle.area.
pub fn Library.full_name(self, id: Id) -> Text {
  @outward(id).reversed()[1..].map(each => @declarations[each].name).join(".")
}
