// Finds where a function that a type inherits hides one with a different number of parameters.
import ./library { Declaration, Id, Library }
import ./offers
import ./problems { Warning }

fn arity(library: Library, function: Id) -> Int { library.signature(function).parameters.size }

// What's worked out once for a library, so that a type needn't go through all that it inherits.
pub type Survey {
  // For each type, its functions' names that another type has with another number of parameters.
  contested: Map<Id, List<Text>>,
  // How many of those a parent has, counting its ancestors'.
  weights: Map<Id, Int>,
}

fn contested_in(library: Library) -> Map<Id, List<Text>> {
  functions = library.declarations.flat_map(each => if each.kind is :type(_) {
    each.members.values()
  } else {
    []
  })

  var first_arities = Map<Text, Int>(), names = Set<Text>()
  for id in functions {
    name = library.declarations[id].name
    if first_arities.get_or_insert(name, arity(library, id)) != arity(library, id) {
      names.add(name)
    }
  }

  var contested = Map<Id, List<Text>>()
  for id in functions {
    name = library.declarations[id].name
    if names.has(name) { contested.get_or_insert(library.owner(id), []).push(name) }
  }

  contested
}

// Two functions can only meet in a type that has several parents.
fn can_join(declaration: Declaration, id: Id) -> Bool {
  declaration.parents.count(parent => parent != id) > 1
}

pub fn Survey.new(library: Library) -> Survey {
  contested = contested_in(library)
  var weights = Map<Id, Int>()
  for id: Id, declaration in library.declarations {
    if contested.is_empty() or not can_join(declaration, id) { continue }
    for parent in declaration.parents {
      if weights.has(parent) { continue }
      weights[parent] =
        library.nearest_first(parent).keys().sum(owner => contested.get(owner)?.size else 0)
    }
  }

  Survey { contested, weights }
}

// Returns the contested names that a type inherits from an ancestor that this parent lacks. Every
// pair of any other name is one that the parent already has.
fn Survey.names_beyond(self, library: Library, heir: Id, parent: Id) -> Set<Text> {
  var ancestors = library.nearest_first(parent), names = Set<Text>()
  known = ancestors.size
  library.add_ancestors(edit ancestors, heir)
  for at in known..ancestors.size {
    if @contested.get(ancestors.key_at(at)) is some(declared) { names.extend(declared) }
  }

  names.retain(name => not library.declarations[heir].members.has(name))
  names
}

// An inherited function, and the current ones of its name that have another number of parameters.
data Suspect { inherited: Id, rivals: List<Id> }

fn suspect(library: Library, namesakes: [Id]) -> Suspect? {
  count = arity(library, namesakes[0])
  if namesakes.all(other => arity(library, other) == count) { return none }
  rivals = library.current(namesakes).filter(other => arity(library, other) != count)
  if rivals.is_empty() { none } else { Suspect { inherited: namesakes[0], rivals } }
}

fn pass_over_pairs_of(library: Library, parent: Id, edit suspects: List<Suspect>) {
  had = library.nearest_first(parent)
  for edit each in suspects {
    if had.has(library.owner(each.inherited)) {
      each.rivals.retain(rival => not had.has(library.owner(rival)))
    }
  }

  suspects.retain(each => not each.rivals.is_empty())
}

// Returns a warning for each name that clashes in this type, in its page's order.
pub fn Survey.warnings(self, library: Library, heir: Id) -> List<Warning> {
  declaration = library.declarations[heir]
  if not can_join(declaration, heir) or @contested.is_empty() { return [] }

  // Any order gives the same answer, and the heaviest parent rules out the most.
  parents = Set.of(declaration.parents)
    .keys()
    .filter(parent => parent != heir)
    .sorted_by(parent => -@weights[parent])
  names = @names_beyond(library, heir, parents[0])
  if names.is_empty() { return [] }
  offered = offers.of(library, heir, wanted: names).values()
  var suspects = offered.filter_map(namesakes => suspect(library, namesakes))
  for parent in parents {
    if not suspects.is_empty() { pass_over_pairs_of(library, parent, edit suspects) }
  }

  suspects.map(each => Warning {
    place: declaration.place,
    problem: :clash(
      library.full_name(heir),
      library.declarations[each.inherited].name,
      library.full_name(library.owner(each.inherited)),
      library.full_name(each.rivals[0]),
    ),
  })
}
