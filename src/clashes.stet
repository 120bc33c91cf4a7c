// Finds where a function that a type inherits hides one with a different number of parameters.
import ./library { Id, Library }
import ./offers
import ./problems { Warning }

// All the functions of one name in a type's ancestors, and those of them that may clash with the
// first, which is the one that it inherits.
data Suspect { functions: [Id], rivals: Set<Id> }

fn arity(library: Library, function: Id) -> Int { library.signature(function).parameters.size }

fn suspect(library: Library, heir: Id, functions: [Id]) -> Suspect? {
  if library.owner(functions[0]) == heir { return none }
  rivals = functions.filter(other => arity(library, other) != arity(library, functions[0]))
  if rivals.is_empty() { none } else { Suspect { functions, rivals: Set.of(rivals) } }
}

fn pass_over_pairs_of(library: Library, parent: Id, edit suspects: List<Suspect>) {
  had = library.nearest_first(parent)
  for edit each in suspects {
    if had.has(library.owner(each.functions[0])) {
      each.rivals.retain(rival => not had.has(library.owner(rival)))
    }
  }

  suspects.retain(each => not each.rivals.is_empty())
}

// Returns a warning for each name that clashes in this type, in its page's order.
pub fn warnings(library: Library, heir: Id) -> List<Warning> {
  declaration = library.declarations[heir]
  parents = declaration.parents.filter(parent => parent != heir)

  // An only parent has every pair already.
  if parents.size < 2 { return [] }
  offered = offers.of(library, heir).values()
  var suspects = offered.filter_map(functions => suspect(library, heir, functions))
  for parent in parents {
    if not suspects.is_empty() { pass_over_pairs_of(library, parent, edit suspects) }
  }

  suspects.filter_map(each => {
    inherited = each.functions[0]
    hidden = try library.current(each.functions).first_where(other => each.rivals.has(other))
    Warning {
      place: declaration.place,
      problem: :clash(
        library.full_name(heir),
        library.declarations[inherited].name,
        library.full_name(library.owner(inherited)),
        library.full_name(hidden),
      ),
    }
  })
}
