import ./library { Id, Library }
import ./reference

// Returns the warnings about one source, each after its line.
pub fn warnings_in(source: Str) -> List<Text> {
  reference.of([source]).warnings.map(each => "{each.place.line}: {each.problem.message()}")
}

// Finds a declaration by its full name.
pub fn id_of(library: Library, name: Str) -> Id {
  for id: Id, _ in library.declarations {
    if library.full_name(id) == name { return id }
  }

  panic("the test's source doesn't declare that name")
}
