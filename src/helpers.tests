import ./reference

// Returns the warnings about one source, each after its line.
pub fn warnings_in(source: Str) -> List<Text> {
  reference.of([source]).warnings.map(each => "{each.place.line}: {each.problem.message()}")
}
