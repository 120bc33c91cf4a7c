// Why Library.current finds just the functions that no other overrides.
part of library

spec fn Library.is_closed(self, ids: [Id]) -> Bool {
  every id in ids {
    every parent in @parents_of(id) { ids.has(parent) }
  }
}

proof fn parents_are_ancestors(library: Library, from: Id, child: Id) {
  require child == from or library.descends(from, child)
  claim every parent in library.parents_of(child) { library.descends(from, parent) } by {
    descent_is_transitive(library, from, child, parent)
  }
}

// A closed list that has a type's parents has all its ancestors.
proof fn has_ancestors(library: Library, ids: [Id], from: Id) {
  require library.is_closed(ids), every parent in library.parents_of(from) { ids.has(parent) }
  claim every id: Id {
    if library.descends(from, id) { ids.has(id) }
  }

  prove every child: Id, steps: Steps {
    if library.reaches(from, child, steps.count) { (ids + [from]).has(child) }
  } by {
    no_way_out(library, ids + [from], from, child, steps.count)
  }
}

// What holds of Library.sift once it has been through `namesakes[..done]`.
spec fn Library.has_sifted(
  self,
  namesakes: [Id],
  done: Int,
  kept: Set<Id>,
  above: Set<Id>,
) -> Bool {
  0 <= done <= namesakes.size
    and (every id: Id {
      above.has(id) == any at in 0..done { @is_above(id, namesakes[at]) }
    })
    and (every id in kept.keys() { namesakes[..done].has(id) })
    and (if namesakes.all_distinct(each => each) { @keeps_firsts(namesakes, done, kept) })
}

spec fn Library.keeps_firsts(self, namesakes: [Id], done: Int, kept: Set<Id>) -> Bool {
  0 <= done <= namesakes.size and every at in 0..done {
    kept.has(namesakes[at])
      == every earlier in 0..at { not @overrides(namesakes[earlier], namesakes[at]) }
  }
}

proof fn sifting_back_finds_later(library: Library, namesakes: [Id], kept: Set<Id>) {
  spec back = namesakes.reversed()

  require if back.all_distinct(each => each) { library.keeps_firsts(back, back.size, kept) }

  claim every at, function in namesakes {
    if namesakes.all_distinct(each => each) {
      kept.has(function) == every later in at + 1..namesakes.size {
        not library.overrides(namesakes[later], function)
      }
    }
  }
}
