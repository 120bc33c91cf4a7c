// Why Library.nearest_first has that order. `depths` has the number of steps to each type in
// `found`.
part of library

spec fn has_within(found: [Id], depths: [Int], id: Id, limit: Int) -> Bool {
  any at, each in found {
    each == id and depths.get(at) is some(depth) and depth <= limit
  }
}

// What holds of the search once it has added the parents of `found[..done]`.
spec fn Library.has_searched(self, from: Id, found: [Id], depths: [Int], done: Int) -> Bool {
  0 <= done <= found.size
    and depths.size == found.size
    and found.first() == from
    and depths[0] == 0
    and (every later in 0..found.size {
      every earlier in 0..later {
        found[earlier] != found[later] and depths[earlier] <= depths[later]
      }
    })
    and (every at, id in found { 0 <= depths[at] <= at and @reaches(from, id, depths[at]) })
    and (if done < found.size {
      every depth in depths { depth <= depths[done] + 1 }
    })
    and (every at in 0..done {
      every parent in @parents_of(found[at]) { has_within(found, depths, parent, depths[at] + 1) }
    })
}

proof fn reaches_later(library: Library, from: Id, ancestor: Id, steps: Int, more: Int) {
  require steps <= more
  claim if library.reaches(from, ancestor, steps) { library.reaches(from, ancestor, more) }
  decreases steps

  if steps > 0 {
    prove every child: Id {
      if library.reaches(from, child, steps - 1) { library.reaches(from, child, more - 1) }
    } by {
      reaches_later(library, from, child, steps - 1, more - 1)
    }
  }
}

// A finished search has each ancestor, at a depth that no path beats.
proof fn no_shortcut(library: Library, from: Id, found: [Id], depths: [Int], id: Id, steps: Int) {
  require steps >= 0 and library.has_searched(from, found, depths, found.size)
  claim if library.reaches(from, id, steps) { has_within(found, depths, id, steps) }
  decreases steps

  if steps > 0 {
    prove every child: Id {
      if library.reaches(from, child, steps - 1) { has_within(found, depths, child, steps - 1) }
    } by {
      no_shortcut(library, from, found, depths, child, steps - 1)
    }
  }
}

// So a type can be reached in some number of steps exactly when its depth is no more than that.
proof fn search_is_nearest_first(library: Library, from: Id, found: [Id], depths: [Int]) {
  require library.has_searched(from, found, depths, found.size)
  claim every id: Id, steps: Size {
    if library.reaches(from, id, steps) { has_within(found, depths, id, steps) }
  } by {
    no_shortcut(library, from, found, depths, id, steps)
  }

  claim every at, id in found {
    every steps: Size {
      if depths[at] <= steps { library.reaches(from, id, steps) }
    }
  } by {
    reaches_later(library, from, id, depths[at], steps)
  }
}
