// Why Library.nearest_first has its order, why Library.lineage follows its rule, and why that rule
// puts descendants first.
part of library

// Here and below, `depths` has the number of steps to each type in `found`.
spec fn has_within(found: [Id], depths: [Int], id: Id, limit: Int) -> Bool {
  any at, each in found {
    each == id and depths.get(at) is some(depth) and depth <= limit
  }
}

// What holds of the search once it has added the parents of `found[..done]`.
spec fn Library.has_searched(self, from: Id, found: [Id], depths: [Int], done: Int) -> Bool {
  0 <= done <= found.size
    and depths.size == found.size
    and found.first() == from
    and depths[0] == 0
    and (every later in 0..found.size {
      every earlier in 0..later {
        found[earlier] != found[later] and depths[earlier] <= depths[later]
      }
    })
    and (every at, id in found { 0 <= depths[at] <= at and @reaches(from, id, depths[at]) })
    and (if done < found.size {
      every depth in depths { depth <= depths[done] + 1 }
    })
    and (every at in 0..done {
      every parent in @parents_of(found[at]) { has_within(found, depths, parent, depths[at] + 1) }
    })
}

proof fn reaches_later(library: Library, from: Id, ancestor: Id, steps: Int, more: Int) {
  require steps <= more
  claim if library.reaches(from, ancestor, steps) { library.reaches(from, ancestor, more) }
  decreases steps

  if steps > 0 {
    prove every child: Id {
      if library.reaches(from, child, steps - 1) { library.reaches(from, child, more - 1) }
    } by {
      reaches_later(library, from, child, steps - 1, more - 1)
    }
  }
}

// A finished search has each ancestor, at a depth that no path beats.
proof fn no_shortcut(library: Library, from: Id, found: [Id], depths: [Int], id: Id, steps: Int) {
  require steps >= 0 and library.has_searched(from, found, depths, found.size)
  claim if library.reaches(from, id, steps) { has_within(found, depths, id, steps) }
  decreases steps

  if steps > 0 {
    prove every child: Id {
      if library.reaches(from, child, steps - 1) { has_within(found, depths, child, steps - 1) }
    } by {
      no_shortcut(library, from, found, depths, child, steps - 1)
    }
  }
}

// So a type can be reached in some number of steps exactly when its depth is no more than that.
proof fn search_is_nearest_first(library: Library, from: Id, found: [Id], depths: [Int]) {
  require library.has_searched(from, found, depths, found.size)
  claim every id: Id, steps: Size {
    if library.reaches(from, id, steps) { has_within(found, depths, id, steps) }
  } by {
    no_shortcut(library, from, found, depths, id, steps)
  }

  claim every at, id in found {
    every steps: Size {
      if depths[at] <= steps { library.reaches(from, id, steps) }
    }
  } by {
    reaches_later(library, from, id, depths[at], steps)
  }
}

// How often `id` is listed as a parent by the others of `all` that aren't taken.
spec fn Library.holds_on(self, id: Id, all: [Id], taken: [Id]) -> Int {
  claim result >= 0
  claim (result == 0) == every other in all {
    other == id or taken.has(other) or not @parents_of(other).has(id)
  }

  last = all.last() else return 0
  @holds_on(id, all[..all.size - 1], taken)
    + if last == id or taken.has(last) { 0 } else { @parents_of(last).count_of(id) }
}

spec fn lists_the_free(free: Heap<Int>, is_waiting: [Bool], holds: [Int]) -> Bool {
  is_heap(free.items(), (a, b) => a < b) and every at: Int {
    free.items().count_of(at) == Int(is_waiting.get(at) == true and holds.get(at) == 0)
  }
}

// Whether each field has what its comment says.
spec fn Queue.is_sound(self, library: Library) -> Bool {
  all = @ids.keys()
  @is_waiting.size == all.size
    and @holds.size == all.size
    and lists_the_free(@free, @is_waiting, @holds)
    and every at, id in all {
      @is_waiting[at] == not @taken.has(id)
        and if @is_waiting[at] {
          at >= @front and @holds[at] == library.holds_on(id, all, @taken)
        }
    }
}

proof fn taking_lifts_holds(library: Library, id: Id, all: [Id], taken: [Id], next: Id) {
  require all.all_distinct(each => each), not taken.has(next), next != id
  claim library.holds_on(id, all, taken + [next])
    == library.holds_on(id, all, taken)
      - if all.has(next) { library.parents_of(next).count_of(id) } else { 0 }

  if all.size > 0 {
    taking_lifts_holds(library, id, all[..all.size - 1], taken, next)
  }
}

spec fn Library.is_in_turn(self, order: [Id], all: [Id]) -> Bool {
  order.size > 0
    and order.first() == all.first()
    and every at in 1..order.size { order[at] == @next_after(order[..at], all) }
}

spec fn Library.is_linked(self, all: [Id]) -> Bool {
  every at, id in all {
    every parent in @parents_of(id) { all.get(at + 1) == parent }
  }
}

proof fn chain_is_in_turn(library: Library, all: [Id]) {
  require all.size > 0, all.all_distinct(each => each), library.is_linked(all)
  claim library.is_in_turn(all, all)

  prove every at in 1..all.size { all[at] == library.next_after(all[..at], all) }
}

spec fn Library.are_the_ancestors(self, from: Id, ids: [Id]) -> Bool {
  ids.first() == from
    and Size.of(ids.size) is not none
    and ids.all_distinct(each => each)
    and (every id in ids { @reaches(from, id, ids.size - 1) })
    and every id: Id, steps: Size {
      if @reaches(from, id, steps) { ids.has(id) }
    }
}

// No type has two turns, so as many turns as there are types leave none out.
proof fn turns_keep_all(library: Library, from: Id, order: [Id], all: [Id]) {
  require library.are_the_ancestors(from, all)
  require library.is_in_turn(order, all), order.size == all.size
  claim library.are_the_ancestors(from, order) and every id in all { order.has(id) }

  pigeonhole(order, id => id, all)
}

proof fn paths_join(library: Library, from: Id, middle: Id, to: Id, steps: Int, more: Int) {
  require steps >= 0, more >= 0
  claim if library.reaches(from, middle, steps) and library.reaches(middle, to, more) {
    library.reaches(from, to, steps + more)
  }

  decreases more

  reaches_later(library, from, middle, steps, steps + more)
  if more > 0 {
    prove every child: Id {
      if library.reaches(from, middle, steps) and library.reaches(middle, child, more - 1) {
        library.reaches(from, child, steps + more - 1)
      }
    } by {
      paths_join(library, from, middle, child, steps, more - 1)
    }
  }
}

proof fn descent_is_transitive(library: Library, from: Id, middle: Id, to: Id) {
  claim if library.descends(from, middle) and library.descends(middle, to) {
    library.descends(from, to)
  }

  prove every first: Id, steps: Steps, second: Id, more: Steps {
    if library.reaches(from, first, steps.count)
        and library.parents_of(first).has(middle)
        and library.reaches(middle, second, more.count)
        and library.parents_of(second).has(to) {
      library.descends(from, to)
    }
  } by {
    to_middle = max(steps.count, 0) + 1
    onward = max(more.count, 0)
    paths_join(library, from, middle, second, to_middle, onward)
  }
}

// Without a cycle, one of the types that are waiting has no descendant among them.
proof fn one_is_lowest(library: Library, taken: [Id], all: [Id]) {
  require every id in all { not library.descends(id, id) }
  claim (every id in all { taken.has(id) }) or any id in all {
    not taken.has(id) and every other in all { taken.has(other) or not library.descends(other, id) }
  }

  if all.last() is some(last) {
    one_is_lowest(library, taken, all[..all.size - 1])
    prove every other: Id, id: Id {
      if library.descends(other, last) and library.descends(last, id) {
        library.descends(other, id)
      }
    } by {
      descent_is_transitive(library, other, last, id)
    }
  }
}

// So there's always a free one to take, and none is taken while its child is waiting.
proof fn children_come_first(library: Library, from: Id, order: [Id], all: [Id], at: Int) {
  require library.are_the_ancestors(from, order),
    library.is_in_turn(order, all),
    0 <= at < order.size
  require every id in all { not library.descends(id, id) }
  claim every later in at + 1..order.size { not library.parents_of(order[later]).has(order[at]) }

  if at > 0 {
    prove every later in at..order.size {
      all.has(order[later]) and not order[..at].has(order[later])
    }

    prove every child: Id, id: Id {
      if library.parents_of(child).has(id) { library.descends(child, id) }
    }

    one_is_lowest(library, order[..at], all)
    prove any id in all { library.is_free(id, order[..at], all) }
  }
}

// A list that has the parents of all its types has their ancestors too.
proof fn no_way_out(library: Library, ids: [Id], from: Id, to: Id, steps: Int) {
  require ids.has(from),
    every id in ids {
      every parent in library.parents_of(id) { ids.has(parent) }
    }

  claim if library.reaches(from, to, steps) { ids.has(to) }
  decreases steps

  if steps > 0 {
    prove every child: Id {
      if library.reaches(from, child, steps - 1) { ids.has(child) }
    } by {
      no_way_out(library, ids, from, child, steps - 1)
    }
  }
}

proof fn descendants_come_first(library: Library, from: Id, order: [Id], all: [Id]) {
  require library.are_the_ancestors(from, order), library.is_in_turn(order, all)
  require every id in all { order.has(id) }
  claim if (every id in order { not library.descends(id, id) }) {
    every later in 0..order.size {
      every earlier in 0..later { not library.descends(order[later], order[earlier]) }
    }
  }

  if (every id in order { not library.descends(id, id) }) {
    prove every at in 0..order.size {
      every later in at + 1..order.size { not library.parents_of(order[later]).has(order[at]) }
    } by {
      children_come_first(library, from, order, all, at)
    }

    prove every id in order {
      every parent in library.parents_of(id) {
        library.reaches(from, parent, order.size) and order.has(parent)
      }
    }

    // Each tail of the order has its own types' parents, so no path leads to an earlier type.
    prove every later in 0..order.size {
      every id: Id, steps: Steps {
        if library.reaches(order[later], id, steps.count) { order[later..].has(id) }
      }
    } by {
      no_way_out(library, order[later..], order[later], id, steps.count)
    }
  }
}
