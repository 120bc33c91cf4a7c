// Finds a type's ancestors, nearest first, and then puts them in the order in which they're asked
// for text and for members. proofs/lineage.stet has the reasons for both.
part of library

spec fn Library.parents_of(self, id: Id) -> [Id] {
  if @declarations.get(Int(id)) is some(found) { found.parents } else { [] }
}

// Whether going to a parent at most this many times can lead from `from` to `ancestor`.
spec fn Library.reaches(self, from: Id, ancestor: Id, steps: Int) -> Bool {
  decreases steps

  if steps <= 0 { return ancestor == from }
  ancestor == from or any child: Id {
    @parents_of(child).has(ancestor) and @reaches(from, child, steps - 1)
  }
}

// A path's length. An Int alone would limit it to 64 bits, and then two paths couldn't be joined.
spec data Steps { count: Int }

// Whether going to a parent one or more times can lead from `from` to `ancestor`.
spec fn Library.descends(self, from: Id, ancestor: Id) -> Bool {
  any child: Id, steps: Steps {
    @reaches(from, child, steps.count) and @parents_of(child).has(ancestor)
  }
}

// `known`, and then each of `ids` that's new.
spec fn with_new(known: [Id], ids: [Id]) -> [Id] {
  last = ids.last() else return known
  before = with_new(known, ids[..ids.size - 1])
  if before.has(last) { before } else { before + [last] }
}

// `from`, and then the parents of each of `children` as it lists them, without repeats.
spec fn Library.listed_by(self, from: Id, children: [Id]) -> [Id] {
  last = children.last() else return [from]
  with_new(@listed_by(from, children[..children.size - 1]), @parents_of(last))
}

// Returns the declaration and then its ancestors, nearest first. Of those that are equally near,
// the one that's listed first comes first. Each comes once, even if the parents form a cycle.
pub fn Library.nearest_first(self, from: Id) -> Set<Id> {
  claim result.keys().first() == from
  claim every later in 0..result.size {
    every earlier in 0..later { result.keys()[earlier] != result.keys()[later] }
  }

  // It has only ancestors, and has all of them.
  claim every at, id in result.keys() { @reaches(from, id, at) }
  claim every id: Id, steps: Size {
    if @reaches(from, id, steps) { result.has(id) }
  }

  // None comes before one that's nearer.
  claim every later in 0..result.size {
    every earlier in 0..later {
      every steps: Size {
        if @reaches(from, result.keys()[later], steps) {
          @reaches(from, result.keys()[earlier], steps)
        }
      }
    }
  }

  // Ties go to the parents of the earlier type, and then to the parent that's listed first.
  claim result.keys() == @listed_by(from, result.keys())

  var found = Set.of([from]), at = 0
  spec var depths: [Int] = [0]
  while at < found.size {
    invariant @has_searched(from, found.keys(), depths, at)
      and found.keys() == @listed_by(from, found.keys()[..at])

    spec before = found.keys()
    spec parents = @parents_of(found.keys()[at])
    for position, parent in @declarations[found.key_at(at)].parents {
      invariant @has_searched(from, found.keys(), depths, at) and before.is_prefix_of(found.keys())
      invariant found.keys() == with_new(before, parents[..position])
      invariant every id in parents[..position] {
        has_within(found.keys(), depths, id, depths[at] + 1)
      }

      if found.add(parent) {
        prove parents.has(parent) and @reaches(from, parent, depths[at] + 1)
        spec depths = depths + [depths[at] + 1]
      }
    }

    at += 1
  }

  proof search_is_nearest_first(self, from, found.keys(), depths)
  found
}

// A type's ancestors as they wait for their turn. Each is known by its position in `ids`.
type Queue {
  ids: Set<Id>,
  taken: List<Id>,
  is_waiting: List<Bool>,
  // How often each is listed as a parent by the others that are waiting.
  holds: List<Int>,
  // Those that are waiting, and have no holds.
  free: Heap<Int>,
  // None before this one is waiting.
  front: Size,
}

// The first of `ids` is the type itself, which doesn't wait.
fn Queue.new(library: Library, take ids: Set<Id>) -> Queue {
  require ids.size > 0
  spec all = (old ids).keys()
  claim result.is_sound(library) and result.ids.keys() == all and result.taken == [all[0]]

  taken: List<Id> = [ids.key_at(0)]
  var holds = List.filled(ids.size, 0)
  for child in 1..ids.size {
    invariant every at, id in all { holds[at] == library.holds_on(id, all[..child], taken) }

    spec before = holds
    spec parents = library.parents_of(all[child])
    for done, parent in library.declarations[ids.key_at(child)].parents {
      invariant every at, id in all {
        holds[at] == before[at] + if at == child { 0 } else { parents[..done].count_of(id) }
      }

      if ids.position(parent) is some(at) and at != child { holds[at] += 1 }
    }
  }

  var free = Heap<Int>()
  for next in 1..ids.size {
    invariant every at: Int {
      free.items().count_of(at) == Int(1 <= at < next and holds.get(at) == 0)
    }

    if holds[next] == 0 { push(edit free, next) }
  }

  is_waiting = List.filled_by(ids.size, at => at > 0)
  Queue { ids, taken, is_waiting, holds, free, front: 0 }
}

// These two keep the earliest position on top of the heap.
fn push(edit free: Heap<Int>, position: Int) {
  proved require is_heap(free.items(), (a, b) => a < b)
  claim is_heap(free.items(), (a, b) => a < b)
  claim every at: Int {
    free.items().count_of(at) == (old free).items().count_of(at) + Int(at == position)
  }

  free.push(position, (a, b) => a < b)
}

fn pop(edit free: Heap<Int>) -> Int? {
  proved require is_heap(free.items(), (a, b) => a < b)
  claim is_heap(free.items(), (a, b) => a < b)
  claim every at: Int {
    free.items().count_of(at) == (old free).items().count_of(at) - Int(result == at)
  }

  claim every at: Int {
    if (old free).items().count_of(at) > 0 { result is some(first) and first <= at }
  }

  claim if result is some(first) { (old free).items().count_of(first) > 0 }

  free.pop((a, b) => a < b)
}

fn Queue.take_next(edit self, library: Library) {
  proved require @is_sound(library)
  spec all = (old @ids).keys()
  claim @is_sound(library) and @ids.keys() == all
  claim library.next_after(old @taken, all) is some(next) and @taken == old @taken + [next]

  while not @is_waiting[@front] { @front += 1 }
  turn = pop(edit @free) else @front
  id = @ids.key_at(turn)
  prove @is_waiting[turn] and id == all[turn]
  prove every at, each in all {
    library.is_free(each, @taken, all) == (@is_waiting[at] and @holds[at] == 0)
  }

  prove library.next_after(@taken, all) == id
  spec parents = library.parents_of(id)
  prove every each in all {
    if each != id {
      library.holds_on(each, all, @taken + [id])
        == library.holds_on(each, all, @taken) - parents.count_of(each)
    }
  } by {
    taking_lifts_holds(library, each, all, @taken, id)
  }

  @is_waiting[turn] = false
  @taken.push(id)
  for done, parent in library.declarations[id].parents {
    invariant @holds.size == all.size and lists_the_free(@free, @is_waiting, @holds)
    invariant every at, each in all {
      if @is_waiting[at] {
        @holds[at] == library.holds_on(each, all, @taken) + parents[done..].count_of(each)
      }
    }

    if @ids.position(parent) is some(at) and @is_waiting[at] {
      @holds[at] -= 1
      if @holds[at] == 0 { push(edit @free, at) }
    }
  }
}

// Whether a type is still waiting, and isn't a parent of another that is.
spec fn Library.is_free(self, id: Id, taken: [Id], all: [Id]) -> Bool {
  not taken.has(id) and every other in all {
    other == id or taken.has(other) or not @parents_of(other).has(id)
  }
}

spec fn Library.next_after(self, taken: [Id], all: [Id]) -> Id? {
  all.first_where(id => @is_free(id, taken, all)) else all.first_where(id => not taken.has(id))
}

// Whether none of these has a parent besides the one after it.
fn Library.is_chain(self, ids: Set<Id>) -> Bool {
  claim if result { @is_linked(ids.keys()) }

  for at in 0..ids.size {
    for parent in @declarations[ids.key_at(at)].parents {
      if at + 1 == ids.size or parent != ids.key_at(at + 1) { return false }
    }
  }

  true
}

// Returns the declaration and then its ancestors. Those wait nearest first, and each turn goes to
// the first that isn't a parent of another one still waiting, or to the first if a cycle leaves
// none.
pub fn Library.lineage(self, from: Id) -> List<Id> {
  claim result.first() == from
  claim every later in 0..result.size {
    every earlier in 0..later { result[earlier] != result[later] }
  }

  // It has only ancestors, and has all of them.
  claim every id in result { @reaches(from, id, result.size - 1) }
  claim every id: Id, steps: Size {
    if @reaches(from, id, steps) { result.has(id) }
  }

  // Each turn goes by that rule.
  spec all = @nearest_first(from).keys()
  claim every at in 1..result.size { result[at] == @next_after(result[..at], all) }

  // Without a cycle, no type comes before its own descendant.
  claim if (every id in result { not @descends(id, id) }) {
    every later in 0..result.size {
      every earlier in 0..later { not @descends(result[later], result[earlier]) }
    }
  }

  ids = @nearest_first(from)

  // A plain chain is in order already, and the queue would make a long one slower by half.
  if @is_chain(ids) {
    proof chain_is_in_turn(self, all)
    proof turns_keep_all(self, from, all, all)
    proof descendants_come_first(self, from, all, all)
    return ids.keys()
  }

  var queue = Queue(self, ids)
  while queue.taken.size < queue.ids.size {
    invariant queue.is_sound(self) and queue.ids.keys() == all and @is_in_turn(queue.taken, all)

    queue.take_next(self)
  }

  proof turns_keep_all(self, from, queue.taken, all)
  proof descendants_come_first(self, from, queue.taken, all)
  queue.taken
}
