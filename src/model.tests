// A slow, plain version of README.md's rules. It works on full names, and shares no code with the
// program.
import ./sketches { Item, Sketch }

fn find(sketch: Sketch, path: [Text]) -> Item? {
  sketch.items.first_where(item => item.path == path)
}

fn split(name: Str) -> List<Text> { name.trim_prefix(".").split('.').map(part => "{part}") }

// The scopes that a name may start in, innermost first.
fn starts(from: [Text], name: Str) -> List<List<Text>> {
  if name.starts_with(".") { return [[]] }
  List.filled_by(from.size + 1, cut => copy from[..from.size - cut])
}

// What a parent or a result type means. Only the modules around `user` are searched.
pub fn named_type(sketch: Sketch, user: Item, name: Str) -> Item? {
  parts = split(name)
  for scope in starts(user.path[..user.path.size - 1], name) {
    if find(sketch, scope)?.form == :type or find(sketch, scope + [parts[0]]) is none { continue }
    found = try find(sketch, scope + parts)
    return if found.form == :type { found } else { none }
  }

  none
}

// Follows every path through the parents, shortest first. A type on a cycle is its own ancestor.
pub fn ancestors(sketch: Sketch, child: Item) -> List<Item> {
  var found = List<Item>(), level: List<Item> = [child]
  while not level.is_empty() {
    parents =
      level.flat_map(item => item.parents.filter_map(name => named_type(sketch, item, name)))
    level.clear()
    for parent in parents {
      if not (found + level).any(item => item.path == parent.path) { level.push(parent) }
    }

    found.extend(level)
  }

  found
}

// Everything with this name that a scope has or inherits, nearest first.
fn members(sketch: Sketch, scope: [Text], name: Text) -> List<Item> {
  var owners: List<List<Text>> = [copy scope]
  if find(sketch, scope) is some(item) { owners += ancestors(sketch, item).map(each => each.path) }
  owners.filter_map(owner => find(sketch, owner + [name]))
}

pub type Meaning = item(Item) | parameter(Int)

pub fn meaning(sketch: Sketch, author: Item, link: Text) -> Meaning? {
  if author.parameters.find(link) is some(position) { return :parameter(position) }
  parts = split(link)
  visible = starts(author.path, link).flat_map(scope => members(sketch, scope, parts[0]))
  var found = try visible.first()
  for part in parts[1..] { found = try members(sketch, found.path, part).first() }
  :item(found)
}
