// A slow, plain version of README.md's rules. It works on full names, and shares no code with the
// program.
import ./sketches { Complaint, Form, Item, Note, Sketch, Subject }

fn find(sketch: Sketch, path: [Text]) -> Item? {
  sketch.items.first_where(item => item.path == path)
}

// Whether this is marked, or is inside something marked.
pub fn is_internal(sketch: Sketch, path: [Text]) -> Bool {
  sketch.items.any(item => item.is_marked and item.path == path.first_items(item.path.size))
}

fn split(name: Str) -> List<Text> { name.trim_prefix(".").split('.').map(part => "{part}") }

// The scopes that a name may start in, innermost first.
fn starts(from: [Text], name: Str) -> List<List<Text>> {
  if name.starts_with(".") { return [[]] }
  List.filled_by(from.size + 1, cut => copy from[..from.size - cut])
}

// What a parent or a result type means. Only the modules around `user` are searched.
pub fn named_type(sketch: Sketch, user: Item, name: Str) -> Item? {
  parts = split(name)
  for scope in starts(user.path[..user.path.size - 1], name) {
    if find(sketch, scope)?.form == :type or find(sketch, scope + [parts[0]]) is none { continue }
    found = try find(sketch, scope + parts)
    return if found.form == :type { found } else { none }
  }

  none
}

// Follows every path through the parents, shortest first. A type on a cycle is its own ancestor.
pub fn ancestors(sketch: Sketch, child: Item) -> List<Item> {
  var found = List<Item>(), level: List<Item> = [child]
  while not level.is_empty() {
    parents =
      level.flat_map(item => item.parents.filter_map(name => named_type(sketch, item, name)))
    level.clear()
    for parent in parents {
      if not (found + level).any(item => item.path == parent.path) { level.push(parent) }
    }

    found.extend(level)
  }

  found
}

fn is_parent(sketch: Sketch, parent: Item, child: Item) -> Bool {
  child.parents.any(name => named_type(sketch, child, name)?.path == parent.path)
}

// A type and its ancestors, in the order that they're asked for a member.
fn precedence(sketch: Sketch, child: Item) -> List<List<Text>> {
  var order: List<List<Text>> = [child.path]
  var waiting = ancestors(sketch, child).filter(item => item.path != child.path)
  while not waiting.is_empty() {
    free = waiting.find_where(item => {
      not waiting.any(other => other.path != item.path and is_parent(sketch, item, other))
    })

    order.push(waiting.remove(free else 0).path)
  }

  order
}

// Everything with this name that a scope has or inherits, in order of precedence.
fn members(sketch: Sketch, scope: [Text], name: Text) -> List<Item> {
  var owners: List<List<Text>> = [copy scope]
  if find(sketch, scope) is some(item) { owners = precedence(sketch, item) }
  owners.filter_map(owner => find(sketch, owner + [name]))
}

// The functions of an ancestor whose names no earlier type declares.
fn given_by(sketch: Sketch, heir: Item, ancestor: [Text]) -> List<Item> {
  sketch.items.filter(item => {
    item.is_in(ancestor) and members(sketch, heir.path, item.name())[0].path == item.path
  })
}

fn unmarked(items: [Item]) -> List<Item> { items.filter(item => not item.is_marked) }

// What the `members` command prints.
pub fn interface(sketch: Sketch, heir: Item) -> Text {
  var text = ""
  functions = precedence(sketch, heir).flat_map(owner => given_by(sketch, heir, owner))
  for function in unmarked(functions) {
    arrow: Text = if function.result_type is some(name) { " -> {name}" } else { "" }
    text.add("{function.full_name()}({function.parameters.join(", ")}){arrow}\n")
  }

  text
}

fn scope_of(function: Item) -> List<Text> { copy function.path[..function.path.size - 1] }

fn overrides(sketch: Sketch, function: Item, other: Item) -> Bool {
  members(sketch, scope_of(function), function.name())[1..].any(each => each.path == other.path)
}

// The functions of this name in a scope's ancestors that no other of them overrides.
fn current(sketch: Sketch, scope: [Text], name: Text) -> List<Item> {
  all = members(sketch, scope, name).filter(function => not function.is_in(scope))
  all.filter(function => not all.any(other => overrides(sketch, other, function)))
}

pub type Meaning = item(Item) | parameter(Int)

pub fn meaning(sketch: Sketch, author: Item, link: Text) -> Meaning? {
  if author.parameters.find(link) is some(position) { return :parameter(position) }
  parts = split(link)
  visible = starts(author.path, link).flat_map(scope => members(sketch, scope, parts[0]))
  var found = try visible.first()
  for part in parts[1..] { found = try members(sketch, found.path, part).first() }
  :item(found)
}

// The notes on a subject that count: all of the paragraphs and @see tags, but the first of any
// other.
fn notes_on(item: Item, subject: Subject) -> List<Note> {
  notes = item.notes.filter(note => note.subject == subject)
  if subject is :description | :see { notes } else { copy notes.first_items(1) }
}

type Part = description | position(Int) | result

fn own_notes(function: Item, part: Part) -> List<Note> {
  match part {
    :description => notes_on(function, :description)
    :position(at) => notes_on(function, :parameter(function.parameters.get(at) else return []))
    :result => if function.result_type is none { [] } else { notes_on(function, :returns) }
  }
}

// Returns the function whose words are shown for a part.
fn author_of(sketch: Sketch, function: Item, part: Part) -> Item? {
  candidates = members(sketch, function.path[..function.path.size - 1], function.name())
  candidates.first_where(candidate => not own_notes(candidate, part).is_empty())
}

pub fn file_of(path: [Text]) -> Text {
  if path.is_empty() { "index.html" } else { "{path.join(".")}.html" }
}

fn address(item: Item) -> Text {
  if item.form != :function { return file_of(item.path) }
  "{file_of(item.path[..item.path.size - 1])}#{item.name()}"
}

// A link is [ADDRESS label], or just the label if there's nothing to lead to.
fn link_to(sketch: Sketch, item: Item, label: Str, parameter: Str = "") -> Text {
  if is_internal(sketch, item.path) { return label }
  "[{address(item)}{if parameter.is_empty() { "" } else { "." }}{parameter} {label}]"
}

fn full_link(sketch: Sketch, item: Item) -> Text { link_to(sketch, item, item.full_name()) }

// Whether the parameter of `author` in this position has the same name in `heir`, or was renamed.
fn is_kept(author: Item, heir: Item, at: Int) -> Bool {
  new_name = heir.parameters.get(at) else return false
  old_name = author.parameters[at]
  is_renamed = author.parameters.size == heir.parameters.size
    and not heir.parameters.has(old_name)
    and not author.parameters.has(new_name)
  new_name == old_name or is_renamed
}

// A note from the comment of `author`, as it's shown for `subject`.
fn shown(sketch: Sketch, note: Note, author: Item, subject: Item) -> Text {
  link: Text = match meaning(sketch, author, note.link) {
    some(:item(item)) => link_to(sketch, item, note.link.trim_prefix("."))
    some(:parameter(at)) => {
      owner = if is_kept(author, subject, at) { subject } else { author }
      link_to(sketch, owner, owner.parameters[at], parameter: owner.parameters[at])
    }
    none => note.link
  }

  "{note.words} {link}".trim()
}

fn shown_type(sketch: Sketch, user: Item, name: Str) -> Text {
  if named_type(sketch, user, name) is some(found) { link_to(sketch, found, name) } else { name }
}

// The examples that belong to a paragraph of the description.
fn samples_of(author: Item, note: Note) -> List<Text> {
  if note.subject != :description { return [] }
  author.samples.filter(sample => sample.below == note).map(sample => sample.code)
}

fn in_full(sketch: Sketch, notes: [Note], author: Item, subject: Item) -> List<Text> {
  notes.flat_map(note => [shown(sketch, note, author, subject)] + samples_of(author, note))
}

fn passage(sketch: Sketch, function: Item, part: Part) -> List<Text> {
  author = author_of(sketch, function, part) else return ["Not documented."]
  notes = own_notes(author, part)
  var lines = in_full(sketch, notes, author, function)
  if author.path != function.path {
    var source = full_link(sketch, author)
    if part is :position(at) and author.parameters[at] != function.parameters[at] {
      source = "{author.parameters[at]} in {source}"
    }

    if samples_of(author, notes[notes.size - 1]).is_empty() {
      lines[lines.size - 1].add(" (from {source})")
    } else {
      lines.push("(from {source})")
    }
  }

  lines
}

fn other_samples(item: Item) -> List<Text> {
  others = item.samples.filter(sample => sample.below?.subject != :description)
  if others.is_empty() { [] } else { ["Examples"] + others.map(sample => sample.code) }
}

fn see_also(sketch: Sketch, item: Item) -> List<Text> {
  links = notes_on(item, :see).map(note => shown(sketch, note, item, item))
  if links.is_empty() { [] } else { ["See also", links.join(", ")] }
}

fn signature(sketch: Sketch, function: Item, name: Str) -> Text {
  arrow = function.result_type.map(returned => " -&gt; {shown_type(sketch, function, returned)}")
  "fn {name}({function.parameters.join(", ")}){arrow else ""}"
}

// The first paragraph that the function would get if `heir` declared it again without a comment.
fn inherited_text(sketch: Sketch, heir: Item, function: Item) -> Text {
  again = Item { ..function, path: heir.path + [function.name()], notes: [] }
  supposed = Sketch { items: sketch.items + [again] }
  author = author_of(supposed, again, :description) else return "Not documented."
  text = shown(sketch, own_notes(author, :description)[0], author, function)
  if author.path == function.path { return text }
  "{text} (from {full_link(sketch, author)})"
}

fn inherited(sketch: Sketch, heir: Item) -> List<Text> {
  var lines = List<Text>()
  for ancestor in precedence(sketch, heir)[1..] {
    for at, function in unmarked(given_by(sketch, heir, ancestor)) {
      if at == 0 {
        giver = find(sketch, ancestor) else panic("an ancestor is declared")
        lines.push("Inherited from {full_link(sketch, giver)}")
      }

      lines.push(signature(sketch, function, link_to(sketch, function, function.name())))
      lines.push(inherited_text(sketch, heir, function))
    }
  }

  lines
}

fn full_links(sketch: Sketch, items: [Item]) -> Text {
  items.map(item => full_link(sketch, item)).join(", ")
}

fn published(sketch: Sketch) -> List<Item> {
  sketch.items.filter(item => not is_internal(sketch, item.path))
}

fn subtypes(sketch: Sketch, parent: Item) -> List<Text> {
  children =
    published(sketch).filter(item => item.path != parent.path and is_parent(sketch, parent, item))
  if children.is_empty() { [] } else { ["Subtypes", full_links(sketch, children)] }
}

fn section(sketch: Sketch, function: Item) -> List<Text> {
  var lines: List<Text> = [signature(sketch, function, function.name())]
  overridden = current(sketch, scope_of(function), function.name())
  if not overridden.is_empty() { lines.push("Overrides {full_links(sketch, overridden)}") }
  lines += passage(sketch, function, :description)
  if not function.parameters.is_empty() { lines.push("Parameters") }
  for at, name in function.parameters {
    lines.push(name)
    lines += passage(sketch, function, :position(at))
  }

  if function.result_type is not none {
    lines.push("Returns")
    lines += passage(sketch, function, :result)
  }

  lines + other_samples(function) + see_also(sketch, function)
}

fn description(sketch: Sketch, scope: Item) -> List<Text> {
  in_full(sketch, notes_on(scope, :description), scope, scope)
}

fn introduction(sketch: Sketch, scope: Item) -> List<Text> {
  var lines: List<Text> = ["[index.html Reference]", "{scope.form} {scope.name()}"]
  for size in 1..scope.path.size {
    lines[0].add(" / [{file_of(scope.path[..size])} {scope.path[size - 1]}]")
  }

  parents = scope.parents.map(name => shown_type(sketch, scope, name))
  if not parents.is_empty() { lines.push("Inherits from {parents.join(", ")}") }
  lines + description(sketch, scope) + other_samples(scope) + see_also(sketch, scope)
}

// Returns a line for each heading, paragraph, example and term on the page of a scope.
pub fn page(sketch: Sketch, path: [Text]) -> List<Text> {
  var lines: List<Text> = if find(sketch, path) is some(scope) {
    introduction(sketch, scope)
  } else {
    ["Reference"]
  }

  for (form, heading) in [(Form.module, "Modules"), (:type, "Types"), (:function, "Functions")] {
    for at, item in published(sketch).filter(item => item.is_in(path) and item.form == form) {
      if at == 0 { lines.push(heading) }
      if form == :function {
        lines += section(sketch, item)
      } else {
        lines.push("[{address(item)} {item.name()}]")
        lines.extend(description(sketch, item).first_items(1))
      }
    }
  }

  if find(sketch, path) is some(scope) {
    lines += inherited(sketch, scope) + subtypes(sketch, scope)
  }

  lines
}

// Returns the top level and each module and type that has a page.
pub fn scopes(sketch: Sketch) -> List<List<Text>> {
  [List<Text>()] + published(sketch).filter(item => item.form != :function).map(item => item.path)
}

fn tag_of(subject: Subject) -> Text? {
  match subject {
    :parameter(name) => "@param {name}"
    :returns => "@returns"
    :description | :see => none
  }
}

// What's wrong with a tag that isn't a repeat, given the notes above it.
fn mismatch(item: Item, subject: Subject, above: [Note]) -> Text? {
  tag = try tag_of(subject)
  if item.form != :function {
    return "{tag.cut(' ').0} doesn't apply to {item.full_name()}, which isn't a function"
  }

  :parameter(name) = subject else {
    return if item.result_type is none {
      "{item.full_name()} returns nothing, but has @returns"
    } else {
      none
    }
  }

  position =
    item.parameters.find(name) else return "{item.full_name()} has no parameter named {name}"
  var documented = List<Text>()
  for note in above {
    if note.subject is :parameter(other) and item.parameters.has(other) {
      documented.push_unique(other)
    }
  }

  previous = try documented.last()
  if item.parameters[..position].has(previous) { return none }
  "{name} is declared before {previous}, but documented after it"
}

fn comment_complaints(sketch: Sketch, item: Item) -> List<Complaint> {
  var found = List<Complaint>()
  for at, note in item.notes {
    above = item.notes[..at]
    if tag_of(note.subject) is some(tag) and above.any(other => other.subject == note.subject) {
      found.push(Complaint {
        spot: note.spot,
        message: "{tag} is repeated, and the first one is used",
      })

      continue
    }

    if mismatch(item, note.subject, above) is some(message) {
      found.push(Complaint { spot: note.spot, message })
    }

    if meaning(sketch, item, note.link) is none {
      message = "the link to {note.link} leads to nothing that's in scope"
      found.push(Complaint { spot: note.link_spot, message })
    }
  }

  found
}

fn gaps(sketch: Sketch, function: Item) -> List<Text> {
  if is_internal(sketch, function.path) { return [] }
  name = function.full_name()
  var parts: List<(Part, Text)> = [(:description, "{name} has no description")]
  for at, parameter in function.parameters {
    parts.push((:position(at), "{name} has no @param for {parameter}"))
  }

  if function.result_type is not none {
    parts.push((:result, "{name} has no @returns for its result"))
  }

  missing = parts.filter(((part, _)) => author_of(sketch, function, part) is none)
  if missing.size == parts.size {
    ["{name} isn't documented"]
  } else {
    missing.map(((_, message)) => message)
  }
}

// Text that was written for another name is only trusted if the parameter seems just to be renamed.
fn doubtful_texts(sketch: Sketch, function: Item) -> List<Text> {
  var messages = List<Text>()
  for at, name in function.parameters {
    author = author_of(sketch, function, :position(at)) else continue
    if is_kept(author, function, at) { continue }
    source = "{author.parameters[at]} in {author.full_name()}"
    messages.push(
      "{function.full_name()} inherits the text for {name} from {source}, whose parameters differ"
    )
  }

  messages
}

fn clashes(sketch: Sketch, heir: Item) -> List<Text> {
  parents = sketch.items.filter(item => item.path != heir.path and is_parent(sketch, item, heir))
  functions = precedence(sketch, heir)[1..].flat_map(owner => given_by(sketch, heir, owner))
  functions.filter_map(function => {
    hidden = try current(sketch, heir.path, function.name()).first_where(other => {
      other.parameters.size != function.parameters.size and not parents.any(parent => {
        had = members(sketch, parent.path, function.name()).map(each => each.path)
        had.has(function.path) and had.has(other.path)
      })
    })

    "{heir.full_name()} inherits {function.name()} from {scope_of(function).join(".")}, "
      + "which hides {hidden.full_name()}, whose parameters differ"
  })
}

fn missing_parents(sketch: Sketch, item: Item) -> List<Text> {
  unknown = item.parents.filter(name => named_type(sketch, item, name) is none)
  unknown.map(name => "the parent {name} isn't a type that's in scope")
}

fn declaration_complaints(sketch: Sketch, item: Item) -> List<Text> {
  if item.form == :function { return gaps(sketch, item) + doubtful_texts(sketch, item) }
  var messages = missing_parents(sketch, item)
  if ancestors(sketch, item).any(ancestor => ancestor.path == item.path) {
    messages.push("{item.full_name()} is its own ancestor")
  }

  messages + clashes(sketch, item)
}

// Returns every warning, in order of file and line.
pub fn warnings(sketch: Sketch) -> List<Complaint> {
  var found = copy sketch.slips
  for item in sketch.items {
    found += comment_complaints(sketch, item)
    found += declaration_complaints(sketch, item)
      .map(message => Complaint { spot: item.spot, message })
  }

  found.sorted_by(each => (each.spot.file, each.spot.line))
}

// Returns the warnings that the `members` command prints.
pub fn interface_warnings(sketch: Sketch, heir: Item) -> List<Complaint> {
  owners = precedence(sketch, heir)
  sketch.items.filter(item => owners.has(item.path)).flat_map(item => {
    missing_parents(sketch, item).map(message => Complaint { spot: item.spot, message })
  })
}
