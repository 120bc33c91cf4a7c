// Generates libraries in several files, and remembers what it wrote and where. It uses none of the
// program's code, so that model.tests can work out the right answers from a Sketch alone.
import random { Rng }

// With so few names, declarations often shadow and override each other.
pub const few_names: List<Text> = ["a", "b", "c", "d"]

pub data Spot { file: Int, line: Int }

pub type Subject = description | parameter(Text) | returns | see

// A paragraph or a tag. Its `words` are unlike any other note's, and are followed by a link.
pub data Note { subject: Subject, words: Text, link: Text, spot: Spot, link_spot: Spot }

// An example of one line, which is unlike any other. `below` is the nearest thing above it, apart
// from blank lines and examples, if that's a note.
pub data Sample { code: Text, below: Note? }

pub type Form = module | type | function

pub data Item {
  path: List<Text>,
  form: Form,
  parents: List<Text> = [],
  parameters: List<Text> = [],
  result_type: Text? = none,
  notes: List<Note> = [],
  samples: List<Sample> = [],
  is_marked: Bool = false,
  spot: Spot = Spot { file: 0, line: 0 },
}

pub fn Item.name(self) -> Text { @path.last() else "" }
pub fn Item.full_name(self) -> Text { @path.join(".") }
pub fn Item.is_in(self, scope: [Text]) -> Bool { @path == scope + [@name()] }

pub data Complaint { spot: Spot, message: Text }

pub data Sketch {
  // In the order they're declared.
  items: List<Item>,
  // Each file is a list of lines.
  files: List<List<Text>> = [[]],
  // Mistakes that were made on purpose, and that change no page.
  slips: List<Complaint> = [],
  // How likely each place in a comment is to get an @internal.
  mark_chance: F64 = 0.0,
}

pub fn Sketch.sources(self) -> List<Text> { @files.map(lines => lines.join("\n")) }

// How many modules, types and functions to try, apart from those inside types.
pub type Scale = Int where 1 <= it <= 30

fn pick<T: Copy + Owned>(edit rng: Rng, items: [T]) -> T { items[rng.below(items.size)] }

fn some_names(edit rng: Rng) -> List<Text> { rng.sample(few_names, rng.below(4)) }

// Usually the end of a real item's name, which may be hidden or out of scope where it's used.
fn mention(edit rng: Rng, items: [Item]) -> Text {
  if items.is_empty() or rng.chance(0.1) { return rng.sample(few_names, 2).join(".") }
  path = pick(edit rng, items).path
  if rng.chance(0.3) { ".{path.join(".")}" } else { path[rng.below(path.size)..].join(".") }
}

// A type's functions come straight after it.
fn declarations(edit rng: Rng, scale: Scale) -> List<Item> {
  var items = List<Item>(), modules: List<List<Text>> = [[]]
  for _ in 0..scale {
    path = pick(edit rng, modules) + [pick(edit rng, few_names)]
    if items.any(item => item.path == path) { continue }
    form = pick(edit rng, [Form.module, :module, :type, :type, :type, :function])
    items.push(Item { path, form })
    if form == :module { modules.push(path) }
    if form == :type {
      for name in some_names(edit rng) { items.push(Item { path: path + [name], form: :function }) }
    }
  }

  types = items.filter(item => item.form == :type)
  for edit item in items {
    if item.form == :type {
      item.parents = List.filled_by(rng.below(4), _ => mention(edit rng, types))
    }

    if item.form == :function {
      item.parameters = some_names(edit rng)
      if rng.chance(0.6) { item.result_type = mention(edit rng, types) }
    }
  }

  items
}

// Types whose parents are all found, so that diamonds are common. About half the time, a few of the
// parents may close a cycle.
fn relatives(edit rng: Rng, count: Int) -> List<Item> {
  var items: List<Item> = [Item { path: ["m"], form: :module }], paths = List<List<Text>>()
  for at in 0..count {
    paths.push(if rng.chance(0.3) { ["m", "T{at}"] } else { ["T{at}"] })
  }

  cycle_chance = pick(edit rng, [0.0, 0.2])
  var order = List.filled_by(count, at => at)
  rng.shuffle(edit order)
  for at in order {
    var parents = List<Text>()
    for _ in 0..rng.below(5) {
      choices = if rng.chance(cycle_chance) { count } else { at }
      if choices > 0 { parents.push(paths[rng.below(choices)].join(".")) }
    }

    items.push(Item { path: paths[at], form: :type, parents })
    for name in some_names(edit rng) {
      items.push(Item {
        path: paths[at] + [name],
        form: :function,
        parameters: some_names(edit rng),
      })
    }
  }

  items
}

// Adds a line to the last file, and returns where it is.
fn Sketch.write(edit self, line: Str) -> Spot {
  file = @files.size - 1
  @files[file].push(line)
  Spot { file, line: @files[file].size }
}

// Now and then, writes a line that should get this warning.
fn Sketch.slip(edit self, edit rng: Rng, line: Str, message: Str) -> Bool {
  if not rng.chance(0.05) { return false }
  spot = @write(line)
  @slips.push(Complaint { spot, message })
  true
}

// A plain comment with nothing but slashes, spaces and tabs.
fn ruled_line(edit rng: Rng) -> Text {
  starts: List<Text> = ["//", "  //", "// /", "//\t//", "////", "\t////////"]
  ends: List<Text> = ["", " ", "\t", " // "]
  pick(edit rng, starts) + pick(edit rng, ends)
}

fn Sketch.write_note(edit self, edit rng: Rng, subject: Subject) -> Note {
  link = if rng.chance(0.5) { pick(edit rng, few_names) } else { mention(edit rng, @items) }
  opening: Text = match subject {
    :description => ""
    :parameter(name) => "@param {name} "
    :returns => "@returns "
    :see => {
      spot = @write("/// @see {link}")
      return Note { subject, words: "", link, spot, link_spot: spot }
    }
  }

  above = @write("///")
  has_mark = rng.chance(0.05)
  words = "note{above.file}_{above.line}{if has_mark { " @internal" } else { "" }}"
  is_wrapped = rng.chance(0.3)
  spot = @write("/// {opening}{words}{if is_wrapped { "" } else { " \{@link {link}}" }}")
  if has_mark {
    @slips.push(Complaint { spot, message: "@internal marks nothing unless it begins a line" })
  }

  if is_wrapped and rng.chance(0.5) { _ = @write(ruled_line(edit rng)) }
  link_spot = if is_wrapped { @write("/// \{@link {link}}") } else { spot }
  Note { subject, words, link, spot, link_spot }
}

// Its note would get a warning if it were checked.
fn Sketch.write_mark(edit self, edit rng: Rng) -> Spot {
  notes: List<Text> = ["", " Private.", "\t\{@link gone}", "\n/// Private \{@link"]
  "/// @internal{pick(edit rng, notes)}".lines().map(line => @write(line))[0]
}

fn Sketch.maybe_mark(edit self, edit rng: Rng, at: Int) {
  if not rng.chance(@mark_chance) { return }
  spot = @write_mark(edit rng)
  if @items[at].is_marked {
    @slips.push(Complaint { spot, message: "@internal is repeated, and the first one is used" })
  }

  @items[at].is_marked = true
}

fn Sketch.maybe_samples(edit self, edit rng: Rng, at: Int, below: Note?) {
  while rng.chance(0.2) {
    if rng.chance(0.5) { _ = @write("///") }
    fence = @write("/// ```")
    code = "@sample{fence.file}_{fence.line}"
    for line in ["/// {code}", "/// ```"] { _ = @write(line) }
    @items[at].samples.push(Sample { code, below })
  }
}

// Tags may be missing, repeated or out of order, or be about something that isn't there.
fn Sketch.write_comment(edit self, edit rng: Rng, at: Int) {
  @maybe_mark(edit rng, at)
  @maybe_samples(edit rng, at, below: none)
  for _ in 0..rng.below(if @items[at].form == :function { 6 } else { 3 }) {
    parameter = Subject.parameter(pick(edit rng, @items[at].parameters + few_names))
    subject = pick(edit rng, [Subject.description, :returns, :see, parameter, parameter, parameter])
    note = @write_note(edit rng, subject)
    @items[at].notes.push(note)
    @maybe_samples(edit rng, at, below: note)
    line_count = @files[@files.size - 1].size
    _ = @slip(
      edit rng,
      "/// @parm a b",
      "@parm isn't a tag: the tags are @param, @returns, @see and @internal",
    )
    _ = @slip(edit rng, "/// @param a", "@param a has no text")
    @maybe_mark(edit rng, at)

    // A tag that's left off the page still comes between a paragraph and an example.
    if @files[@files.size - 1].size > line_count { @maybe_samples(edit rng, at, below: none) }
  }
}

const stray_message = "this comment isn't directly above a declaration"

// Writes a declaration that's commented out, with some or none of its comment still above it.
fn Sketch.write_leftover(edit self, edit rng: Rng) {
  parts: List<Text> = [
    "/// Left over.",
    "/// @param a left over",
    "/// @internal",
    "///",
    "/// ```\n/// old()\n/// ```",
  ]
  for at, line in rng.sample(parts, rng.below(4)).join("\n").lines() {
    spot = @write(line)
    if at == 0 { @slips.push(Complaint { spot, message: stray_message }) }
  }

  hidden: List<Text> = ["fn a(b)", "type c", "}", "-", "\u{a0}"]
  _ = @write(ruled_line(edit rng) + pick(edit rng, hidden))
}

fn Sketch.write_item(edit self, edit rng: Rng, at: Int) {
  if @slip(edit rng, "/// Stray.", stray_message) { _ = @write("") }
  if rng.chance(0.1) { @write_leftover(edit rng) }
  @write_comment(edit rng, at)
  if rng.chance(0.1) { _ = @write(ruled_line(edit rng)) }
  item = @items[at]
  parents: Text = if item.parents.is_empty() { "" } else { ": {item.parents.join(", ")}" }
  arrow: Text = if item.result_type is some(name) { " -> {name}" } else { "" }
  spot = @write(match item.form {
    :module => "module {item.name()}"
    :type => "type {item.name()} {parents} \{"
    :function => "fn {item.name()}({item.parameters.join(", ")}){arrow}"
  })

  @items[at].spot = spot
}

fn Sketch.reopen(edit self, edit rng: Rng, path: [Text]) {
  at = @items.find_where(item => item.path == path) else panic("the module is declared")
  if @items[at].is_marked or @items[at].notes.size + @items[at].samples.size > 0 {
    message = "module {path.join(".")} already has a comment, and that one is used"
    if @slip(edit rng, "/// Again.", message) and rng.chance(4.0 * @mark_chance) {
      _ = @write_mark(edit rng)
      @items[at].is_marked = true
    }
  } else {
    @maybe_mark(edit rng, at)
  }

  _ = @write("module {path[path.size - 1]} \{")
}

// The modules around each item are opened again for it, perhaps in a new file. About half of the
// libraries have no marks.
fn written(edit rng: Rng, take items: List<Item>) -> Sketch {
  var sketch = Sketch { items, mark_chance: pick(edit rng, [0.0, 0.0, 0.05, 0.15]) }, at = 0
  while at < sketch.items.size {
    item = sketch.items[at]
    if rng.chance(0.25) { sketch.files.push([]) }
    scope = item.path[..item.path.size - 1]
    for size in 1..=scope.size { sketch.reopen(edit rng, scope[..size]) }
    count = if item.form == :type {
      1 + sketch.items.count(each => each.is_in(item.path))
    } else {
      1
    }

    for each in at..at + count { sketch.write_item(edit rng, each) }
    _ = sketch.write("}".repeat(scope.size + if item.form == :type { 1 } else { 0 }))
    at += count
  }

  sketch
}

pub fn generate(seed: u64, scale: Scale) -> Sketch {
  var rng = random.new(seed)
  items = declarations(edit rng, scale)
  written(edit rng, items)
}

// A library of up to 11 types that inherit from each other.
pub fn family(seed: u64, scale: Scale) -> Sketch {
  var rng = random.new(seed)
  items = relatives(edit rng, 1 + scale / 3)
  written(edit rng, items)
}
