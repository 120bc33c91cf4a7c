// Tests of how one function is inherited, with a small generator and a model of their own. They add
// two things to those of sketches.tests and model.tests:
// - The inputs are plain values, and not made from a seed, so a failure shrinks to a small example.
// - All four types can declare the same function, with a result, and nothing is marked. So most
//   inputs inherit something. A sketch's families have no results, and its other types seldom
//   override.
import ./helpers { between, expect_no_dead_links, id_of }
import ./library { Library }
import ./pages
import ./reference
import ./site { Site }

// With so few names, the generated declarations often clash, shadow each other and form cycles.
type Name = a | b | c
type Slot = Int where 0 <= it <= 3

// The function f, in one of the types T0 to T3.
data Method {
  declared: List<Name>,
  has_result: Bool,
  is_described: Bool,
  tags: List<Name>,
  has_returns: Bool,
}

data Class { parents: List<Slot>, method: Method? }

fn distinct<T: Equal + Copy + Owned>(items: [T]) -> List<T> {
  var kept = List<T>()
  for item in items { kept.push_unique(item) }
  kept
}

// Each text says where it was written, and then has `extra`.
fn source_of(classes: [Class], extra: Str) -> Text {
  var source = ""
  for slot, class in classes {
    parents = class.parents.map(parent => "T{parent}").join(", ")
    source.add("type T{slot} {if parents.is_empty() { "" } else { ":" }} {parents} \{\n")
    if class.method is some(method) {
      if method.is_described { source.add("/// [T{slot}]{extra}\n") }
      for at, name in method.tags { source.add("/// @param {name} [T{slot} tag {at}]{extra}\n") }
      if method.has_returns { source.add("/// @returns [T{slot} result]{extra}\n") }
      parameters = distinct(method.declared).map(name => name.name).join(", ")
      source.add("fn f({parameters}){if method.has_result { " -> T0" } else { "" }}\n")
    }

    source.add("}\n")
  }

  source
}

// The model: follows every path through the parents, shortest first, and then lets children go
// ahead.
fn asking_order(classes: [Class], start: Int) -> List<Int> {
  var found: List<Int> = [start]
  for _ in classes {
    found =
      distinct(found + found.flat_map(slot => classes[slot].parents.map(parent => Int(parent))))
  }

  var order: List<Int> = [start], waiting = copy found[1..]
  while not waiting.is_empty() {
    free = waiting.find_where(slot => {
      waiting.all(other => other == slot or classes[other].parents.all(parent => parent != slot))
    })

    order.push(waiting.remove(free else 0))
  }

  order
}

fn first_said(classes: [Class], start: Int, says: fn(Int, Method) -> Text?) -> Text {
  for slot in asking_order(classes, start) {
    if classes[slot].method is some(method) and says(slot, method) is some(text) { return text }
  }

  "Not documented."
}

// Returns what the page should say about f, in order.
fn expected_texts(classes: [Class], start: Int, own: Method) -> List<Text> {
  var texts = List<Text>()
  texts.push(first_said(classes, start, (slot, method) => if method.is_described {
    "[T{slot}]"
  } else {
    none
  }))

  for position, name in distinct(own.declared) {
    texts.push(name.name)
    texts.push(first_said(classes, start, (slot, method) => {
      "[T{slot} tag {try method.tags.find(try distinct(method.declared).get(position))}]"
    }))
  }

  if own.has_result {
    texts.push(first_said(classes, start, (slot, method) => {
      if method.has_result and method.has_returns { "[T{slot} result]" } else { none }
    }))
  }

  texts
}

// Returns the paragraphs and the parameters' names in f's section, without the notes on
// inheritance.
fn shown_texts(html: Str) -> List<Text> {
  section = between(html, "</h3>", "</section>")[0]
  flat = section.replace("<p><small>", "<p>").replace("\"><code>", "<p>")
  between(flat, "<p>", "<").map(text => "{text.trim()}")
}

test "pages say what a simple model of inheritance says" (classes: [Class; 4]) {
  library = reference.of([source_of(classes, "")]).library
  for slot, class in classes {
    method = class.method else continue
    html = pages.page(Site(library), id_of(library, "T{slot}"))
    expect shown_texts(html.text()) == expected_texts(classes, slot, method)
  }
}

test "every stale tag is reported on its line, and no other" (classes: [Class; 4]) {
  source = source_of(classes, "")
  lines = source.lines()
  var expected = List<Text>()
  for slot, class in classes {
    method = class.method else continue
    for at, name in method.tags {
      if not method.declared.has(name) or method.tags[..at].has(name) {
        expected.push("/// @param {name} [T{slot} tag {at}]")
      }
    }

    if method.has_returns and not method.has_result {
      expected.push("/// @returns [T{slot} result]")
    }
  }

  stale = reference.of([source]).warnings.filter(warning => {
    warning.problem is :unknown_parameter(_, _) | :repeated_tag(_) | :unexpected_result(_)
  })

  expect stale.map(warning => "{lines[warning.place.line - 1]}") == expected
}

test "no link on a page is dead" (classes: [Class; 4]) {
  links = " \{@link a} \{@link b} \{@link c} \{@link f} \{@link T1.f} \{@link .T2}"
  expect_no_dead_links(reference.of([source_of(classes, links), "fn a(b)  module b"]).library)
}

// Returns the names that the links show, for each inherited text on a page that begins with "Uses".
fn names_in_links(library: Library, scope: Str) -> List<List<Text>> {
  html = pages.page(Site(library), id_of(library, scope)).into_text()
  between(html, "Uses", "<small>").map(text => between(text, "<code>", "</code>"))
}

// This goes by the pages themselves, and not by the model's.
test "inherited text never mixes its parameters up" (before: List<Name>, after: List<Name>) {
  written = distinct(before).map(name => "{name}")
  own = distinct(after).map(name => "{name}")
  text = "Uses {written.map(name => "\{@link {name}}").join(" ")}"
  tags = written.map(name => "/// @param {name} {text}\n").join("")
  library = reference.of([
    "type A \{\n/// {text}\n{tags}/// @returns {text}\nfn f({written.join(", ")}) -> A }",
    "type B : A \{ fn f({own.join(", ")}) -> A }  type C : B",
  ]).library
  texts = names_in_links(library, "B") + names_in_links(library, "C")
  expect texts.size == 3 + min(written.size, own.size)
  for shown in texts {
    expect shown.size == written.size
    for at, name in shown {
      // A name only gives way to a new one, and only if the function no longer has it.
      if name != written[at] {
        expect not written.has(name) and not own.has(written[at]) and own.size == written.size
      }
    }
  }
}
