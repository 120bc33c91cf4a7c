import ./helpers { id_of, outline, page_of, warnings_in }
import ./reference

// Returns the description, each parameter and the result, each with its author.
fn entry(source: Str, function: Str) -> List<Text> {
  library = reference.of([source]).library
  found = of(library, id_of(library, function))
  [shown(library, found.description)]
    + found.parameters.map(row => "{row.name}: {shown(library, row.passage)}")
    + [shown(library, found.returns)]
}

fn shown(library: Library, passage: Passage?) -> Text {
  found = passage else return "-"
  [:words(words)] = found.paragraphs[0].spans else panic("these tests use only plain words")
  "{words} ({library.full_name(found.author)})"
}

const base = `
  type Base {
    /// Copies.
    /// @param from source
    /// @param to target
    /// @returns count
    fn copy(from, to) -> Int
  }

  `

test "parameters are in declaration order, once each, whatever the comment says" {
  source = "/// @param c 3\n/// @param x 0\n/// @param a 1\n/// @param c 4\nfn f(a, b, c)"
  expect entry(source, "f") == ["-", "a: 1 (f)", "b: -", "c: 3 (f)", "-"]
}

test "parameters are inherited by position, even if their names are swapped" {
  expect entry(base + "type T : Base \{ fn copy(to, from) -> Int }", "T.copy") == [
    "Copies. (Base.copy)",
    "to: source (Base.copy)",
    "from: target (Base.copy)",
    "count (Base.copy)",
  ]
}

test "only the gaps are filled" {
  expect entry(base + "type T : Base \{\n/// Own.\n/// @param b mine\nfn copy(a, b, c) }", "T.copy")
    == ["Own. (T.copy)", "a: source (Base.copy)", "b: mine (T.copy)", "c: -", "-"]
  expect entry(base + "type T : Base \{\n/// @returns mine\nfn copy(a) -> Int }", "T.copy")
    == ["Copies. (Base.copy)", "a: source (Base.copy)", "mine (T.copy)"]
}

test "each part comes from the first ancestor that has it" {
  source = base + `
    type Left : Base
    type Right : Base {
      /// Right.
      /// @param y second
      /// @param stale never shown
      /// @returns stale too
      fn copy(x, y)
    }
    type Both : Left, Right { fn copy(stale, b) -> Int }
    `
  expect entry(source, "Both.copy") == [
    "Right. (Right.copy)",
    "stale: source (Base.copy)",
    "b: second (Right.copy)",
    "count (Base.copy)",
  ]
}

test "nothing comes from a child, an outer scope or a function with another name" {
  source = "/// Outer.\nfn f()\ntype A \{\n/// Other.\nfn g()\nfn f() }\ntype B : A \{\n/// Child.\nfn f() }"
  expect entry(source, "A.f") == ["-", "-"]
}

test "a parent that rewrote a description beats the grandparent" {
  template = `
    type Collection {
      /// Adds it somewhere.
      /// @param item what to add
      fn add(item)
    }
    type List : Collection {
      /// Inserts it.
      /// @param index where it goes
      /// @param item what to insert
      fn add(index, item)
    }
    type Mid : List
    type Deque : PARENTS {
      fn add(index, item)
    }
    `
  source = template.replace("PARENTS", each("Collection, List", "Mid, Collection"))
  expect warnings_in(source) == []
  expect outline(page_of(source, "Deque")).has("Inserts it. (from [List.html#add List.add])")
}

test "inheritDoc in braces is plain text, so it takes the place of the inherited description" {
  source = base + "type T : Base \{\n/// \{@inheritDoc}\nfn copy() }"
  expect warnings_in(source) == [] and entry(source, "T.copy") == ["\{@inheritDoc} (T.copy)", "-"]
}
