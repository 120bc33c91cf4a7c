import ./helpers { id_of, warnings_in }
import ./model
import ./reference
import ./sketches { Scale, few_names }

const nested = `
  fn x()
  fn only_top()
  module outer { fn hidden() }
  module a {
    fn x()
    module outer { fn y() }
    type Base { fn x()  fn inherited() }
    fn inherited()
    type Child : Base { fn f(x, outer)  fn g() }
    type Own : Base { fn x()  fn g() }
    module b { fn g() }
  }
  `

fn target(author: Str, name: Str) -> Text {
  library = reference.of([nested]).library
  target_in(library, id_of(library, author), name)
}

fn target_in(library: Library, author: Id, name: Str) -> Text {
  match resolve(library, author, name) {
    some(:declaration(id)) => library.full_name(id)
    some(:parameter(position)) => "parameter {position}"
    none => "nothing"
  }
}

test "the innermost scope that has the name wins" {
  expect target("a.Child.f", "x") == "parameter 0"
  expect target("a.Own.g", "x") == "a.Own.x"
  expect target("a.Child.g", "x") == "a.Base.x"
  expect target("a.b.g", "x") == "a.x"
  expect target("outer.hidden", "x") == "x"
  expect target("a.Child.f", "only_top") == "only_top"
}

test "the comment of a type or a module starts inside it" {
  expect target("a.Child", "inherited") == "a.Base.inherited"
  expect target("a", "x") == "a.x"
}

test "a dotted name's first part decides, and a leading dot starts from the top" {
  expect target("a.Child.f", "outer.y") == "a.outer.y"
  expect target("x", "a.Child.inherited") == "a.Base.inherited"
  expect target("a.b.g", "outer.hidden") == "nothing"
  expect target("a.b.g", ".outer.hidden") == "outer.hidden"
  expect target("a.Child.f", ".x") == "x"
}

test "names in other scopes, and malformed ones, aren't found" {
  expect target("x", each("y", "a.only_top", "a.Child.f.x", ".", "a.", "..a", "a..x")) == "nothing"
}

test "a broken link is reported on its line, wherever it is in the comment" {
  source = `
    /// Fine: {@link p}.
    //
    /// Gone: {@link a}.
    /// @param p {@link b}
    /// @returns {@link c}
    /// @see d
    fn f(p) -> T
    `
  expect warnings_in(source) == [(3, "a"), (4, "b"), (5, "c"), (6, "d")].map(((line, name)) => {
    "{line}: the link to {name} leads to nothing that's in scope"
  })
}

test "parents may come later, and are reported if they're missing or form a cycle" {
  expect warnings_in("type A : B\ntype B : C, Gone, m\ntype C : B\nmodule m") == [
    "2: the parent Gone isn't a type that's in scope",
    "2: the parent m isn't a type that's in scope",
    "2: B is its own ancestor",
    "3: C is its own ancestor",
  ]
}

fn lineage_of_d(source: Str) -> Text {
  library = reference.of([source]).library
  library.lineage(id_of(library, "D")).map(id => library.full_name(id)).join(" ")
}

test "ancestors come nearest first, and once each" {
  expect lineage_of_d("type A  type B : A  type C : A  type D : B, C") == "D B C A"
}

test "an ancestor waits for its descendants" {
  expect lineage_of_d("type A  type B : A  type C : B  type D : C, A") == "D C B A"
  expect lineage_of_d("type A  type B : A, A  type C  type D : A, B, C") == "D B A C"
}

test "a cycle is entered at its first type, once no other is free" {
  expect lineage_of_d("type A : B  type B : A  type C  type D : A, B, C") == "D C A B"
  expect lineage_of_d("type A : A, D  type B  type D : A, B") == "D A B"
}

test "a link leads to the member that replaced an ancestor's" {
  library = reference.of(["type A \{ fn f() }  type B : A \{ fn f() }  type D : A, B"]).library
  expect target_in(library, id_of(library, "D"), each("f", "D.f")) == "B.f"
}

test "a name means what the model says, from every declaration" (seed: u64, scale: Scale) {
  sketch = sketches.generate(seed, scale)
  library = reference.of(sketch.sources()).library
  for author in sketch.items {
    id = id_of(library, author.full_name())
    for name in few_names + author.notes.map(note => note.link) {
      expected: Text = match model.meaning(sketch, author, name) {
        some(:item(item)) => item.full_name()
        some(:parameter(position)) => "parameter {position}"
        none => "nothing"
      }

      expect target_in(library, id, name) == expected
    }
  }
}
