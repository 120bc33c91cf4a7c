import ./helpers { outline, page_of, warnings_in }
import ./reference
import ./sketches { Scale }

// Each is shortened to its line, the type, the function, the type that gives it and what that
// hides.
fn clashes_in(source: Str) -> List<Text> {
  warnings_in(source).filter_map(warning => {
    rest = try warning.strip_suffix(", whose parameters differ")
    rest.replace(" inherits", "").replace(" from", "").replace(", which hides", "")
  })
}

test "each name gets one warning, which has full names and the first function that differs" {
  source = `
    module m {
      type A { fn g()  fn f(x) }
      type Same { fn f(y: Int) -> Int }
      type B { fn f()  fn g(x) }
      type C { fn f(x, y) }
      type T : A, Same, B, C
    }
    `
  expect clashes_in(source) == ["6: m.T g m.A m.B.g", "6: m.T f m.A m.B.f"]
}

test "clashes are in the page's order, even if the parent has other functions too" {
  source = `
    /// @internal
    type A { fn g()  fn f()  fn h() }
    /// @internal
    type B { fn f(x)  fn g(x) }
    type T : A, B
    `
  expect warnings_in(source) == [
    "5: T inherits g from A, which hides B.g, whose parameters differ",
    "5: T inherits f from A, which hides B.f, whose parameters differ",
  ]
}

const two_closes = `
  type Reader {
    /// Stops reading.
    fn close()
  }
  type Writer {
    /// Stops writing.
    /// @param flush whether to send the rest
    fn close(flush)
  }

  `

test "a clash is reported only where the two functions meet" {
  source =
    two_closes + "type Duplex : Reader, Writer\ntype Socket : Duplex\ntype Pipe : Writer, Duplex\n"
  expect warnings_in(source)
    == ["10: Duplex inherits close from Reader, which hides Writer.close, whose parameters differ"]
  expect outline(page_of(source, "Socket")).last() == "Stops reading."
}

test "a function that's declared again, or is overridden, doesn't clash" {
  source = two_closes + `
    type Own : Reader, Writer { fn close() }
    type Quiet : Writer { fn close() }
    type Alike : Reader, Quiet
    `
  expect warnings_in(source) == []
  expect outline(page_of(source, "Alike")).last() == "Stops reading."
}

const pair = "type A \{ fn f() }  type B \{ fn f(x) }\n"

test "a pair that's passed over doesn't excuse a new one" {
  expect clashes_in(
    pair + "type P : A, B\ntype C \{ fn f(x) }  type D : C  type E : D\ntype T : P, E"
  ) == ["2: P f A B.f", "4: T f A C.f"]
}

test "a type that's its own parent still has its clash" {
  expect clashes_in(pair + "type T : T, Gone, A, A, B") == ["2: T f A B.f"]
}

test "two types on a cycle each have the pair already" {
  expect clashes_in(pair + "type T : U, A, B\ntype U : T") == []
}

// This doesn't ask where the two meet, so it would notice a clash that's passed over everywhere.
test "without a cycle, no page hides a different function in silence" (seed: u64, scale: Scale) {
  loaded = reference.of(sketches.family(seed, scale).sources())
  library = loaded.library
  if loaded.warnings.any(each => each.problem is :own_ancestor(_)) { return }
  for heir: Id, _ in library.declarations {
    for name, namesakes in offers.of(library, heir) {
      if namesakes.size < 2 or library.owner(namesakes[0]) == heir { continue }
      if library.current(namesakes)
          .map(id => arity(library, id))
          .all(count => count == arity(library, namesakes[0])) {
        continue
      }

      told = library.lineage(heir).map(id => library.full_name(id))
      expect loaded.warnings.any(each => {
        each.problem is :clash(where_met, function, _, _)
          and told.has(where_met)
          and function == name
      })
    }
  }
}
