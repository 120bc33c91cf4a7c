fn texts(source: Str) -> Text {
  var warnings = List<Warning>()
  split(source, 0, edit warnings).list.map(token => token.text).join(" ").trim()
}

// Returns each comment's lines, after the token that it's above.
fn attached(source: Str) -> List<Text> {
  var warnings = List<Warning>()
  tokens = split(source, 0, edit warnings)
  tokens.comments.map((at, lines) => {
    "{tokens.list[at].text}: {lines.map(line => line.text).join("|")}"
  })
}

fn stray_lines(source: Str) -> List<Int> {
  var warnings = List<Warning>()
  _ = split(source, 0, edit warnings)
  warnings.map(warning => warning.place.line)
}

test "code is split into names and symbols" {
  expect texts("fn f_1(a: List<b.C>)->D? // note") == "fn f_1 ( a : List < b . C > ) -> D ?"
  expect texts("\u{feff}type A\r\n\ttype B\r\n") == "type A type B"
  expect texts("") == ""
}

test "a carriage return ends a plain comment" {
  source = "// A header.\r/// Waits.\rfn wait()\r"
  expect texts(source) == "fn wait ( )"
  expect attached(source) == ["fn: Waits."]
}

test "a character outside the notation is an error" {
  expect texts("\nfn é()") fails SourceError {
    place: Place { file: 0, line: 2 },
    message: "unexpected character 'é'",
  }

  expect texts("fn 1st()") fails SourceError { message: "unexpected character '1'", .. }
}

test "a comment belongs to the token directly below it" {
  expect attached("/// One.\n///\n  ///   Two.\na\nb") == ["a: One.||  Two."]
  expect attached("/// One.\n// /\t\n////////\na") == ["a: One."]
}

test "a comment with nothing directly below it is reported" {
  source = "/// Left behind.\n/// Still.\n\na /// Beside.\nb\n/// Last."
  expect stray_lines(source) == [1, 4, 6]
  expect attached(source).is_empty()
}

test "a plain comment with words ends the documentation above it" {
  source = "/// Old.\n{each("// fn wipe()", "//// An aside.", "// ----")}\n/// New.\na"
  expect stray_lines(source) == [1]
  expect attached(source) == ["a: New."]
}

test "a plain comment inside an example ends nothing" {
  expect attached("/// ````\n/// ```\n// plain\n/// ````\na") == ["a: ````|```|````"]
  expect attached("/// ```\n// plain\n/// unclosed\na") == ["a: ```|unclosed"]
}

test "an unclosed example stops at its comment's last line" {
  source = "/// Deletes.\n/// ```\n/// wipe()\n// fn wipe()\nfn save()"
  expect stray_lines(source) == [1] and attached(source).is_empty()
}

test "an unclosed example doesn't reach into the next comment" {
  expect attached("/// ```\n{each("a", "")}\n/// Old.\n// b\n/// New.\nc").last() == "c: New."
}
