import ./helpers { between, outline, page_of, warnings_in }

fn texts(source: Str) -> Text {
  var warnings = List<Warning>()
  split(source, 0, edit warnings).list.map(token => token.text).join(" ").trim()
}

// Returns each comment's lines, after the token that it's above.
fn attached(source: Str) -> List<Text> {
  var warnings = List<Warning>()
  tokens = split(source, 0, edit warnings)
  tokens.comments.map((at, lines) => {
    "{tokens.list[at].text}: {lines.map(line => line.text).join("|")}"
  })
}

fn stray_lines(source: Str) -> List<Int> {
  var warnings = List<Warning>()
  _ = split(source, 0, edit warnings)
  warnings.map(warning => warning.place.line)
}

test "code is split into names and symbols" {
  expect texts("fn f_1(a: List<b.C>)->D? // note") == "fn f_1 ( a : List < b . C > ) -> D ?"
  expect texts("\u{feff}type A\r\n\ttype B\r\n") == "type A type B"
  expect texts("") == ""
}

test "a carriage return ends a plain comment" {
  source = "// A header.\r/// Waits.\rfn wait()\r"
  expect texts(source) == "fn wait ( )"
  expect attached(source) == ["fn: Waits."]
}

test "a carriage return counts as a line in a warning" {
  expect warnings_in("/// Moves.\r/// @param y down\r/// @param x across\rfn move(x, y)\r")
    == ["3: x is declared before y, but documented after it"]
}

test "a character outside the notation is an error" {
  expect texts("\nfn é()") fails SourceError {
    place: Place { file: 0, line: 2 },
    message: "unexpected character 'é'",
  }

  expect texts("fn 1st()") fails SourceError { message: "unexpected character '1'", .. }
}

test "a comment belongs to the token directly below it" {
  expect attached("/// One.\n///\n  ///   Two.\na\nb") == ["a: One.||  Two."]
  expect attached("/// One.\n// /\t\n////////\na") == ["a: One."]
}

test "a comment with nothing directly below it is reported" {
  source = "/// Left behind.\n/// Still.\n\na /// Beside.\nb\n/// Last."
  expect stray_lines(source) == [1, 4, 6]
  expect attached(source).is_empty()
}

test "a plain comment with words ends the documentation above it" {
  source = "/// Old.\n{each("// fn wipe()", "//// An aside.", "// ----")}\n/// New.\na"
  expect stray_lines(source) == [1]
  expect attached(source) == ["a: New."]
}

test "a plain comment inside an example ends nothing" {
  expect attached("/// ````\n/// ```\n// plain\n/// ````\na") == ["a: ````|```|````"]
  expect attached("/// ```\n// plain\n/// unclosed\na") == ["a: ```|unclosed"]
}

test "an unclosed example stops at its comment's last line" {
  source = "/// Deletes.\n/// ```\n/// wipe()\n// fn wipe()\nfn save()"
  expect stray_lines(source) == [1] and attached(source).is_empty()
}

test "an unclosed example doesn't reach into the next comment" {
  expect attached("/// ```\n{each("a", "")}\n/// Old.\n// b\n/// New.\nc").last() == "c: New."
}

test "a commented-out function doesn't hand its comment on" {
  source = "/// Deletes everything.\n// fn wipe()\nfn save()\n"
  expect warnings_in(source)
    == ["1: this comment isn't directly above a declaration", "3: save isn't documented"]
  expect outline(page_of(source)).last_items(2) == ["fn save()", "Not documented."]
}

test "a plain comment inside an unclosed example lets two comments become one" {
  source = "/// Deletes everything.\n/// ```\n// fn wipe()\n/// Saves.\nfn save()\n"
  expect warnings_in(source) == ["2: this example has no closing line of backticks"]
  html = page_of(source)
  expect between(html, "<p>", "</p>") == ["Deletes everything."]
  expect between(html, "<pre><code>", "</code></pre>") == ["Saves."]
}

test "a line of slashes lets an unclosed example carry its comment past a plain one" {
  source = "/// Deletes everything.\n/// ```\n// fn wipe()\n////////\nfn save()\n"
  expect warnings_in(source) == ["2: this example has no closing line of backticks"]
  expect outline(page_of(source))[2..4] == ["fn save()", "Deletes everything."]
}

test "an example keeps a line that has more than three slashes" {
  source = "/// Does it.\n/// ```\n///// set up\n// plain\n/// f()\n/// ```\nfn f()\n"
  expect warnings_in(source) == []
  expect between(page_of(source), "<pre><code>", "</code></pre>") == ["// set up\nf()"]
}

test "a no-break space after the slashes hides no fence and no tag" {
  source = """
    ////////
    /// Does it.
    //
    ///\u{a0}```
    ///// set up
    // plain
    /// @param y no
    /// ```
    ///\u{a0}@param x the input
    ////////
    fn f(x)
    """
  expect warnings_in(source) == []
  html = page_of(source)
  expect between(html, "<pre><code>", "</code></pre>") == ["// set up\n@param y no"]
  expect between(html, "<p>", "</p>") == ["Does it.", "the input"]
}
