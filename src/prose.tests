fn line(number: Int) -> Place { Place { file: 0, line: number } }

// Returns the spans of a paragraph on line 1, and the lines that have malformed links.
fn read(text: Str) -> (List<Span>, List<Int>) {
  var warnings = List<Warning>()
  paragraph = parse(text, line(1), edit warnings)
  (paragraph.spans, warnings.map(warning => warning.place.line))
}

test "a paragraph has words, code and links" {
  (spans, malformed) = read("Use `x` on\n\{@link a.B} or \{@link c the\nother}.")
  expect malformed.is_empty()
  expect spans == [
    :words("Use "),
    :code("x"),
    :words(" on\n"),
    :link(Link { name: "a.B", label: "", place: line(2) }),
    :words(" or "),
    :link(Link { name: "c", label: "the\nother", place: line(2) }),
    :words("."),
  ]
}

test "a link inside code is only code" {
  expect read("`\{@link a}`") == ([:code("\{@link a}")], [])
}

test "backticks in a row aren't taken for empty code" {
  expect read("Use ``x`` or ``a`b``.")
    == ([:words("Use "), :code("x"), :words(" or "), :code("a`b"), :words(".")], [])
  expect read("A fence is ```, as \{@link a} says of `x`").0 == [
    :words("A fence is ```, as "),
    :link(Link { name: "a", label: "", place: line(1) }),
    :words(" says of "),
    :code("x"),
  ]
}

test "other braces, at signs and a lone backtick are words" {
  text = "a \{b} me@example.org ` é"
  expect read(text) == ([:words(text)], [])
}

test "a malformed link is reported on its line, and kept as words" {
  text = "a\nb {each("\{@link", "\{@link}", "\{@link }", "\{@link a", "\{@linked a}")}"
  expect read(text) == ([:words(text)], [2])
}

test "an unclosed link doesn't swallow the next one" {
  expect read("\{@link a \{@link b}")
    == ([:words("\{@link a "), :link(Link { name: "b", label: "", place: line(1) })], [1])
}

type Backticks = Int where 1 <= it <= 4

// Backticks that nothing closes, code between so many backticks, or a link.
type Piece = unclosed(Backticks) | code(Backticks, inside: List<Backticks>) | link

test "a paragraph is read as the words, code and links that it was made of" (pieces: List<Piece>) {
  var text = "start ", spans: List<Span> = [:words("start ")], unclosed = Set<Int>()
  for piece in pieces {
    var after = " then "
    match piece {
      // Backticks that were left open aren't used again, since that would close them.
      :unclosed(count) | :code(count, _) if unclosed.has(count) => continue
      :code(_, inside) if inside.any(other => unclosed.has(other)) => continue
      :unclosed(count) => {
        _ = unclosed.add(count)
        after = "`".repeat(count) + after
      }
      :code(count, inside) => {
        others = inside.filter(other => other != count).map(other => "`".repeat(other))
        code = "\{@link no} {others.join(" ")} é"
        text.add("{"`".repeat(count)}{code}{"`".repeat(count)}")
        spans.push(:code(code))
      }
      :link => {
        text.add("\{@link a}")
        spans.push(:link(Link { name: "a", label: "", place: line(1) }))
      }
    }

    text.add(after)
    if edit spans.last() is some(:words(before)) {
      before.add(after)
    } else {
      spans.push(:words(after))
    }
  }

  expect read(text) == (spans, [])
}
