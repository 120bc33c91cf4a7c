import ./helpers { messages_of, warnings_in }

// Returns a comment that starts on line 1, and its warnings.
fn read(text: Str) -> (Comment, List<Text>) {
  var lines = List<CommentLine>(), warnings = List<Warning>()
  for index, line in text.lines() {
    lines.push(CommentLine { text: line, place: Place { file: 0, line: index + 1 } })
  }

  comment = parse(lines, edit warnings)
  (comment, messages_of(warnings))
}

fn words(text: Str) -> Paragraph { Paragraph { spans: [:words(text)] } }

test "a comment has paragraphs and tags" {
  (comment, warnings) = read("""
    One
    two.

    Three.
    @param a the first,
      and more
    @returns a sum
    @see other its twin

    Four.
    """)
  expect warnings.is_empty()
  expect comment.description == [words("One\ntwo."), words("Three."), words("Four.")]
  expect comment.parameters.keys() == ["a"]
  expect comment.parameters.get("a")?.text == words("the first,\nand more")
  expect comment.returns?.text == words("a sum")
  expect comment.see_also.map(link => "{link.name}/{link.label}") == ["other/its twin"]
}

test "a comment with only tags, examples or blanks has no description" {
  expect read(each("@return x", "```\nx\n```", " \n\t\n")).0.description.is_empty()
}

test "tags that are unknown, empty or repeated are reported and left out" {
  (comment, warnings) = read("""
    @parm a typo
    @param
    @param a
    @param a first
    @param a second
    @returns
    @returns first
    @return second
    @see
    @example
    """)
  expect comment.parameters.get("a")?.text == words("first")
  expect comment.returns?.text == words("first")
  expect warnings == [
    "1: @parm isn't a tag: the tags are @param, @returns, @see and @internal",
    "2: @param has no text",
    "3: @param a has no text",
    "5: @param a is repeated, and the first one is used",
    "6: @returns has no text",
    "8: @return is repeated, and the first one is used",
    "9: @see has no text",
    "10: @example isn't a tag: put an example between two lines of ```",
  ]
}

test "a link in a tag knows its line" {
  expect read("@param\na\nb\n\{@link").1
    == ["4: a link is written \{@link NAME} or \{@link NAME label}"]
}

test "a link in the label of @see is reported, unless it's in code" {
  expect read("@see a which calls\n\{@link b}, and not `\{@link c}`").1
    == ["2: the link to b is in the label of @see, which is shown as plain text"]
}

test "a link in the label of @see is reported on its own line, below a plain comment" {
  source = `
    /// Does it.
    /// @see g which calls
    //
    /// {@link f} twice
    fn f()
    /// Does more.
    fn g()
    `
  expect warnings_in(source)
    == ["4: the link to f is in the label of @see, which is shown as plain text"]
}

test "an unclosed example runs to the end of the comment" {
  (comment, warnings) = read("Text.\n```\n@param a b")
  expect comment.parameters.is_empty()
  expect comment.description[0].examples == [Example { caption: "", lines: ["@param a b"] }]
  expect warnings == ["2: this example has no closing line of backticks"]
}

test "a caption may have code in it" {
  (comment, warnings) = read("""
    ``` Documenting `wait`
    @param ms from the example
    ```
    @param ms the real text
    ``` Calling `wait`
    wait(5)
    ```
    """)
  expect comment.parameters.get("ms")?.text == words("the real text")
  expect warnings.is_empty() and comment.description.is_empty()
  expect comment.examples == [
    Example { caption: "Documenting `wait`", lines: ["@param ms from the example"] },
    Example { caption: "Calling `wait`", lines: ["wait(5)"] },
  ]
}

table Tempting | text: Str {
  parameter    | "@param a not a tag"
  result       | "  @returns nor this  "
  unknown      | "@end"
  link         | "\{@link nowhere"
  fence        | "```"
  captioned    | "```` more"
  blank        | ""
}

test "whatever an example holds is kept, and changes nothing around it" (inside: List<Tempting>) {
  lines = inside.map(line => "{line.text}")
  (comment, warnings) =
    read((["@param a real", "```` Use"] + lines + ["````", "After.", "@returns real"]).join("\n"))
  expect warnings.is_empty()
  expect comment.examples == [Example { caption: "Use", lines }]
  expect comment.description == [words("After.")]
  expect comment.parameters.values().map(tag => tag.text) == [words("real")]
  expect comment.returns?.text == words("real")
}

test "@internal needs no text, and any that it has is neither kept nor checked" {
  note = each("", " Goes soon.", " \{@link gone}\nand \{@link")
  (comment, warnings) = read("Before.\n@internal{note}\n\nAfter.")
  expect warnings.is_empty()
  expect comment == Comment {
    description: [words("Before."), words("After.")],
    mark: Place { file: 0, line: 2 },
  }
}

test "nothing but the tag itself is a mark" {
  text = each("Not @internal", "```\n@internal\n```", "@internally", "@Internal", "@see @internal")
  expect read(text).0.mark is none
}
