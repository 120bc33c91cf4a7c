import ./helpers { between, id_of, outline, page_of, warnings_in }
import ./reference
import ./samples { io_module }

fn body(scope: Str) -> Text {
  library = reference.of([tools]).library
  html = page(Site(library), id_of(library, scope))
  (_, some(rest)) = html.text().cut_text("<body>\n") else panic("the page has no body")
  rest.trim_suffix("\n</body>\n</html>\n")
}

const tools = `
  /// Tools.
  ///
  /// More.
  module m {
    /// A {@link Child}'s parent.
    type Base {
      /// Copies.
      /// @param to target
      /// @param from source
      /// @see Child
      fn copy(from, to)
    }
    type Child : Base, Gone {
      /// ``` Twice
      ///   @param <x>
      ///
      /// ```
      /// @see Base.copy the original
      fn copy(old: List<Base>, to) -> Int
    }
  }
  `

test "the index lists what's at the top level, with summaries" {
  expect body("") == `
    <h1>Reference</h1>
    <h2>Modules</h2>
    <dl>
    <dt><a href="./m.html"><code>m</code></a></dt><dd>Tools.</dd>
    </dl>
    `
}

test "a module's page has its description and its types" {
  expect body("m") == `
    <nav><a href="./index.html">Reference</a></nav>
    <h1><span class="kind">module</span> m</h1>
    <p>Tools.</p>
    <p>More.</p>
    <h2>Types</h2>
    <dl>
    <dt><a href="./m.Base.html"><code>Base</code></a></dt><dd>A <a href="./m.Child.html"><code>Child</code></a>&#39;s parent.</dd>
    <dt><a href="./m.Child.html"><code>Child</code></a></dt><dd></dd>
    </dl>
    `
}

test "a type's page has its functions, and says what they inherit" {
  from = `<a href="./m.Base.html#copy">m.Base.copy</a>`
  expect body("m.Child").replace(from, "BASE") == `
    <nav><a href="./index.html">Reference</a> / <a href="./m.html">m</a></nav>
    <h1><span class="kind">type</span> Child</h1>
    <p>Inherits from <code><a href="./m.Base.html">Base</a>, Gone</code></p>
    <h2>Functions</h2>
    <section id="copy">
    <h3><code>fn <b>copy</b>(old: List&lt;<a href="./m.Base.html">Base</a>&gt;, to) -&gt; Int</code></h3>
    <p class="overrides">Overrides BASE</p>
    <p>Copies. <small>(from BASE)</small></p>
    <h4>Parameters</h4>
    <dl>
    <dt id="copy.old"><code>old</code></dt><dd><p>source <small>(from <code>from</code> in BASE)</small></p></dd>
    <dt id="copy.to"><code>to</code></dt><dd><p>target <small>(from BASE)</small></p></dd>
    </dl>
    <h4>Returns</h4>
    <p><small>Not documented.</small></p>
    <h4>Examples</h4>
    <figure><figcaption>Twice</figcaption><pre><code>  @param &lt;x&gt;
    </code></pre></figure>
    <h4>See also</h4>
    <p><a href="./m.Base.html#copy">the original</a></p>
    </section>
    `
}

test "a type's page lists what it inherits, under the ancestor that gives it" {
  expect warnings_in(io_module) == []
  lines = outline(page_of(io_module, "io.File"))
  expect lines.filter(line => line.starts_with("fn ") or line.starts_with("Inherited ")) == [
    "fn read(size: Int) -&gt; Bytes",
    "fn seek(to: Int)",
    "Inherited from [io.Reader.html io.Reader]",
    "fn [io.Reader.html#line line]() -&gt; Text?",
    "Inherited from [io.Writer.html io.Writer]",
    "fn [io.Writer.html#write write](data)",
    "Inherited from [io.Closeable.html io.Closeable]",
    "fn [io.Closeable.html#close close]()",
  ]
}

const diamond = `
  module m {
    type Item
    type A {
      /// Takes {@link x}.
      /// @param x the item
      fn f(x: Item)
    }
    type B : A { fn f(y: Item) }
    type C : A {
      /// Rewrites {@link z}.
      ///
      /// The second paragraph isn't in the list.
      fn f(z: Item)
    }
  }
  type Item
  type D : m.B, m.C
  type E : m.B, m.C { fn f(w) }
  `

test "an inherited function has the text it would get if it were declared again" {
  expect warnings_in(diamond) == []
  expect outline(page_of(diamond, "D"))[3..] == [
    "Inherited from [m.B.html m.B]",
    "fn [m.B.html#f f](y: [m.Item.html Item])",
    "Rewrites [m.B.html#f.y y]. (from [m.C.html#f m.C.f])",
  ]
}

test "an inherited function gets no second warning about its gaps" {
  source = "type A \{ fn f() }\ntype B : A"
  expect warnings_in(source) == ["1: A.f isn't documented"]
  expect outline(page_of(source, "B")).last_items(2) == ["fn [A.html#f f]()", "Not documented."]
}

test "a type's page links to each other type that lists it as a parent, once" {
  expect outline(page_of(io_module, "io.File")).last_items(2)
    == ["Subtypes", "[io.TempFile.html io.TempFile]"]
  expect not page_of(io_module, "io.TempFile").contains("Subtypes")
  expect outline(page_of(diamond, "m.B")).last_items(2) == ["Subtypes", "[D.html D], [E.html E]"]

  source = "type Z : A, .A\ntype A : A\ntype B : A"
  expect warnings_in(source) == ["2: A is its own ancestor"]
  expect outline(page_of(source, "A")).last_items(2) == ["Subtypes", "[Z.html Z], [B.html B]"]
}

fn overrides_on(html: Str) -> List<Text> {
  outline(html).filter(line => line.starts_with("Overrides"))
}

test "a function links to each current one that it overrides" {
  expect overrides_on(page_of(io_module, "io.File"))
    == ["Overrides [io.Reader.html#read io.Reader.read]"]
  expect overrides_on(page_of(diamond, "E")) == ["Overrides [m.B.html#f m.B.f], [m.C.html#f m.C.f]"]
  expect overrides_on(page_of(diamond, "m.A")) == []
}

test "on a cycle, a function overrides the others but never itself" {
  source = `
    type A : B {
      /// Does it.
      fn f()
      /// Does more.
      fn g()
    }
    type B : A { fn f() }
    type C : B { fn f()  fn g() }
    `
  expect warnings_in(source) == ["1: A is its own ancestor", "7: B is its own ancestor"]
  expect overrides_on(page_of(source, "A")) == ["Overrides [B.html#f B.f]"]
  expect overrides_on(page_of(source, "C")) == ["Overrides [A.html#g A.g]"]
}

test "an example stays with the paragraph above it, and is inherited with it" {
  source = `
    type A {
      /// Never do this:
      /// ```
      /// remove(root)
      /// ```
      /// Do this instead:
      ///
      /// ```
      /// remove(tmp)
      /// ```
      /// @param path what to remove
      /// ```
      /// remove(last)
      /// ```
      fn remove(path)
    }
    type B : A { fn remove(path) }
    type C : A
    type D : A {
      /// Keeps a copy.
      fn remove(path)
    }
    `
  advice: List<Text> = ["Never do this:", "remove(root)", "Do this instead:", "remove(tmp)"]
  from_a = "(from [A.html#remove A.remove])"
  expect warnings_in(source) == []
  expect outline(page_of(source, "A"))[4..13]
    == advice + ["Parameters", "path", "what to remove", "Examples", "remove(last)"]
  expect outline(page_of(source, "B"))[6..]
    == advice + [from_a, "Parameters", "path", "what to remove {from_a}"]
  expect outline(page_of(source, "C"))[5..] == ["Never do this:"]
  expect outline(page_of(source, "D"))[6..]
    == ["Keeps a copy.", "Parameters", "path", "what to remove {from_a}"]
}

// Pieces of text that a comment or a browser could take for markup.
table Bait  | text: Str {
  script    | "<script>alert(1)</script>"
  closer    | "</code></pre></a>"
  attribute | "\"onclick='x'"
  entity    | "&lt;"
  comment   | "<!--"
  address   | "javascript:x"
  parameter | "@param"
  result    | "@returns"
}

fn unescaped(html: Str) -> Text {
  html
    .replace("&lt;", "<")
    .replace("&gt;", ">")
    .replace("&quot;", "\"")
    .replace("&#39;", "'")
    .replace("&amp;", "&")
}

// Returns all the tags of all the pages, when `text` is in every place that a comment has for it.
fn tags_around(text: Str) -> List<Text> {
  prose = "/// {text} `{text}` \{@link f {text}} \{@link {text}}\n"
  whole = "{prose}/// @see f {text}\n/// @see {text}\n/// ``` {text}\n/// {text}\n/// ```\n"
  tagged = "{whole}/// @param a\n{prose}/// @returns\n{prose}"
  library = reference.of([
    "{whole}module m \{\n{whole}type A \{\n{tagged}fn f(a) -> A }\ntype B : A \{ fn f(b) -> A }\ntype C : B }",
  ]).library
  site = Site(library)
  site.files.keys().flat_map(id => between(page(site, id).text(), "<", ">"))
}

test "no text in any part of a comment changes a page's tags" (pieces: List<Bait>) {
  expect tags_around("x{pieces.map(piece => piece.text).join("")}") == tags_around("x")
}

type ExamplePiece =
  | bait(Bait)
  | space
  | no_break
  | tab
  | name
  | link
  | slash
  | backtick
  | other(Char)

fn example_line(pieces: [ExamplePiece]) -> Text {
  var line = ""
  for piece in pieces {
    line.add(match piece {
      :bait(bait) => "{bait.text}"
      :space => " "
      :no_break => "\u{a0}"
      :tab => "\t"
      :name => " a b"
      :link => "\{@link gone}"
      :slash => "/"
      :backtick => "```"
      :other('\n' | '\r') => ""  // These would end the line.
      :other(char) => "{char}"
    })
  }

  line
}

// What's between the slashes and the text.
table Gap  | text: Str {
  space    | " "
  no_break | "\u{a0}"
  nothing  | ""
}

// How a line of an example is put in the source.
data Margin { gap: Gap, plain_above: List<ExamplePiece>? }

fn source_lines(line: Str, margin: Margin) -> List<Text> {
  needs_gap = line.starts_with(" ") or line.starts_with("\u{a0}")
  gap = if needs_gap and margin.gap == :nothing { " " } else { margin.gap.text }
  plain = margin.plain_above else return ["///{gap}{line}"]
  ["//{example_line(plain).trim_start_chars("/")}", "///{gap}{line}"]
}

test "an example goes from the source to the page as it was written" (
  title: List<ExamplePiece>,
  written: List<(List<ExamplePiece>, Margin)>,
  has_crlf: Bool,
) {
  lines = written.map(((pieces, _)) => example_line(pieces))
  caption = example_line(title)
  most_backticks = lines.map(line => line.count("`")).max() else 0
  fence = "`".repeat(max(3, max(most_backticks, caption.count("`")) + 1))
  comment = ["/// Before.", "/// {fence} {caption}"]
    + written.flat_map(((pieces, margin)) => source_lines(example_line(pieces), margin))
    + ["/// {fence}", "/// @param a after"]
  text = (comment.map(line => "  {line}") + ["fn f(a)"]).join(if has_crlf { "\r\n" } else { "\n" })
  loaded = reference.of([text])
  html = page(Site(loaded.library), loaded.library.top()).into_text()
  expect loaded.warnings.is_empty()
  expect between(html, "<pre><code>", "</code></pre>").map(shown => unescaped(shown))
    == [lines.join("\n")]
  expect between(html, "<figcaption>", "</figcaption>").map(shown => unescaped(shown)).join("")
    == caption.trim()
  expect between(html, "<p>", "</p>") == ["Before.", "after"]
}
