import ./helpers { between, id_of }
import ./reference

fn body(scope: Str) -> Text {
  library = reference.of([source]).library
  html = page(Site(library), id_of(library, scope))
  (_, some(rest)) = html.text().cut_text("<body>\n") else panic("the page has no body")
  rest.trim_suffix("\n</body>\n</html>\n")
}

const source = `
  /// Tools.
  ///
  /// More.
  module m {
    /// A {@link Child}'s parent.
    type Base {
      /// Copies.
      /// @param to target
      /// @param from source
      /// @see Child
      fn copy(from, to)
    }
    type Child : Base, Gone {
      /// ``` Twice
      ///   @param <x>
      ///
      /// ```
      /// @see Base.copy the original
      fn copy(old: List<Base>, to) -> Int
    }
  }
  `

test "the index lists what's at the top level, with summaries" {
  expect body("") == `
    <h1>Reference</h1>
    <h2>Modules</h2>
    <dl>
    <dt><a href="./m.html"><code>m</code></a></dt><dd>Tools.</dd>
    </dl>
    `
}

test "a module's page has its description and its types" {
  expect body("m") == `
    <nav><a href="./index.html">Reference</a></nav>
    <h1><span class="kind">module</span> m</h1>
    <p>Tools.</p>
    <p>More.</p>
    <h2>Types</h2>
    <dl>
    <dt><a href="./m.Base.html"><code>Base</code></a></dt><dd>A <a href="./m.Child.html"><code>Child</code></a>&#39;s parent.</dd>
    <dt><a href="./m.Child.html"><code>Child</code></a></dt><dd></dd>
    </dl>
    `
}

test "a type's page has its functions, and says what they inherit" {
  from = `<a href="./m.Base.html#copy">m.Base.copy</a>`
  expect body("m.Child").replace(from, "BASE") == `
    <nav><a href="./index.html">Reference</a> / <a href="./m.html">m</a></nav>
    <h1><span class="kind">type</span> Child</h1>
    <p>Inherits from <code><a href="./m.Base.html">Base</a>, Gone</code></p>
    <h2>Functions</h2>
    <section id="copy">
    <h3><code>fn <b>copy</b>(old: List&lt;<a href="./m.Base.html">Base</a>&gt;, to) -&gt; Int</code></h3>
    <p class="overrides">Overrides BASE</p>
    <p>Copies. <small>(from BASE)</small></p>
    <h4>Parameters</h4>
    <dl>
    <dt id="copy.old"><code>old</code></dt><dd><p>source <small>(from <code>from</code> in BASE)</small></p></dd>
    <dt id="copy.to"><code>to</code></dt><dd><p>target <small>(from BASE)</small></p></dd>
    </dl>
    <h4>Returns</h4>
    <p><small>Not documented.</small></p>
    <h4>Examples</h4>
    <figure><figcaption>Twice</figcaption><pre><code>  @param &lt;x&gt;
    </code></pre></figure>
    <h4>See also</h4>
    <p><a href="./m.Base.html#copy">the original</a></p>
    </section>
    `
}

// Pieces of text that a comment or a browser could take for markup.
table Bait  | text: Str {
  script    | "<script>alert(1)</script>"
  closer    | "</code></pre></a>"
  attribute | "\"onclick='x'"
  entity    | "&lt;"
  comment   | "<!--"
  address   | "javascript:x"
  parameter | "@param"
  result    | "@returns"
}

fn unescaped(html: Str) -> Text {
  html
    .replace("&lt;", "<")
    .replace("&gt;", ">")
    .replace("&quot;", "\"")
    .replace("&#39;", "'")
    .replace("&amp;", "&")
}

// Returns all the tags of all the pages, when `text` is in every place that a comment has for it.
fn tags_around(text: Str) -> List<Text> {
  prose = "/// {text} `{text}` \{@link f {text}} \{@link {text}}\n"
  whole = "{prose}/// @see f {text}\n/// @see {text}\n/// ``` {text}\n/// {text}\n/// ```\n"
  tagged = "{whole}/// @param a\n{prose}/// @returns\n{prose}"
  library = reference.of([
    "{whole}module m \{\n{whole}type A \{\n{tagged}fn f(a) -> A }\ntype B : A \{ fn f(b) -> A }\ntype C : B }",
  ]).library
  site = Site(library)
  site.files.keys().flat_map(id => between(page(site, id).text(), "<", ">"))
}

test "no text in any part of a comment changes a page's tags" (pieces: List<Bait>) {
  expect tags_around("x{pieces.map(piece => piece.text).join("")}") == tags_around("x")
}

type ExamplePiece =
  | bait(Bait)
  | space
  | no_break
  | tab
  | name
  | link
  | slash
  | backtick
  | other(Char)

fn example_line(pieces: [ExamplePiece]) -> Text {
  var line = ""
  for piece in pieces {
    line.add(match piece {
      :bait(bait) => "{bait.text}"
      :space => " "
      :no_break => "\u{a0}"
      :tab => "\t"
      :name => " a b"
      :link => "\{@link gone}"
      :slash => "/"
      :backtick => "```"
      :other('\n' | '\r') => ""  // These would end the line.
      :other(char) => "{char}"
    })
  }

  line
}

// What's between the slashes and the text.
table Gap  | text: Str {
  space    | " "
  no_break | "\u{a0}"
  nothing  | ""
}

// How a line of an example is put in the source.
data Margin { gap: Gap, plain_above: List<ExamplePiece>? }

fn source_lines(line: Str, margin: Margin) -> List<Text> {
  needs_gap = line.starts_with(" ") or line.starts_with("\u{a0}")
  gap = if needs_gap and margin.gap == :nothing { " " } else { margin.gap.text }
  plain = margin.plain_above else return ["///{gap}{line}"]
  ["//{example_line(plain).trim_start_chars("/")}", "///{gap}{line}"]
}

test "an example goes from the source to the page as it was written" (
  title: List<ExamplePiece>,
  written: List<(List<ExamplePiece>, Margin)>,
  has_crlf: Bool,
) {
  lines = written.map(((pieces, _)) => example_line(pieces))
  caption = example_line(title)
  most_backticks = lines.map(line => line.count("`")).max() else 0
  fence = "`".repeat(max(3, max(most_backticks, caption.count("`")) + 1))
  comment = ["/// Before.", "/// {fence} {caption}"]
    + written.flat_map(((pieces, margin)) => source_lines(example_line(pieces), margin))
    + ["/// {fence}", "/// @param a after"]
  text = (comment.map(line => "  {line}") + ["fn f(a)"]).join(if has_crlf { "\r\n" } else { "\n" })
  loaded = reference.of([text])
  html = page(Site(loaded.library), loaded.library.top()).into_text()
  expect loaded.warnings.is_empty()
  expect between(html, "<pre><code>", "</code></pre>").map(shown => unescaped(shown))
    == [lines.join("\n")]
  expect between(html, "<figcaption>", "</figcaption>").map(shown => unescaped(shown)).join("")
    == caption.trim()
  expect between(html, "<p>", "</p>") == ["Before.", "after"]
}
