import ./helpers { id_of }
import ./reference

fn body(scope: Str) -> Text {
  library = reference.of([source]).library
  html = page(Site(library), id_of(library, scope))
  (_, some(rest)) = html.text().cut_text("<body>\n") else panic("the page has no body")
  rest.trim_suffix("\n</body>\n</html>\n")
}

const source = `
  /// Tools.
  ///
  /// More.
  module m {
    /// A {@link Child}'s parent.
    type Base {
      /// Copies.
      /// @param to target
      /// @param from source
      /// @see Child
      fn copy(from, to)
    }
    type Child : Base, Gone {
      /// ``` Twice
      ///   @param <x>
      ///
      /// ```
      /// @see Base.copy the original
      fn copy(old: List<Base>, to) -> Int
    }
  }
  `

test "the index lists what's at the top level, with summaries" {
  expect body("") == `
    <h1>Reference</h1>
    <h2>Modules</h2>
    <dl>
    <dt><a href="./m.html"><code>m</code></a></dt><dd>Tools.</dd>
    </dl>
    `
}

test "a module's page has its description and its types" {
  expect body("m") == `
    <nav><a href="./index.html">Reference</a></nav>
    <h1><span class="kind">module</span> m</h1>
    <p>Tools.</p>
    <p>More.</p>
    <h2>Types</h2>
    <dl>
    <dt><a href="./m.Base.html"><code>Base</code></a></dt><dd>A <a href="./m.Child.html"><code>Child</code></a>&#39;s parent.</dd>
    <dt><a href="./m.Child.html"><code>Child</code></a></dt><dd></dd>
    </dl>
    `
}

test "a type's page has its functions, and says what they inherit" {
  from = `<a href="./m.Base.html#copy">m.Base.copy</a>`
  expect body("m.Child").replace(from, "BASE") == `
    <nav><a href="./index.html">Reference</a> / <a href="./m.html">m</a></nav>
    <h1><span class="kind">type</span> Child</h1>
    <p>Inherits from <code><a href="./m.Base.html">Base</a>, Gone</code></p>
    <h2>Functions</h2>
    <section id="copy">
    <h3><code>fn <b>copy</b>(old: List&lt;<a href="./m.Base.html">Base</a>&gt;, to) -&gt; Int</code></h3>
    <p>Copies. <small>(from BASE)</small></p>
    <h4>Parameters</h4>
    <dl>
    <dt id="copy.old"><code>old</code></dt><dd><p>source <small>(from <code>from</code> in BASE)</small></p></dd>
    <dt id="copy.to"><code>to</code></dt><dd><p>target <small>(from BASE)</small></p></dd>
    </dl>
    <h4>Returns</h4>
    <p><small>Not documented.</small></p>
    <h4>Examples</h4>
    <figure><figcaption>Twice</figcaption><pre><code>  @param &lt;x&gt;
    </code></pre></figure>
    <h4>See also</h4>
    <p><a href="./m.Base.html#copy">the original</a></p>
    </section>
    `
}
