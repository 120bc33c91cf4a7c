import ./library { Id, Library }
import ./pages
import ./problems { Warning }
import ./reference
import ./site { Site }

// Returns each warning's message, after its line.
pub fn messages_of(warnings: [Warning]) -> List<Text> {
  warnings.map(warning => "{warning.place.line}: {warning.problem.message()}")
}

pub fn warnings_in(source: Str) -> List<Text> { messages_of(reference.of([source]).warnings) }

// Builds all the pages of one source, and returns the HTML of the one with this name.
pub fn page_of(source: Str, name: Str = "index") -> Text {
  library = reference.of([source]).library
  site = Site(library)
  built = Map.of_pairs(site.files.map((id, file) => (file, pages.page(site, id).into_text())))
  built.get("{name}.html") else panic("the test's source has no such page")
}

// Finds a declaration by its full name.
pub fn id_of(library: Library, name: Str) -> Id {
  for id: Id, _ in library.declarations {
    if library.full_name(id) == name { return id }
  }

  panic("the test's source doesn't declare that name")
}

// Returns a line for each heading, paragraph, example and term in a page's body. A link is
// [ADDRESS label].
pub fn outline(html: Str) -> List<Text> {
  (_, some(body)) = html.cut_text("<body>") else panic("the page has no body")
  var text = ""
  for piece in body.replace("\n", " ").split('<') {
    (tag, after) = piece.cut('>')
    if tag.strip_prefix("a href=\"./") is some(address) {
      text.add("[{address.trim_suffix("\"")} ")
    }

    if tag == "/a" { text.add("]") }
    if tag is "/p" | "/pre" | "/dt" | "/dd" | "/nav" | "/h1" | "/h2" | "/h3" | "/h4" {
      text.add("\n")
    }

    text.add(after else "")
  }

  text.lines().map(line => line.words().list().join(" ")).filter(line => not line.is_empty())
}

// Returns the text between each `opener` and the `closer` after it.
pub fn between(html: Str, opener: Str, closer: Str) -> List<Text> {
  html.split_text(opener)[1..].map(rest => "{rest.cut_text(closer).0}")
}

// Expects each link on each page to lead to a page or an anchor, and no two of those to share an
// address.
pub fn expect_no_dead_links(library: Library) {
  site = Site(library)
  var addresses = Set<Text>(), links = List<Text>()
  for id, file in site.files {
    html = pages.page(site, id)
    expect addresses.add("./{file}")
    for anchor in between(html.text(), " id=\"", "\"") { expect addresses.add("./{file}#{anchor}") }
    links.append(between(html.text(), " href=\"", "\""))
  }

  expect links.filter(link => not addresses.has(link)) == []
}
