// These tests go from a generated source all the way to its pages and warnings, and most
// compare those with model.tests.
import tasks
import ./helpers { between, expect_no_dead_links, id_of, outline }
import ./model
import ./pages
import ./site { Site }
import ./sketches { Scale, Sketch }

fn expect_the_model_pages(sketch: Sketch) {
  library = of(sketch.sources()).library
  site = Site(library)
  expect site.files.values() == model.scopes(sketch).map(path => model.file_of(path))
  for path in model.scopes(sketch) {
    html = pages.page(site, id_of(library, path.join(".")))
    expect outline(html.text()) == model.page(sketch, path)
  }

  expect_no_dead_links(library)
}

test "every text and link on every page is what the model says" (seed: u64, scale: Scale) {
  expect_the_model_pages(sketches.generate(seed, scale))
}

test "the pages of a family of types are what the model says" (seed: u64, scale: Scale) {
  expect_the_model_pages(sketches.family(seed, scale))
}

fn expect_the_model_warnings(sketch: Sketch) {
  warnings = of(sketch.sources()).warnings
  expect warnings.map(each => "{each.place.file}:{each.place.line}: {each.problem.message()}")
    == model.warnings(sketch).map(each => "{each.spot.file}:{each.spot.line}: {each.message}")
}

test "every warning is what the model says, with its file and line" (seed: u64, scale: Scale) {
  expect_the_model_warnings(sketches.generate(seed, scale))
}

test "the warnings about a family of types are what the model says" (seed: u64, scale: Scale) {
  expect_the_model_warnings(sketches.family(seed, scale))
}

// CR CR LF is what a file has after being converted for Windows twice.
table Ending | text: Str {
  lf         | "\n"
  cr_lf      | "\r\n"
  cr         | "\r"
  cr_cr_lf   | "\r\r\n"
}

test "the way that lines end changes no page and no warning" (seed: u64, scale: Scale) {
  sketch = sketches.generate(seed, scale)
  ending = each(Ending.all).text
  expect of(sketch.files.map(lines => lines.join(ending))) == of(sketch.sources())
}

test "a no-break space after the slashes changes no page and no warning" (seed: u64, scale: Scale) {
  sketch = sketches.generate(seed, scale)
  changed = sketch.files.map(lines => {
    lines
      .map(line => if line.starts_with("/// ") { "///\u{a0}{line[4..]}" } else { line })
      .join("\n")
  })

  expect of(changed) == of(sketch.sources())
}

const sample: [u8] = embed "../example/shapes.api"

test "a damaged source is refused or has sound pages" (position: u16, new_byte: u8?) {
  var input = copy sample
  index = Int(position) % input.size
  if new_byte is some(byte) { input[index] = byte } else { input.truncate(index) }
  text = input.utf8_lossy()
  library = tasks.isolated(limits: tasks.Limits { cpu: :total(1s), memory: 1 << 28 }, () => {
    of([text]).library catch _ { Library() }
  })

  expect_no_dead_links(library)
}

// This goes by the pages themselves, and not by the model's.
test "nothing that's marked has a page or an entry, and no note is shown" (
  seed: u64,
  scale: Scale,
) {
  sketch = if each(true, false) {
    sketches.family(seed, scale)
  } else {
    sketches.generate(seed, scale)
  }

  library = of(sketch.sources()).library
  site = Site(library)
  var shown = List<Text>()
  for id, file in site.files {
    html = pages.page(site, id).into_text()
    expect not html.contains("Private")
    scope: Text = if id == library.top() { "" } else { file.trim_suffix("html") }
    shown.push(scope)
    shown.append(between(html, "<section id=\"", "\"").map(name => "{scope}{name}."))
  }

  for item in sketch.items.filter(item => item.is_marked) {
    expect shown.filter(name => name.starts_with("{item.full_name()}.")) == []
  }
}
