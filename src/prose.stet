// The markup inside a paragraph: `code` and {@link NAME label}.
import scan
import ./problems { Place, Warning }
import ./tokens { name_bytes }

// A link as it was written. `label` is empty if it has none.
pub data Link { name: Text, label: Text, place: Place }

pub type Span = words(Text) | code(Text) | link(Link)
pub data Example { caption: Text, lines: List<Text> }

pub data Paragraph {
  spans: List<Span>,
  // Those that it introduces. Only a description's paragraphs have any.
  examples: List<Example> = [],
}

pub fn Paragraph.links(self) -> List<Link> {
  @spans.filter_map(span => if span is :link(link) { link } else { none })
}

const link_opener = "\{@link"
const mark = "@internal"
const blanks = ascii_set(" \t\n")
const markup_starts = ascii_set("`\{")

// Returns the first word, and the rest without the blanks around it.
pub fn first_word(text: Str) -> (Str, Str) {
  (word, rest) = text.trim().cut_in(blanks)
  (word, (rest else "").trim())
}

// Reads a name with an optional label after it. Returns none if there's no name.
pub fn parse_link(text: Str, place: Place) -> Link? {
  (name, label) = first_word(text)
  if name.is_empty() { none } else { Link { name, label, place } }
}

// Code runs from some backticks in a row to the next place that has just as many.
fn eat_code(edit input: scan.Scanner) -> Str? {
  var ahead = copy input
  opening = ahead.eat_while("`")
  if opening.is_empty() { return none }
  start = ahead.offset()
  while not ahead.is_at_end() {
    _ = ahead.eat_until('`')
    code = ahead.text_since(start)
    if ahead.eat_while("`") == opening {
      input = ahead
      return code
    }
  }

  none
}

fn eat_link(edit input: scan.Scanner, place: Place) -> Link? {
  var ahead = copy input
  if not ahead.eat(link_opener) or ahead.eat_while(blanks).is_empty() { return none }

  // Stopping at an opening brace keeps an unclosed link from swallowing the next one.
  link = try parse_link(ahead.eat_until_one_of(ascii_set("\{}")), place)
  if not ahead.eat("}") { return none }
  input = ahead
  link
}

// Passes over any markup that isn't closed, and goes on to where more could start.
fn skip_words(edit input: scan.Scanner) {
  if not input.eat("\{") { input.skip_while("`") }
  _ = input.eat_until_one_of(markup_starts)
}

// What a stretch of a paragraph is. Markup that isn't closed counts as words.
type Stretch = words | code(Str) | link(Link)

// Goes through a paragraph that begins on the line `start`. `visit` gets each stretch, its text as
// it was written, and the line where it begins.
fn each_stretch(text: Str, start: Place, visit: fn(take Stretch, Str, Place)) {
  var input = scan.new(text), place = start
  while not input.is_at_end() {
    offset = input.offset()
    stretch: Stretch = if eat_code(edit input) is some(code) {
      :code(code)
    } else if eat_link(edit input, place) is some(link) {
      :link(link)
    } else {
      skip_words(edit input)
      :words
    }

    written = input.text_since(offset)
    visit(stretch, written, place)
    place.line += written.count("\n")
  }
}

fn Paragraph.add_words(edit self, words: Str) {
  if words.is_empty() { return }
  if edit @spans.last() is some(:words(before)) {
    before.add(words)
  } else {
    @spans.push(:words(words))
  }
}

pub fn parse(text: Str, start: Place, edit warnings: List<Warning>) -> Paragraph {
  claim result.examples.is_empty()

  var paragraph = Paragraph { spans: [] }
  each_stretch(text, start, (stretch, written, place) => match take stretch {
    :code(code) => paragraph.spans.push(:code(code))
    :link(link) => paragraph.spans.push(:link(link))
    :words => {
      if written.starts_with(link_opener) {
        warnings.push(Warning { place, problem: :malformed_link })
      }

      paragraph.add_words(written)
    }
  })

  paragraph
}

fn is_in_word(line: [u8], at: Int) -> Bool { line.get(at) is some(byte) and name_bytes.has(byte) }

fn has_mark(line: [u8]) -> Bool {
  for at in 0..line.size {
    if line[at..].starts_with(mark)
        and not is_in_word(line, at - 1)
        and not is_in_word(line, at + mark.size) {
      return true
    }
  }

  false
}

// Returns a warning for each line of a paragraph that has @internal as a word, outside code.
pub fn misplaced_marks(text: Str, start: Place) -> List<Warning> {
  if not text.contains(mark) { return [] }
  var places = List<Place>()
  each_stretch(text, start, (stretch, written, place) => {
    if stretch is :code(_) { return }

    // Stretches only meet at a backtick or a brace, so no word is split between two.
    for down, line in written.split('\n') {
      if has_mark(line) { places.push(Place { ..place, line: place.line + down }) }
    }
  })

  places.dedup()
  places.map(place => Warning { place, problem: :misplaced_mark })
}
