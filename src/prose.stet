// The markup inside a paragraph: `code` and {@link NAME label}.
import scan
import ./problems { Place, Warning }

// A link as it was written. `label` is empty if it has none.
pub data Link { name: Text, label: Text, place: Place }

pub type Span = words(Text) | code(Text) | link(Link)
pub data Example { caption: Text, lines: List<Text> }

pub data Paragraph {
  spans: List<Span>,
  // Those that it introduces. Only a description's paragraphs have any.
  examples: List<Example> = [],
}

pub fn Paragraph.links(self) -> List<Link> {
  @spans.filter_map(span => if span is :link(link) { link } else { none })
}

const link_opener = "\{@link"
const mark = "@internal"
const word_bytes = ascii_set_where(c => c is 'a'..='z' | 'A'..='Z' | '0'..='9' | '_')
const blanks = ascii_set(" \t\n")
const markup_starts = ascii_set("`\{")

// Returns the first word, and the rest without the blanks around it.
pub fn first_word(text: Str) -> (Str, Str) {
  (word, rest) = text.trim().cut_in(blanks)
  (word, (rest else "").trim())
}

// Reads a name with an optional label after it. Returns none if there's no name.
pub fn parse_link(text: Str, place: Place) -> Link? {
  (name, label) = first_word(text)
  if name.is_empty() { none } else { Link { name, label, place } }
}

// Code runs from some backticks in a row to the next place that has just as many.
fn eat_code(edit input: scan.Scanner) -> Str? {
  var ahead = copy input
  opening = ahead.eat_while("`")
  if opening.is_empty() { return none }
  start = ahead.offset()
  while not ahead.is_at_end() {
    _ = ahead.eat_until('`')
    code = ahead.text_since(start)
    if ahead.eat_while("`") == opening {
      input = ahead
      return code
    }
  }

  none
}

fn eat_link(edit input: scan.Scanner, place: Place) -> Link? {
  var ahead = copy input
  if not ahead.eat(link_opener) or ahead.eat_while(blanks).is_empty() { return none }

  // Stopping at an opening brace keeps an unclosed link from swallowing the next one.
  link = try parse_link(ahead.eat_until_one_of(ascii_set("\{}")), place)
  if not ahead.eat("}") { return none }
  input = ahead
  link
}

// Passes over any markup that isn't closed, and goes on to where more could start.
fn skip_words(edit input: scan.Scanner) {
  if not input.eat("\{") { input.skip_while("`") }
  _ = input.eat_until_one_of(markup_starts)
}

fn Paragraph.add_words(edit self, words: Str) {
  if words.is_empty() { return }
  if edit @spans.last() is some(:words(before)) {
    before.add(words)
  } else {
    @spans.push(:words(words))
  }
}

// Reads a paragraph that begins on the line `start`. Markup that isn't closed stays as words.
pub fn parse(text: Str, start: Place, edit warnings: List<Warning>) -> Paragraph {
  claim result.examples.is_empty()

  var paragraph = Paragraph { spans: [] }, input = scan.new(text), place = start
  while not input.is_at_end() {
    offset = input.offset()
    if eat_code(edit input) is some(code) {
      paragraph.spans.push(:code(code))
    } else if eat_link(edit input, place) is some(link) {
      paragraph.spans.push(:link(link))
    } else {
      if input.rest.starts_with(link_opener) {
        warnings.push(Warning { place, problem: :malformed_link })
      }

      skip_words(edit input)
      paragraph.add_words(input.text_since(offset))
    }

    place.line += input.text_since(offset).count("\n")
  }

  paragraph
}

// Returns a paragraph as it was written, but with only the line breaks left of its code.
fn without_code(text: Str, start: Place) -> Text {
  var kept = "", input = scan.new(text)
  while not input.is_at_end() {
    offset = input.offset()
    if eat_code(edit input) is some(code) {
      kept.add("`{"\n".repeat(code.count("\n"))}`")
    } else {
      if eat_link(edit input, start) is none { skip_words(edit input) }
      kept.add(input.text_since(offset))
    }
  }

  kept
}

fn is_in_word(line: [u8], at: Int) -> Bool { line.get(at) is some(byte) and word_bytes.has(byte) }

fn has_mark(line: [u8]) -> Bool {
  for at in 0..line.size {
    if line[at..].starts_with(mark)
        and not is_in_word(line, at - 1)
        and not is_in_word(line, at + mark.size) {
      return true
    }
  }

  false
}

// Warns once for each line of a paragraph that has @internal as a word, outside code.
pub fn check_marks(text: Str, start: Place, edit warnings: List<Warning>) {
  if not text.contains(mark) { return }
  for down, line in without_code(text, start).lines() {
    if has_mark(line) {
      warnings.push(Warning {
        place: Place { ..start, line: start.line + down },
        problem: :misplaced_mark,
      })
    }
  }
}
