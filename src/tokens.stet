// Splits a source into tokens, and notes which documentation comment is directly above each one.
import scan
import ./problems { Place, SourceError, Warning }
import ./roles

pub type Kind = name | symbol | end
pub data Token { kind: Kind, text: Text, place: Place }

// A line of a documentation comment, without its slashes and the space after them.
pub data CommentLine { text: Text, place: Place }

pub data Tokens {
  // The last token, and no other, is of the kind `end`.
  list: List<Token> = [],
  // Each comment, by the position of the token that's directly below it.
  comments: Map<Int, List<CommentLine>> = Map(),
}

pub const name_bytes = ascii_set_where(c => c is 'a'..='z' | 'A'..='Z' | '0'..='9' | '_')
const symbol_bytes = ascii_set("\{}()<>,.:?")
const no_break_space = "\u{a0}"

// Outside an example, four or more slashes are a plain comment, and not documentation.
fn documentation(line: Str, is_in_example: Bool) -> Str? {
  text = try line.strip_prefix("///")
  if text.starts_with("/") and not is_in_example { return none }
  text.strip_prefix(no_break_space) else text.trim_prefix(" ")
}

fn is_ruled(line: Str) -> Bool { line.bytes.all(byte => byte is '/' | ' ' | '\t') }

// A comment that's still being read.
type Pending {
  lines: List<CommentLine> = [],
  // The size of the opening fence, while an example is open.
  fence: Int? = none,
  // Whether something is commented out below the last of the lines.
  is_cut_off: Bool = false,
}

fn Pending.add(edit self, text: Str, place: Place) {
  @lines.push(CommentLine { text, place })
  @fence = roles.fence_after(text, @fence)
  @is_cut_off = false
}

// Reports a comment that describes nothing, and forgets it.
fn Pending.discard(edit self, edit warnings: List<Warning>) {
  if @lines.first() is some(first) {
    warnings.push(Warning { place: first.place, problem: :stray_comment })
  }

  self = Pending {}
}

fn Tokens.add_code(edit self, line: Str, place: Place, edit warnings: List<Warning>) {
  var input = scan.new(line)
  while input.skip_to_token() is some(byte) {
    if input.rest.starts_with("//") {
      if documentation(input.rest, is_in_example: false) is not none {
        warnings.push(Warning { place, problem: :stray_comment })
      }

      return
    }

    start = input.offset()
    if byte.is_letter() or byte == '_' {
      @list.push(Token { kind: :name, text: input.eat_while(name_bytes), place })
    } else if input.eat("->") or (symbol_bytes.has(byte) and input.eat(input.rest[..1])) {
      @list.push(Token { kind: :symbol, text: input.text_since(start), place })
    } else {
      fail SourceError { place, message: "unexpected character '{input.rest.first_chars(1)}'" }
    }
  }
}

// A line ends with an LF, along with any CRs before it, or else with a CR.
fn lines_of(source: Str) -> List<Str> {
  source.lines().flat_map(line => line.trim_end_chars("\r").split('\r').list())
}

pub fn split(source: Str, file: Size, edit warnings: List<Warning>) -> Tokens {
  var tokens = Tokens {}, comment = Pending {}
  lines = lines_of(source.trim_prefix("\u{feff}"))
  for index, line in lines {
    place = Place { file, line: index + 1 }
    code = line.trim_start()
    if documentation(code, is_in_example: comment.fence is not none) is some(text) {
      comment.add(text, place)
    } else if code.is_empty() {
      comment.discard(edit warnings)
    } else if code.starts_with("//") {
      if is_ruled(code) { continue }

      // An open example may go on below. If it doesn't, this line was outside it after all.
      if comment.fence is none { comment.discard(edit warnings) } else { comment.is_cut_off = true }
    } else {
      if comment.is_cut_off { comment.discard(edit warnings) }
      if not comment.lines.is_empty() {
        tokens.comments[tokens.list.size] = replace(edit comment, Pending {}).lines
      }

      tokens.add_code(code, place, edit warnings)
    }
  }

  comment.discard(edit warnings)
  tokens.list.push(Token { kind: :end, text: "", place: Place { file, line: max(lines.size, 1) } })
  tokens
}
