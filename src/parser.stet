// Reads the declarations of a source into the library. README.md describes the notation.
import ./comments
import ./library { Id, Kind, Library }
import ./problems { Problem, SourceError, Warning }
import ./tokens { CommentLine, Token, Tokens }
import ./signatures { Fragment, Parameter, Signature }

type Cursor { tokens: [Token], at: Size = 0 }

fn Cursor.peek(self) -> read Token { @tokens[@at] }

fn Cursor.unexpected(self, wanted: Str) -> SourceError {
  token = @peek()
  found: Text = if token.kind == :end { "the end of the file" } else { "'{token.text}'" }
  SourceError { place: token.place, message: "expected {wanted}, but found {found}" }
}

fn Cursor.eat(edit self, text: Str) -> Bool {
  if @peek().text != text { return false }
  @at += 1
  true
}

fn Cursor.name(edit self) -> Text {
  if @peek().kind != :name { fail @unexpected("a name") }
  @at += 1
  @tokens[@at - 1].text
}

fn Cursor.dotted_name(edit self) -> Text {
  var name: Text = if @eat(".") { "." } else { "" }
  name.add(@name())
  while @eat(".") { name.add(".{@name()}") }
  name
}

// Counts angle brackets and doesn't recurse, so no depth of nesting can overflow the stack.
fn Cursor.written_type(edit self) -> List<Fragment> {
  var fragments = List<Fragment>(), depth = 0
  loop {
    fragments.push(:type_name(@dotted_name()))
    if @eat("<") {
      fragments.push(:plain("<"))
      depth += 1
      continue
    }

    if @eat("?") { fragments.push(:plain("?")) }
    while depth > 0 and @eat(">") {
      fragments.push(:plain(if @eat("?") { ">?" } else { ">" }))
      depth -= 1
    }

    if depth == 0 { return fragments }
    if not @eat(",") { fail @unexpected("',' or '>'") }
    fragments.push(:plain(", "))
  }
}

fn Cursor.signature(edit self) -> Signature {
  var signature = Signature()
  if not @eat("(") { fail @unexpected("'('") }
  while not @eat(")") {
    place = @peek().place
    name = @name()
    written_type: List<Fragment> = if @eat(":") { @written_type() } else { [] }
    if not signature.add(Parameter { name, written_type }) {
      fail SourceError { place, message: "two parameters are named {name}" }
    }

    if not @eat(",") and @peek().text != ")" { fail @unexpected("',' or ')'") }
  }

  if @eat("->") { signature.result_type = @written_type() }
  signature
}

fn Cursor.parent_names(edit self) -> List<Text> {
  if not @eat(":") { return [] }
  var names: List<Text> = [@dotted_name()]
  while @eat(",") { names.push(@dotted_name()) }
  names
}

// Reads a declaration up to the brace of its body.
fn Cursor.heading(edit self, is_in_type: Bool) -> (Text, Kind) {
  if @eat("fn") { return (@name(), :function(@signature())) }
  if is_in_type { fail @unexpected("'fn' or '}'") }
  if @eat("type") { return (@name(), :type(@parent_names())) }
  if @eat("module") { return (@name(), :module) }
  fail @unexpected("'module', 'type' or 'fn'")
}

fn attach(edit library: Library, id: Id, lines: [CommentLine], edit warnings: List<Warning>) {
  var flaws = List<Warning>()
  comment = comments.parse(lines, edit flaws)

  // A module's later comment isn't used, but ignoring a mark there would publish the module.
  if comment.mark is not none { library.mark(id) }
  if library.declarations[id].comment is none {
    library.set_comment(id, comment)
    warnings.append(flaws)
  } else {
    problem = Problem.repeated_module_comment(library.full_name(id))
    warnings.push(Warning { place: lines[0].place, problem })

    // That warning is the same whether or not a mark took effect.
    warnings.append(flaws.filter(flaw => flaw.problem is :misplaced_mark))
  }
}

pub fn add_source(edit library: Library, source: Str, file: Size, edit warnings: List<Warning>) {
  Tokens { list, comments: found } = take tokens.split(source, file, edit warnings)
  var cursor = Cursor { tokens: list }, unclaimed = found, scope = library.top()
  while cursor.peek().kind != :end {
    if library.declarations[scope].scope is some(outer) and cursor.eat("}") {
      scope = outer
      continue
    }

    place = cursor.peek().place
    comment = unclaimed.swap_remove(cursor.at)
    (name, kind) = cursor.heading(library.declarations[scope].kind is :type(_))
    has_body = kind is not :function(_) and cursor.eat("\{")
    id = library.declare(scope, name, kind, place)
      else fail SourceError { place, message: "{name} is already declared in this scope" }
    if comment is some(lines) { attach(edit library, id, lines, edit warnings) }
    if has_body { scope = id }
  }

  if scope != library.top() {
    fail cursor.unexpected("'}' to close {library.full_name(scope)}")
  }

  for _, lines in unclaimed {
    warnings.push(Warning { place: lines[0].place, problem: :stray_comment })
  }
}
