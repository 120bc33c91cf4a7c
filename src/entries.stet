// Works out what the reference says about a function: its own comment, with the gaps filled from
// the functions that it overrides.
import ./comments { Comment }
import ./library { Id, Library, Signature }
import ./prose { Paragraph }

// Text, and the declaration whose comment it's from. Its links are resolved from there.
pub data Passage { author: Id, paragraphs: List<Paragraph> }

pub data Row { name: Text, passage: Passage? }
pub data Entry { description: Passage?, parameters: List<Row>, returns: Passage? }

data Function { id: Id, signature: read Signature, comment: read Comment }

fn Function.description(self) -> Passage? {
  if @comment.description.is_empty() { return none }
  Passage { author: @id, paragraphs: @comment.description }
}

fn Function.parameter(self, position: Int) -> Passage? {
  declared = try @signature.parameters.get(position)
  tag = try @comment.parameters.get(declared.name)
  Passage { author: @id, paragraphs: [tag.text] }
}

fn Function.returns(self) -> Passage? {
  if @signature.result_type is none { return none }
  tag = try @comment.returns
  Passage { author: @id, paragraphs: [tag.text] }
}

// In the next three functions, `line` is a function and then those it overrides, nearest first.
fn description(line: [Function]) -> Passage? {
  claim (result is none) == line.all(each => each.comment.description.is_empty())

  // A function's description is used whole, unless a nearer function has one.
  claim every at in 0..line.size {
    if not line[at].comment.description.is_empty()
        and (every nearer in 0..at { line[nearer].comment.description.is_empty() }) {
      result is some(found)
        and found.author == line[at].id
        and found.paragraphs == line[at].comment.description
    }
  }

  (try line.first_where(each => each.description() is not none)).description()
}

// What a function's comment says about the parameter that's declared in this position.
spec fn written_for(function: Function, position: Int) -> Paragraph? {
  if not 0 <= position < function.signature.parameters.size { return none }
  function.comment.parameters.get(function.signature.parameters[position].name)?.text
}

fn parameter(line: [Function], position: Int) -> Passage? {
  claim (result is none) == (every each in line { written_for(each, position) is none })

  // Only the position counts, so the names in different functions are never compared.
  claim every at in 0..line.size {
    if written_for(line[at], position) is some(text)
        and (every nearer in 0..at { written_for(line[nearer], position) is none }) {
      result is some(found) and found.author == line[at].id and found.paragraphs == [text]
    }
  }

  (try line.first_where(each => each.parameter(position) is not none)).parameter(position)
}

fn returns(line: [Function]) -> Passage? {
  (try line.first_where(each => each.returns() is not none)).returns()
}

fn merge(line: [Function]) -> Entry {
  require line.size > 0

  // Parameters appear in declaration order, each exactly once.
  claim result.parameters.size == line[0].signature.parameters.size
  claim every at, row in result.parameters { row.name == line[0].signature.parameters[at].name }
  claim every at, row in result.parameters {
    every earlier in 0..at { result.parameters[earlier].name != row.name }
  }

  // Each part has the text that's found for it.
  claim result.description == description(line)
  claim every at, row in result.parameters { row.passage == parameter(line, at) }

  // What a function's own comment says is never replaced, whatever its ancestors say.
  claim if not line[0].comment.description.is_empty() {
    result.description is some(own) and own.paragraphs == line[0].comment.description
  }

  claim every row in result.parameters {
    if line[0].comment.parameters.get(row.name) is some(tag) {
      row.passage is some(own) and own.paragraphs == [tag.text]
    }
  }

  claim if line[0].signature.result_type is not none and line[0].comment.returns is some(tag) {
    result.returns is some(own) and own.paragraphs == [tag.text]
  }

  signature = line[0].signature
  Entry {
    description: description(line),
    parameters: List.filled_by(signature.parameters.size, at => {
      Row { name: signature.parameters[at].name, passage: parameter(line, at) }
    }),
    returns: if signature.result_type is none { none } else { returns(line) },
  }
}

const no_comment = Comment {}

pub fn of(library: Library, function: Id) -> Entry {
  declaration = library.declarations[function]
  scope = declaration.scope else panic("a function is in a scope")
  var line = List<Function>()
  for owner in library.lineage(scope) {
    id = library.declarations[owner].members.get(declaration.name) else continue
    :function(signature) = library.declarations[id].kind else panic("a type has only functions")
    line.push(Function { id, signature, comment: library.declarations[id].comment else no_comment })
  }

  merge(line)
}
