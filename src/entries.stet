// Works out what the reference says about a function: its own comment, with the gaps filled from
// the functions that it overrides.
import ./comments { Comment }
import ./library { Id, Library, Signature }
import ./prose { Paragraph }

// Text, and the declaration whose comment it's from. Its links are resolved from there.
pub data Passage { author: Id, paragraphs: List<Paragraph> }

pub data Row { name: Text, passage: Passage? }
pub data Entry { description: Passage?, parameters: List<Row>, returns: Passage? }

data Function { id: Id, signature: read Signature, comment: read Comment }

fn Function.description(self) -> Passage? {
  if @comment.description.is_empty() { return none }
  Passage { author: @id, paragraphs: @comment.description }
}

fn Function.parameter(self, position: Int) -> Passage? {
  declared = try @signature.parameters.get(position)
  tag = try @comment.parameters.get(declared.name)
  Passage { author: @id, paragraphs: [tag.text] }
}

fn Function.returns(self) -> Passage? {
  if @signature.result_type is none { return none }
  tag = try @comment.returns
  Passage { author: @id, paragraphs: [tag.text] }
}

// In the next three functions, `line` is a function and then those it overrides, in turn.
fn description(line: [Function]) -> Passage? {
  claim (result is none) == line.all(each => each.comment.description.is_empty())

  // A function's description is used whole, unless an earlier function has one.
  claim every at in 0..line.size {
    if not line[at].comment.description.is_empty()
        and (every earlier in 0..at { line[earlier].comment.description.is_empty() }) {
      result is some(found)
        and found.author == line[at].id
        and found.paragraphs == line[at].comment.description
    }
  }

  (try line.first_where(each => each.description() is not none)).description()
}

// What a function's comment says about the parameter that's declared in this position.
spec fn written_for(function: Function, position: Int) -> Paragraph? {
  if not 0 <= position < function.signature.parameters.size { return none }
  function.comment.parameters.get(function.signature.parameters[position].name)?.text
}

fn parameter(line: [Function], position: Int) -> Passage? {
  claim (result is none) == (every each in line { written_for(each, position) is none })

  // Only the position counts, so the names in different functions are never compared.
  claim every at in 0..line.size {
    if written_for(line[at], position) is some(text)
        and (every earlier in 0..at { written_for(line[earlier], position) is none }) {
      result is some(found) and found.author == line[at].id and found.paragraphs == [text]
    }
  }

  (try line.first_where(each => each.parameter(position) is not none)).parameter(position)
}

// What a function's comment says about its result. A tag counts only if there is a result.
spec fn written_for_result(function: Function) -> Paragraph? {
  if function.signature.result_type is none { none } else { function.comment.returns?.text }
}

fn returns(line: [Function]) -> Passage? {
  claim (result is none) == (every each in line { written_for_result(each) is none })

  claim every at in 0..line.size {
    if written_for_result(line[at]) is some(text)
        and (every earlier in 0..at { written_for_result(line[earlier]) is none }) {
      result is some(found) and found.author == line[at].id and found.paragraphs == [text]
    }
  }

  (try line.first_where(each => each.returns() is not none)).returns()
}

fn merge(line: [Function]) -> Entry {
  require line.size > 0

  // Parameters appear in declaration order, each exactly once.
  claim result.parameters.size == line[0].signature.parameters.size
  claim every at, row in result.parameters { row.name == line[0].signature.parameters[at].name }
  claim every at, row in result.parameters {
    every earlier in 0..at { result.parameters[earlier].name != row.name }
  }

  // Each part has the text that's found for it.
  claim result.description == description(line)
  claim every at, row in result.parameters { row.passage == parameter(line, at) }
  claim result.returns == if line[0].signature.result_type is none { none } else { returns(line) }

  // What a function's own comment says is never replaced, whatever its ancestors say.
  claim if not line[0].comment.description.is_empty() {
    result.description is some(own) and own.paragraphs == line[0].comment.description
  }

  claim every row in result.parameters {
    if line[0].comment.parameters.get(row.name) is some(tag) {
      row.passage is some(own) and own.paragraphs == [tag.text]
    }
  }

  claim if line[0].signature.result_type is not none and line[0].comment.returns is some(tag) {
    result.returns is some(own) and own.paragraphs == [tag.text]
  }

  signature = line[0].signature
  Entry {
    description: description(line),
    parameters: List.filled_by(signature.parameters.size, at => {
      Row { name: signature.parameters[at].name, passage: parameter(line, at) }
    }),
    returns: if signature.result_type is none { none } else { returns(line) },
  }
}

const no_comment = Comment {}

// The functions with this name that are declared in these types, in the same order.
pub spec fn namesakes(library: Library, owners: [Id], name: Text) -> [Id] {
  owners.filter_map(owner => library.declarations.get(Int(owner))?.members.get(name))
}

// The functions of this one's name in its type, and then in that type's ancestors, in turn.
spec fn authors_for(library: Library, function: Id) -> [Id] {
  declaration = library.declarations.get(Int(function)) else return []
  scope = declaration.scope else return []
  namesakes(library, library.lineage(scope), declaration.name)
}

// Whether this has the signature and the comment that the library has for it.
spec fn is_as_declared(function: Function, library: Library) -> Bool {
  library.declarations.get(Int(function.id)) is some(declaration)
    and declaration.kind is :function(signature)
    and identical(function.signature, signature)
    and identical(function.comment, declaration.comment else no_comment)
}

// Returns the function and then those that it overrides, in the order of its type's lineage.
fn authors_of(library: Library, function: Id) -> List<Id> {
  claim result.first() == function
  claim result == authors_for(library, function)

  name = library.declarations[function].name
  owners = library.lineage(library.owner(function))
  owners.filter_map(owner => library.declarations[owner].members.get(name))
}

fn line_of(library: Library, authors: [Id]) -> List<Function> {
  claim result.map(each => each.id) == authors
  claim every each in result { is_as_declared(each, library) }

  authors.map(id => Function {
    id,
    signature: library.signature(id),
    comment: library.declarations[id].comment else no_comment,
  })
}

spec type Part = description | parameter(position: Int) | result

// What the comment above a function says about one part of it. That's empty if it has a gap there.
spec fn said_by(library: Library, author: Id, part: Part) -> [Paragraph] {
  declaration = library.declarations.get(Int(author)) else return []
  :function(signature) = declaration.kind else return []
  comment = declaration.comment else return []
  match part {
    :description => comment.description
    :parameter(position) => {
      declared = signature.parameters.get(position) else return []
      if comment.parameters.get(declared.name) is some(tag) { [tag.text] } else { [] }
    }
    :result => if signature.result_type is not none and comment.returns is some(tag) {
      [tag.text]
    } else {
      []
    }
  }
}

// Whether a passage is all that's said by the first of `authors` that says anything about the part.
spec fn is_from_first(passage: Passage?, library: Library, authors: [Id], part: Part) -> Bool {
  match authors.first_where(author => not said_by(library, author, part).is_empty()) {
    some(first) => passage is some(found)
      and found.author == first
      and found.paragraphs == said_by(library, first, part)
    none => passage is none
  }
}

// Whether a passage is the function's own text for the part, if it has any.
spec fn keeps_own(passage: Passage?, library: Library, function: Id, part: Part) -> Bool {
  own = said_by(library, function, part)
  own.is_empty()
    or (passage is some(found) and found.author == function and found.paragraphs == own)
}

// Returns the entry of the first of `authors`, which overrides the others.
pub fn merged(library: Library, authors: [Id]) -> Entry {
  require authors.size > 0
  spec function = authors[0]
  spec declaration = library.declarations[function]

  // The rows are the function's own parameters, in declaration order.
  claim declaration.kind is :function(signature)
    and result.parameters.map(row => row.name) == signature.parameters.map(each => each.name)

  // What its own comment says is never replaced.
  claim keeps_own(result.description, library, function, :description)
  claim every at, row in result.parameters {
    keeps_own(row.passage, library, function, :parameter(at))
  }

  claim keeps_own(result.returns, library, function, :result)

  // Each part is from the function itself, or else from the first of the others that has it.
  claim is_from_first(result.description, library, authors, :description)
  claim every at, row in result.parameters {
    is_from_first(row.passage, library, authors, :parameter(at))
  }

  claim if declaration.kind is :function(signature) and signature.result_type is not none {
    is_from_first(result.returns, library, authors, :result)
  } else {
    result.returns is none
  }

  line = line_of(library, authors)
  prove every at, each in line {
    authors[at] == each.id
      and said_by(library, each.id, :result)
        == if written_for_result(each) is some(text) { [text] } else { [] }
  }

  merge(line)
}

pub fn of(library: Library, function: Id) -> Entry {
  // So all that's claimed of `merged` holds for the function and its namesakes in its lineage.
  spec authors = authors_for(library, function)
  claim authors.first() == function and result == merged(library, authors)

  merged(library, authors_of(library, function))
}

spec fn description_of(library: Library, author: Id) -> [Paragraph] {
  if library.declarations.get(Int(author))?.comment is some(comment) {
    comment.description
  } else {
    []
  }
}

// Returns the first paragraph of the description that a function without a comment would get, if it
// overrode these. Its examples are left out.
pub fn opening(library: Library, authors: [Id]) -> Passage? {
  claim match authors.first_where(author => not description_of(library, author).is_empty()) {
    some(first) => result is some(found)
      and found.author == first
      and found.paragraphs is [only]
      and only.spans == description_of(library, first)[0].spans
      and only.examples.is_empty()
    none => result is none
  }

  for author in authors {
    if library.declarations[author].comment is some(comment)
        and comment.description.first() is some(first) {
      return Passage { author, paragraphs: [Paragraph { spans: first.spans }] }
    }
  }

  none
}
