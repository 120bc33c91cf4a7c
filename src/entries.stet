// Works out what the reference says about a function: its own comment, with the gaps filled from
// the functions that it overrides. offers.stet finds those, and says what `namesakes` are.
import ./library { Id, Library }
import ./offers
import ./prose { Paragraph }

// Text, and the declaration whose comment it's from. Its links are resolved from there.
pub data Passage { author: Id, paragraphs: List<Paragraph> }

pub data Row { name: Text, passage: Passage? }
pub data Entry { description: Passage?, parameters: List<Row>, returns: Passage? }

// The parts of an entry, which are filled separately. A parameter is known only by its position, so
// the names in different functions are never compared.
type Part = description | parameter(position: Int) | result

// What the comment above a declaration says about one part of it. That's empty if it has a gap
// there. Only the claims use this, so that they share no code with what they check.
spec fn said_by(library: Library, author: Id, part: Part) -> [Paragraph] {
  declaration = library.declarations.get(Int(author)) else return []
  comment = declaration.comment else return []
  match part {
    :description => comment.description
    :parameter(position) => {
      :function(signature) = declaration.kind else return []
      declared = signature.parameters.get(position) else return []
      if comment.parameters.get(declared.name) is some(tag) { [tag.text] } else { [] }
    }
    :result => {
      :function(signature) = declaration.kind else return []
      if signature.result_type is not none and comment.returns is some(tag) {
        [tag.text]
      } else {
        []
      }
    }
  }
}

spec fn first_to_say(library: Library, namesakes: [Id], part: Part) -> Id? {
  namesakes.first_where(author => not said_by(library, author, part).is_empty())
}

// The rule of inheritance: a passage is all that's said by the first of `namesakes` that says
// anything about the part. A function comes first among its own, so its text is never replaced.
spec fn is_from_first(passage: Passage?, library: Library, namesakes: [Id], part: Part) -> Bool {
  match first_to_say(library, namesakes, part) {
    some(first) => passage is some(found)
      and found.author == first
      and found.paragraphs == said_by(library, first, part)
    none => passage is none
  }
}

// Returns what a function's own comment has for a part. A tag counts only if it matches the
// signature.
fn own_passage(library: Library, author: Id, part: Part) -> Passage? {
  comment = try library.declarations[author].comment
  match part {
    :description => {
      if comment.description.is_empty() { return none }
      Passage { author, paragraphs: comment.description }
    }
    :parameter(position) => {
      declared = try library.signature(author).parameters.get(position)
      Passage { author, paragraphs: [(try comment.parameters.get(declared.name)).text] }
    }
    :result => {
      if library.signature(author).result_type is none { return none }
      Passage { author, paragraphs: [(try comment.returns).text] }
    }
  }
}

fn first_passage(library: Library, namesakes: [Id], part: Part) -> Passage? {
  claim is_from_first(result, library, namesakes, part)

  for author in namesakes {
    if own_passage(library, author, part) is some(found) { return found }
  }

  none
}

// Returns the entry of the first of `namesakes`, which overrides the others.
pub fn merged(library: Library, namesakes: [Id]) -> Entry {
  require namesakes.size > 0
  spec declaration = library.declarations[namesakes[0]]

  // The rows are the function's own parameters, in declaration order, each exactly once.
  claim declaration.kind is :function(signature)
    and result.parameters.map(row => row.name) == signature.parameters.map(each => each.name)
  claim every at, row in result.parameters {
    every earlier in 0..at { result.parameters[earlier].name != row.name }
  }

  // Each part is from the function itself, or else from the first of the others that has it.
  claim is_from_first(result.description, library, namesakes, :description)
  claim every at, row in result.parameters {
    is_from_first(row.passage, library, namesakes, :parameter(at))
  }

  claim if declaration.kind is :function(signature) and signature.result_type is not none {
    is_from_first(result.returns, library, namesakes, :result)
  } else {
    result.returns is none
  }

  signature = library.signature(namesakes[0])
  Entry {
    description: first_passage(library, namesakes, :description),
    parameters: List.filled_by(signature.parameters.size, at => Row {
      name: signature.parameters[at].name,
      passage: first_passage(library, namesakes, :parameter(at)),
    }),
    returns: if signature.result_type is none {
      none
    } else {
      first_passage(library, namesakes, :result)
    },
  }
}

pub fn of(library: Library, function: Id) -> Entry {
  // So all that's claimed of `merged` holds for the function and its namesakes in its lineage.
  spec namesakes = offers.namesakes_around(library, function)
  claim namesakes.first() == function and result == merged(library, namesakes)

  merged(library, offers.namesakes_of(library, function))
}

// Returns the first paragraph of the description that a function without a comment would get, if it
// overrode these. It copies no more than that, since many pages may list the function.
pub fn opening(library: Library, namesakes: [Id]) -> Passage? {
  claim match first_to_say(library, namesakes, :description) {
    some(first) => result is some(found)
      and found.author == first
      and found.paragraphs is [only]
      and only.spans == said_by(library, first, :description)[0].spans
      and only.examples.is_empty()
    none => result is none
  }

  for author in namesakes {
    if library.declarations[author].comment is some(comment)
        and comment.description.first() is some(first) {
      return Passage { author, paragraphs: [Paragraph { spans: first.spans }] }
    }
  }

  none
}
