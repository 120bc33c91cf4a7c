// Compares each comment with the declaration below it.
import ./comments { Comment }
import ./entries { Entry }
import ./library { Id, Library, Signature }
import ./names
import ./problems { Problem, Warning }

fn stale_tags(comment: Comment, signature: Signature, function: Str) -> List<Warning> {
  var warnings = List<Warning>(), previous: Int? = none
  for name, tag in comment.parameters {
    position = signature.position_of(name) else {
      warnings.push(Warning { place: tag.place, problem: :unknown_parameter(name, function) })
      continue
    }

    if previous is some(before) and position < before {
      other = signature.parameters[before].name
      warnings.push(Warning { place: tag.place, problem: :parameter_out_of_order(name, other) })
    }

    previous = position
  }

  if comment.returns is some(tag) and signature.result_type is none {
    warnings.push(Warning { place: tag.place, problem: :unexpected_result(function) })
  }

  warnings
}

fn misplaced_tags(comment: Comment, name: Str) -> List<Warning> {
  var warnings = comment.parameters.map((_, tag) => {
    Warning { place: tag.place, problem: :tag_outside_function("@param", name) }
  })

  if comment.returns is some(tag) {
    warnings.push(Warning { place: tag.place, problem: :tag_outside_function("@returns", name) })
  }

  warnings
}

fn broken_links(library: Library, author: Id, comment: Comment) -> List<Warning> {
  broken = comment.links().filter(link => names.resolve(library, author, link.name) is none)
  broken.map(link => Warning { place: link.place, problem: :unresolved_link(link.name) })
}

// Returns what's still missing after inheritance. If everything is, that's just one problem.
fn gaps(entry: Entry, signature: Signature, function: Str) -> List<Problem> {
  if entry.description is none
      and entry.returns is none
      and entry.parameters.all(row => row.passage is none) {
    return [:undocumented(function)]
  }

  var found = List<Problem>()
  if entry.description is none { found.push(:missing_description(function)) }
  for row in entry.parameters {
    if row.passage is none { found.push(:missing_parameter(row.name, function)) }
  }

  if signature.result_type is not none and entry.returns is none {
    found.push(:missing_result(function))
  }

  found
}

pub fn warnings(library: Library) -> List<Warning> {
  var found = List<Warning>()
  for id: Id, declaration in library.declarations {
    name = library.full_name(id)
    if declaration.comment is some(comment) {
      found.append(match declaration.kind {
        :function(signature) => stale_tags(comment, signature, name)
        :module | :type(_) => misplaced_tags(comment, name)
      })

      found.append(broken_links(library, id, comment))
    }

    if declaration.kind is :function(signature) {
      for problem in gaps(entries.of(library, id), signature, name) {
        found.push(Warning { place: declaration.place, problem })
      }
    }
  }

  found
}
