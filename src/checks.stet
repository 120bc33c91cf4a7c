// Compares each comment with the declaration below it.
import ./clashes { Survey }
import ./comments { Comment }
import ./entries { Entry }
import ./library { Id, Library }
import ./names
import ./problems { Problem, Warning }
import ./signatures { Signature, is_renamed }

// Whether each of these is the name of a parameter, and they're in the order of the declaration.
spec fn are_declared_in_order(tags: [Text], signature: Signature) -> Bool {
  (every name in tags { signature.position_of(name) is not none }) and every at in 1..tags.size {
    signature.position_of(tags[at - 1]) is some(earlier)
      and signature.position_of(tags[at]) is some(later)
      and earlier <= later
  }
}

fn stale_tags(comment: Comment, signature: Signature, function: Str) -> List<Warning> {
  // There's a warning exactly when the tags don't match the function.
  claim result.is_empty()
    == (are_declared_in_order(comment.parameters.keys(), signature)
      and (comment.returns is none or signature.result_type is not none))

  // A tag for a parameter or a result that isn't there is reported at its own place.
  claim every name, tag in comment.parameters {
    if (every parameter in signature.parameters { parameter.name != name }) {
      result.has(Warning { place: tag.place, problem: :unknown_parameter(name, function) })
    }
  }

  claim if comment.returns is some(tag) and signature.result_type is none {
    result.has(Warning { place: tag.place, problem: :unexpected_result(function) })
  }

  var warnings = List<Warning>(), previous: Int? = none
  spec tags = comment.parameters.keys()
  spec var done = 0
  for name, tag in comment.parameters {
    // `done` counts the tags that the loop has been through.
    invariant 0 <= done <= tags.size and _rest.size() == tags.size - done

    // The first claim holds for those tags.
    invariant warnings.is_empty() == are_declared_in_order(tags[..done], signature)
    invariant if warnings.is_empty() {
      previous == if done == 0 { none } else { signature.position_of(tags[done - 1]) }
    }

    spec done += 1
    position = signature.position_of(name) else {
      warnings.push(Warning { place: tag.place, problem: :unknown_parameter(name, function) })
      continue
    }

    if previous is some(before) and position < before {
      other = signature.parameters[before].name
      warnings.push(Warning { place: tag.place, problem: :parameter_out_of_order(name, other) })
    }

    previous = position
  }

  if comment.returns is some(tag) and signature.result_type is none {
    warnings.push(Warning { place: tag.place, problem: :unexpected_result(function) })
  }

  warnings
}

fn tags_outside_function(comment: Comment, name: Str) -> List<Warning> {
  var warnings = comment.parameters.map((_, tag) => {
    Warning { place: tag.place, problem: :tag_outside_function("@param", name) }
  })

  if comment.returns is some(tag) {
    warnings.push(Warning { place: tag.place, problem: :tag_outside_function("@returns", name) })
  }

  warnings
}

fn broken_links(library: Library, author: Id, comment: Comment) -> List<Warning> {
  // Each link that leads nowhere is reported at its own place, and no other link is.
  claim every link in comment.links() {
    result.has(Warning { place: link.place, problem: :unresolved_link(link.name) })
      == (names.resolve(library, author, link.name) is none)
  }

  broken = comment.links().filter(link => names.resolve(library, author, link.name) is none)
  broken.map(link => Warning { place: link.place, problem: :unresolved_link(link.name) })
}

// Returns what's still missing after inheritance. If everything is, that's just one problem.
fn gaps(entry: Entry, signature: Signature, function: Str) -> List<Problem> {
  // Nothing is reported exactly when nothing is missing.
  claim result.is_empty()
    == (entry.description is not none
      and (every row in entry.parameters { row.passage is not none })
      and (signature.result_type is none or entry.returns is not none))

  // The whole function is reported exactly when every part of it is missing.
  claim result.has(:undocumented(function))
    == (entry.description is none
      and entry.returns is none
      and every row in entry.parameters { row.passage is none })

  // Each gap is named, unless the whole function is reported.
  claim if result != [:undocumented(function)] {
    result.has(:missing_description(function)) == (entry.description is none)
      and result.has(:missing_result(function))
        == (signature.result_type is not none and entry.returns is none)
      and every row in entry.parameters {
        if row.passage is none { result.has(:missing_parameter(row.name, function)) }
      }
  }

  if entry.description is none
      and entry.returns is none
      and entry.parameters.all(row => row.passage is none) {
    return [:undocumented(function)]
  }

  var found = List<Problem>()
  if entry.description is none { found.push(:missing_description(function)) }
  for row in entry.parameters {
    if row.passage is none { found.push(:missing_parameter(row.name, function)) }
  }

  if signature.result_type is not none and entry.returns is none {
    found.push(:missing_result(function))
  }

  found
}

// Text is inherited by position. That suits a parameter that was only renamed, and is in doubt if
// one was added, dropped or moved.
fn doubtful_text(
  library: Library,
  entry: Entry,
  signature: Signature,
  position: Int,
  function: Str,
) -> Problem? {
  // Text that was written for another name is never trusted, unless the parameter was renamed.
  claim if signature.parameters.get(position) is some(heir)
      and entry.parameters.get(position)?.passage is some(passage)
      and library.declarations.get(Int(passage.author))?.kind is some(:function(source))
      and source.parameters.get(position) is some(other)
      and other.name != heir.name
      and not is_renamed(source.parameters, signature.parameters, position) {
    result is some(:doubtful_text(heir_name, _, other_name, _))
      and heir_name == heir.name
      and other_name == other.name
  }

  author = (try entry.parameters[position].passage).author
  theirs = library.signature(author)
  if signature.keeps(theirs, position) { return none }
  name = signature.parameters[position].name
  :doubtful_text(name, function, theirs.parameters[position].name, library.full_name(author))
}

spec fn is_gap(problem: Problem) -> Bool {
  problem is :undocumented(_)
    | :missing_description(_)
    | :missing_parameter(_, _)
    | :missing_result(_)
}

fn warnings_about(library: Library, id: Id) -> List<Warning> {
  spec declared = library.declarations[id]
  spec full_name = library.full_name(id)

  // Every comment's links are checked, and so are a function's tags.
  claim if declared.comment is some(comment) {
    every each in broken_links(library, id, comment) { result.has(each) }
  }

  claim if declared.comment is some(comment) and declared.kind is :function(signature) {
    every each in stale_tags(comment, signature, full_name) { result.has(each) }
  }

  // A gap is reported at the function, whether or not it has a comment, unless that's internal.
  claim if declared.kind is :function(signature) and not library.is_under_mark(id) {
    every problem in gaps(entries.of(library, id), signature, full_name) {
      result.has(Warning { place: declared.place, problem })
    }
  }

  // Nothing internal is asked for documentation.
  claim if library.is_under_mark(id) {
    every each in result { not is_gap(each.problem) }
  }

  // Doubtful text is reported there too, for each parameter, even if the function is internal.
  claim if declared.kind is :function(signature) {
    every at in 0..signature.parameters.size {
      if doubtful_text(library, entries.of(library, id), signature, at, full_name)
          is some(problem) {
        result.has(Warning { place: declared.place, problem })
      }
    }
  }

  declaration = library.declarations[id]
  name = library.full_name(id)
  var found = List<Warning>()
  if declaration.comment is some(comment) {
    found.append(match declaration.kind {
      :function(signature) => stale_tags(comment, signature, name)
      :module | :type(_) => tags_outside_function(comment, name)
    })

    found.append(broken_links(library, id, comment))
  }

  if declaration.kind is :function(signature) {
    entry = entries.of(library, id)
    if not library.is_internal(id) {
      missing = gaps(entry, signature, name)
      found.append(missing.map(problem => Warning { place: declaration.place, problem }))
    }

    for at in 0..entry.parameters.size {
      invariant every earlier in 0..at {
        if doubtful_text(library, entry, signature, earlier, name) is some(problem) {
          found.has(Warning { place: declaration.place, problem })
        }
      }

      if doubtful_text(library, entry, signature, at, name) is some(problem) {
        found.push(Warning { place: declaration.place, problem })
      }
    }
  }

  found
}

pub fn warnings(library: Library) -> List<Warning> {
  // No declaration is passed over.
  claim every id: Id, _ in library.declarations {
    every each in warnings_about(library, id) { result.has(each) }
  }

  survey = Survey(library)
  var found = List<Warning>()
  for id: Id, _ in library.declarations {
    found.append(warnings_about(library, id))
    found.append(survey.warnings(library, id))
  }

  found
}
