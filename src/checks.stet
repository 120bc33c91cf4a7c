// Compares each comment with the declaration below it.
import ./comments { Comment }
import ./library { Id, Library, Signature }
import ./names
import ./problems { Warning }

fn stale_tags(comment: Comment, signature: Signature, function: Str) -> List<Warning> {
  var warnings = List<Warning>(), previous: Int? = none
  for name, tag in comment.parameters {
    position = signature.position_of(name) else {
      warnings.push(Warning { place: tag.place, problem: :unknown_parameter(name, function) })
      continue
    }

    if previous is some(before) and position < before {
      other = signature.parameters[before].name
      warnings.push(Warning { place: tag.place, problem: :parameter_out_of_order(name, other) })
    }

    previous = position
  }

  if comment.returns is some(tag) and signature.result_type is none {
    warnings.push(Warning { place: tag.place, problem: :unexpected_result(function) })
  }

  warnings
}

fn misplaced_tags(comment: Comment, name: Str) -> List<Warning> {
  var warnings = comment.parameters.map((_, tag) => {
    Warning { place: tag.place, problem: :tag_outside_function("@param", name) }
  })

  if comment.returns is some(tag) {
    warnings.push(Warning { place: tag.place, problem: :tag_outside_function("@returns", name) })
  }

  warnings
}

fn broken_links(library: Library, author: Id, comment: Comment) -> List<Warning> {
  broken = comment.links().filter(link => names.resolve(library, author, link.name) is none)
  broken.map(link => Warning { place: link.place, problem: :unresolved_link(link.name) })
}

pub fn warnings(library: Library) -> List<Warning> {
  var found = List<Warning>()
  for id: Id, declaration in library.declarations {
    comment = declaration.comment else continue
    name = library.full_name(id)
    found.append(match declaration.kind {
      :function(signature) => stale_tags(comment, signature, name)
      :module | :type(_) => misplaced_tags(comment, name)
    })

    found.append(broken_links(library, id, comment))
  }

  found
}
