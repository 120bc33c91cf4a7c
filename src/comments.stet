// Reads a documentation comment into its description, tags and examples.
import ./problems { Place, Problem, Warning }
import ./prose { Example, Link, Paragraph }
import ./roles { Role }
import ./tokens { CommentLine }

pub data Tag { text: Paragraph, place: Place }

// A tag that needs text and has none is left out, so whatever is here says something.
pub data Comment {
  description: List<Paragraph> = [],
  // By name, in the order they were written.
  parameters: Map<Text, Tag> = Map(),
  returns: Tag? = none,
  see_also: List<Link> = [],
  // Those that no paragraph of the description introduces.
  examples: List<Example> = [],
  // Where its @internal is. That tag's text isn't kept, so nothing can show or check it.
  mark: Place? = none,
}

spec fn has_links_of(links: [Link], paragraph: Paragraph) -> Bool {
  every span in paragraph.spans {
    if span is :link(link) { links.has(link) }
  }
}

pub fn Comment.links(self) -> List<Link> {
  // No link is left out, wherever it is in the comment.
  claim every paragraph in @description { has_links_of(result, paragraph) }
  claim every _, tag in @parameters { has_links_of(result, tag.text) }
  claim if @returns is some(tag) { has_links_of(result, tag.text) }
  claim every link in @see_also { result.has(link) }

  var paragraphs = @description + @parameters.map((_, tag) => tag.text)
  if @returns is some(tag) { paragraphs.push(tag.text) }
  paragraphs.flat_map(paragraph => paragraph.links()) + @see_also
}

// Adds a tag with all of its lines, or returns the reason for leaving it out.
fn Comment.add_tag(edit self, text: Str, place: Place, edit warnings: List<Warning>) -> Problem? {
  // The only tag that's added is the one at `place`.
  claim every name, tag in @parameters { tag.place == place or (old @parameters).get(name) == tag }
  claim if @returns is some(tag) { tag.place == place or old @returns == tag }
  claim every link in @see_also { link.place == place or (old @see_also).has(link) }
  claim if @mark is some(marked) { marked == place or old @mark == marked }
  claim @description == old @description and @examples == old @examples

  (tag, rest) = prose.first_word(text)
  match tag {
    "@param" => {
      (name, words) = prose.first_word(rest)
      warnings.append(prose.misplaced_marks(words, start_of(words, text, place)))
      if words.is_empty() { return :empty_tag("@param {name}".trim()) }
      if @parameters.has(name) { return :repeated_tag("@param {name}") }
      @parameters[name] = tag_ending_with(words, text, place, edit warnings)
    }
    "@returns" | "@return" => {
      warnings.append(prose.misplaced_marks(rest, start_of(rest, text, place)))
      if rest.is_empty() { return :empty_tag(tag) }
      if @returns is not none { return :repeated_tag(tag) }
      @returns = tag_ending_with(rest, text, place, edit warnings)
    }
    "@see" => {
      warnings.append(prose.misplaced_marks(rest, start_of(rest, text, place)))
      link = prose.parse_link(rest, place) else return :empty_tag(tag)

      // One link can't be inside another on a page.
      for inner in tag_ending_with(link.label, text, place, edit warnings).text.links() {
        warnings.push(Warning { place: inner.place, problem: :link_in_label(inner.name) })
      }

      @see_also.push(link)
    }
    "@internal" => {
      if @mark is not none { return :repeated_tag(tag) }
      @mark = place
    }
    else => return :unknown_tag(tag)
  }

  none
}

// `words` is the end of the tag's `whole` text, and may begin on a later line than the tag does.
fn start_of(words: Str, whole: Str, place: Place) -> Place {
  Place { ..place, line: place.line + whole.count("\n") - words.count("\n") }
}

fn tag_ending_with(words: Str, whole: Str, place: Place, edit warnings: List<Warning>) -> Tag {
  Tag { text: prose.parse(words, start_of(words, whole, place), edit warnings), place }
}

// Returns the end of the run of lines from `start` on that have this role.
fn end_of_run(line_roles: [Role], start: Int, role: Role) -> Int {
  start + (line_roles[start..].find_where(next => next != role) else line_roles.size - start)
}

// Joins the lines of a paragraph or a tag. A plain comment among them leaves an empty line, so that
// counting line breaks gives a link's line in the source.
fn joined(lines: [CommentLine]) -> Text {
  var text = ""
  for at, line in lines {
    if at > 0 {
      text.add("\n".repeat(line.place.line - lines[at - 1].place.line))
    }

    text.add(line.text.trim())
  }

  text
}

spec fn is_tag_line(place: Place, lines: [CommentLine], line_roles: [Role]) -> Bool {
  any at, line in lines { line.place == place and line_roles.get(at) == :tag }
}

// Whether each tag in a comment starts on a line that's classed as a tag.
spec fn has_only_real_tags(comment: Comment, lines: [CommentLine], line_roles: [Role]) -> Bool {
  (every _, tag in comment.parameters { is_tag_line(tag.place, lines, line_roles) })
    and (if comment.returns is some(tag) { is_tag_line(tag.place, lines, line_roles) })
    and (every link in comment.see_also { is_tag_line(link.place, lines, line_roles) })
    and (if comment.mark is some(place) { is_tag_line(place, lines, line_roles) })
}

// Whether an example holds just the lines that are classed as inside the fence at `start`.
spec fn is_example_at(
  example: Example,
  lines: [CommentLine],
  line_roles: [Role],
  start: Int,
) -> Bool {
  end = start + 1 + example.lines.size
  0 <= start
    and end <= lines.size
    and lines.size == line_roles.size
    and (every at in start + 1..end {
      line_roles[at] == :in_example and example.lines[at - start - 1] == lines[at].text
    })
    and (end == lines.size or line_roles[end] != :in_example)
}

fn starts_paragraph(line_roles: [Role], at: Int) -> Bool {
  line_roles.get(at) == :text
    and (at == 0 or line_roles.get(at - 1) is some(:blank | :closes_example))
}

// How many paragraphs of the description start above this line.
spec fn paragraphs_above(line_roles: [Role], at: Int) -> Int {
  decreases at

  if at <= 0 { return 0 }
  paragraphs_above(line_roles, at - 1) + Int(starts_paragraph(line_roles, at - 1))
}

// The paragraph that's nearest above this line, unless a tag is nearer.
spec fn introducer(line_roles: [Role], at: Int) -> Int? {
  decreases at

  if at <= 0 or line_roles.get(at - 1) == :tag { return none }
  if starts_paragraph(line_roles, at - 1) { return paragraphs_above(line_roles, at - 1) }
  introducer(line_roles, at - 1)
}

// How many of the examples that open above this line have this introducer.
spec fn fences_above(line_roles: [Role], at: Int, paragraph: Int?) -> Int {
  decreases at

  if at <= 0 { return 0 }
  fences_above(line_roles, at - 1, paragraph)
    + Int(line_roles.get(at - 1) == :opens_example and introducer(line_roles, at - 1) == paragraph)
}

// The examples that a comment keeps with this paragraph, or with none.
spec fn examples_with(comment: Comment, paragraph: Int?) -> [Example] {
  position = paragraph else return comment.examples
  if comment.description.get(position) is some(found) { found.examples } else { [] }
}

// Whether a comment has just the examples that open above `end`, each with its introducer, in
// order.
spec fn has_examples_above(
  comment: Comment,
  lines: [CommentLine],
  line_roles: [Role],
  end: Int,
) -> Bool {
  comment.description.size == paragraphs_above(line_roles, end)
    and (every paragraph: Int? {
      examples_with(comment, paragraph).size == fences_above(line_roles, end, paragraph)
    })
    and every at in 0..end {
      if line_roles.get(at) == :opens_example {
        paragraph = introducer(line_roles, at)
        examples_with(comment, paragraph).get(fences_above(line_roles, at, paragraph))
            is some(example)
          and is_example_at(example, lines, line_roles, at)
      }
    }
}

pub fn parse(lines: [CommentLine], edit warnings: List<Warning>) -> Comment {
  spec classed = roles.of(lines)

  // Only a line that's classed as a tag starts one, so no line of an example does.
  claim has_only_real_tags(result, lines, classed)

  // Each opening fence gives one example, which has its lines just as they were written. It's kept
  // with the paragraph that introduces it, if one does.
  claim has_examples_above(result, lines, classed, lines.size)

  line_roles = roles.of(lines)
  var comment = Comment {}, open_paragraph: Int? = none
  for at, line in lines {
    invariant has_only_real_tags(comment, lines, classed)
    invariant has_examples_above(comment, lines, classed, at)
    invariant open_paragraph == introducer(classed, at)

    place = line.place
    match line_roles[at] {
      :text if starts_paragraph(line_roles, at) => {
        open_paragraph = comment.description.size
        text = joined(lines[at..end_of_run(line_roles, at, :text)])
        warnings.append(prose.misplaced_marks(text, place))
        comment.description.push(prose.parse(text, place, edit warnings))
      }
      :tag => {
        prove is_tag_line(place, lines, classed)
        open_paragraph = none
        text = joined(lines[at..end_of_run(line_roles, at + 1, :text)])
        if comment.add_tag(text, place, edit warnings) is some(problem) {
          warnings.push(Warning { place, problem })
        }
      }
      :opens_example => {
        end = end_of_run(line_roles, at + 1, :in_example)
        if end == lines.size { warnings.push(Warning { place, problem: :unclosed_example }) }
        example = Example {
          caption: line.text.trim().trim_start_chars("`").trim(),
          lines: lines[at + 1..end].map(inside => inside.text),
        }

        match open_paragraph {
          some(position) => comment.description[position].examples.push(example)
          none => comment.examples.push(example)
        }
      }
      // These have no text, or were read with the line that they continue.
      :text | :blank | :in_example | :closes_example => {}
    }
  }

  comment
}
