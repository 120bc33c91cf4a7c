// Reads a documentation comment into its description, tags and examples.
import ./problems { Place, Problem, Warning }
import ./prose { Example, Link, Paragraph }
import ./roles { Role }
import ./tokens { CommentLine }

pub data Tag { text: Paragraph, place: Place }

// A tag that needs text and has none is left out, so whatever is here says something.
pub data Comment {
  description: List<Paragraph> = [],
  // By name, in the order they were written.
  parameters: Map<Text, Tag> = Map(),
  returns: Tag? = none,
  see_also: List<Link> = [],
  // Those that no paragraph of the description introduces.
  examples: List<Example> = [],
  // Where its @internal is. That tag's text isn't kept, so nothing can show or check it.
  mark: Place? = none,
}

spec fn has_links_of(links: [Link], paragraph: Paragraph) -> Bool {
  every span in paragraph.spans {
    if span is :link(link) { links.has(link) }
  }
}

pub fn Comment.links(self) -> List<Link> {
  // No link is left out, wherever it is in the comment.
  claim every paragraph in @description { has_links_of(result, paragraph) }
  claim every _, tag in @parameters { has_links_of(result, tag.text) }
  claim if @returns is some(tag) { has_links_of(result, tag.text) }
  claim every link in @see_also { result.has(link) }

  var paragraphs = @description + @parameters.map((_, tag) => tag.text)
  if @returns is some(tag) { paragraphs.push(tag.text) }
  paragraphs.flat_map(paragraph => paragraph.links()) + @see_also
}

type BlockKind = paragraph | parameter(name: Str) | result | see | mark | unknown

// A paragraph of the description, or a tag, with all of its lines.
data Block {
  kind: BlockKind,
  // As it was written, such as @return. A paragraph has none.
  tag: Str,
  place: Place,
  // All that follows the tag, and a parameter's name. It may begin on a later line than they do.
  body: Str,
  body_place: Place,
}

// Returns where `ending` begins, given that it's the end of a text that begins at `start`.
fn place_of_ending(ending: Str, text: Str, start: Place) -> Place {
  Place { ..start, line: start.line + text.count("\n") - ending.count("\n") }
}

fn Block.new(text: Str, role: Role, place: Place) -> Block {
  if role != :tag {
    return Block { kind: :paragraph, tag: "", place, body: text, body_place: place }
  }

  (tag, rest) = prose.first_word(text)
  (kind, body) = match tag {
    "@param" => {
      (name, words) = prose.first_word(rest)
      (BlockKind.parameter(name), words)
    }
    "@returns" | "@return" => (BlockKind.result, rest)
    "@see" => (BlockKind.see, rest)
    "@internal" => (BlockKind.mark, rest)
    else => (BlockKind.unknown, rest)
  }

  Block { kind, tag, place, body, body_place: place_of_ending(body, text, place) }
}

// Whether the body was meant for readers, even if it's left out as a repeat. A mark's is a note for
// maintainers, and an unknown tag's could be anything.
fn Block.is_prose(self) -> Bool { @kind is not :mark | :unknown }

fn Block.paragraph(self, edit warnings: List<Warning>) -> Paragraph {
  prose.parse(@body, @body_place, edit warnings)
}

spec fn Block.is_tag_at(self, place: Place) -> Bool { @kind is not :paragraph and @place == place }

// Adds a block, or returns the reason for leaving it out.
fn Comment.add(edit self, block: Block, edit warnings: List<Warning>) -> Problem? {
  // The only tag that can be added is the block itself.
  claim every name, tag in @parameters {
    block.is_tag_at(tag.place) or (old @parameters).get(name) == tag
  }

  claim if @returns is some(tag) { block.is_tag_at(tag.place) or old @returns == tag }
  claim every link in @see_also { block.is_tag_at(link.place) or (old @see_also).has(link) }
  claim if @mark is some(marked) { block.is_tag_at(marked) or old @mark == marked }

  // Only a paragraph adds to the description, and no block adds an example.
  claim @examples == old @examples
  claim if block.kind is :paragraph {
    @description.last() is some(added)
      and @description == old @description + [added]
      and added.examples.is_empty()
  } else {
    @description == old @description
  }

  match block.kind {
    :paragraph => @description.push(block.paragraph(edit warnings))
    :parameter(name) => {
      if block.body.is_empty() { return :empty_tag("@param {name}".trim()) }
      if @parameters.has(name) { return :repeated_tag("@param {name}") }
      @parameters[name] = Tag { text: block.paragraph(edit warnings), place: block.place }
    }
    :result => {
      if block.body.is_empty() { return :empty_tag(block.tag) }
      if @returns is not none { return :repeated_tag(block.tag) }
      @returns = Tag { text: block.paragraph(edit warnings), place: block.place }
    }
    :see => {
      link = prose.parse_link(block.body, block.place) else return :empty_tag(block.tag)

      // One link can't be inside another on a page.
      label_place = place_of_ending(link.label, block.body, block.body_place)
      for inner in prose.parse(link.label, label_place, edit warnings).links() {
        warnings.push(Warning { place: inner.place, problem: :link_in_label(inner.name) })
      }

      @see_also.push(link)
    }
    :mark => {
      if @mark is not none { return :repeated_tag(block.tag) }
      @mark = block.place
    }
    :unknown => return :unknown_tag(block.tag)
  }

  none
}

// Returns the end of the run of lines from `start` on that have this role.
fn end_of_run(line_roles: [Role], start: Int, role: Role) -> Int {
  start + (line_roles[start..].find_where(next => next != role) else line_roles.size - start)
}

// Joins the lines of a paragraph or a tag. A plain comment among them leaves an empty line, so that
// counting line breaks gives a link's line in the source.
fn joined(lines: [CommentLine]) -> Text {
  var text = ""
  for at, line in lines {
    if at > 0 {
      text.add("\n".repeat(line.place.line - lines[at - 1].place.line))
    }

    text.add(line.text.trim())
  }

  text
}

spec fn is_tag_line(place: Place, lines: [CommentLine], line_roles: [Role]) -> Bool {
  any at, line in lines { line.place == place and line_roles.get(at) == :tag }
}

// Whether each tag in a comment starts on a line that's classed as a tag.
spec fn has_only_real_tags(comment: Comment, lines: [CommentLine], line_roles: [Role]) -> Bool {
  (every _, tag in comment.parameters { is_tag_line(tag.place, lines, line_roles) })
    and (if comment.returns is some(tag) { is_tag_line(tag.place, lines, line_roles) })
    and (every link in comment.see_also { is_tag_line(link.place, lines, line_roles) })
    and (if comment.mark is some(place) { is_tag_line(place, lines, line_roles) })
}

// Whether an example holds just the lines that are classed as inside the fence at `start`.
spec fn is_example_at(
  example: Example,
  lines: [CommentLine],
  line_roles: [Role],
  start: Int,
) -> Bool {
  end = start + 1 + example.lines.size
  0 <= start
    and end <= lines.size
    and lines.size == line_roles.size
    and (every at in start + 1..end {
      line_roles[at] == :in_example and example.lines[at - start - 1] == lines[at].text
    })
    and (end == lines.size or line_roles[end] != :in_example)
}

fn starts_paragraph(line_roles: [Role], at: Int) -> Bool {
  line_roles.get(at) == :text
    and (at == 0 or line_roles.get(at - 1) is some(:blank | :closes_example))
}

// How many paragraphs of the description start above this line.
spec fn paragraphs_above(line_roles: [Role], at: Int) -> Int {
  decreases at

  if at <= 0 { return 0 }
  paragraphs_above(line_roles, at - 1) + Int(starts_paragraph(line_roles, at - 1))
}

// The paragraph that's nearest above this line, unless a tag is nearer.
spec fn introducer(line_roles: [Role], at: Int) -> Int? {
  decreases at

  if at <= 0 or line_roles.get(at - 1) == :tag { return none }
  if starts_paragraph(line_roles, at - 1) { return paragraphs_above(line_roles, at - 1) }
  introducer(line_roles, at - 1)
}

// How many of the examples that open above this line have this introducer.
spec fn fences_above(line_roles: [Role], at: Int, paragraph: Int?) -> Int {
  decreases at

  if at <= 0 { return 0 }
  fences_above(line_roles, at - 1, paragraph)
    + Int(line_roles.get(at - 1) == :opens_example and introducer(line_roles, at - 1) == paragraph)
}

// The examples that a comment keeps with this paragraph, or with none.
spec fn examples_with(comment: Comment, paragraph: Int?) -> [Example] {
  position = paragraph else return comment.examples
  if comment.description.get(position) is some(found) { found.examples } else { [] }
}

// Whether a comment has just the examples that open above `end`, each with its introducer, in
// order.
spec fn has_examples_above(
  comment: Comment,
  lines: [CommentLine],
  line_roles: [Role],
  end: Int,
) -> Bool {
  comment.description.size == paragraphs_above(line_roles, end)
    and (every paragraph: Int? {
      examples_with(comment, paragraph).size == fences_above(line_roles, end, paragraph)
    })
    and every at in 0..end {
      if line_roles.get(at) == :opens_example {
        paragraph = introducer(line_roles, at)
        examples_with(comment, paragraph).get(fences_above(line_roles, at, paragraph))
            is some(example)
          and is_example_at(example, lines, line_roles, at)
      }
    }
}

pub fn parse(lines: [CommentLine], edit warnings: List<Warning>) -> Comment {
  spec classed = roles.of(lines)

  // Only a line that's classed as a tag starts one, so no line of an example does.
  claim has_only_real_tags(result, lines, classed)

  // Each opening fence gives one example, which has its lines just as they were written. It's kept
  // with the paragraph that introduces it, if one does.
  claim has_examples_above(result, lines, classed, lines.size)

  line_roles = roles.of(lines)
  var comment = Comment {}, open_paragraph: Int? = none
  for at, line in lines {
    invariant has_only_real_tags(comment, lines, classed)
    invariant has_examples_above(comment, lines, classed, at)
    invariant open_paragraph == introducer(classed, at)

    place = line.place
    role = line_roles[at]
    match role {
      // This was read with the line that it continues.
      :text if not starts_paragraph(line_roles, at) => {}
      :text | :tag => {
        prove role != :tag or is_tag_line(place, lines, classed)
        open_paragraph = if role == :tag { none } else { comment.description.size }
        text = joined(lines[at..end_of_run(line_roles, at + 1, :text)])
        block = Block(text, role, place)
        if block.is_prose() {
          warnings.append(prose.misplaced_marks(block.body, block.body_place))
        }

        if comment.add(block, edit warnings) is some(problem) {
          warnings.push(Warning { place, problem })
        }
      }
      :opens_example => {
        end = end_of_run(line_roles, at + 1, :in_example)
        if end == lines.size { warnings.push(Warning { place, problem: :unclosed_example }) }
        example = Example {
          caption: line.text.trim().trim_start_chars("`").trim(),
          lines: lines[at + 1..end].map(inside => inside.text),
        }

        match open_paragraph {
          some(position) => comment.description[position].examples.push(example)
          none => comment.examples.push(example)
        }
      }
      // These have no text, or were read with their opening fence.
      :blank | :in_example | :closes_example => {}
    }
  }

  comment
}
