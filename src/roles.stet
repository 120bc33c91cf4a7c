// Decides what each line of a comment is. Nothing else decides where a tag or an example starts.
import ./tokens { CommentLine }

pub type Role = blank | text | tag | opens_example | in_example | closes_example

const shortest_fence = 3

// What a line looks like, taken alone. A fence is `bare` if there's no caption after its backticks.
type Look = blank | text | tag | fence(backticks: Int, bare: Bool)

// Whether a text begins with just this many backticks, and never has as many in a row again.
spec fn has_unclosed_backticks(text: [u8], count: Int) -> Bool {
  0 <= count <= text.size
    and (every at in 0..count { text[at] == '`' })
    and text.get(count) != '`'
    and not text[count..].contains(text[..count])
}

fn look(line: Str) -> Look {
  spec trimmed = line.trim().bytes

  // A fence is three or more backticks, and then a caption. If the same backticks come again, the
  // line is a sentence that begins with code.
  claim if result is :fence(count, bare) {
    count >= 3 and has_unclosed_backticks(trimmed, count) and bare == (count == trimmed.size)
  }

  claim every count in 3..=trimmed.size {
    if has_unclosed_backticks(trimmed, count) { result is :fence(_, _) }
  }

  // No caption keeps an example from opening, unless it has three backticks in a row itself.
  claim if trimmed.starts_with("```") and not trimmed.trim_start_chars("`").contains("```") {
    result is :fence(_, _)
  }

  // A tag begins with an at sign and a letter.
  claim (result == :tag) == (trimmed.size >= 2 and trimmed[0] == '@' and trimmed[1].is_letter())
  claim (result == :blank) == trimmed.is_empty()

  text = line.trim()
  caption = text.trim_start_chars("`")
  backticks = text.size - caption.size
  if backticks >= shortest_fence and not caption.contains(text[..backticks]) {
    return :fence(backticks, caption.is_empty())
  }

  if text.is_empty() { return :blank }
  if text.starts_with("@") and text.get(1) is some(next) and next.is_letter() {
    :tag
  } else {
    :text
  }
}

// Given the size of the fence that's open above this line, returns that of the one open below it.
fn Look.fence_after(self, above: Int?) -> Int? {
  :fence(backticks, bare) = self else return above
  opening = above else return backticks
  if bare and backticks >= opening { none } else { opening }
}

// For following a comment's examples a line at a time, before it's known where the comment ends.
pub fn fence_after(line: Str, above: Int?) -> Int? { look(line).fence_after(above) }

// A closing fence has no caption, and is at least as long as the opening one.
spec fn is_closing(line: Look, opening: Int) -> Bool {
  line is :fence(size, true) and size >= opening
}

// The size of the fence that's still open after these lines.
spec fn open_fence(looks: [Look]) -> Int? {
  last = looks.last() else return none
  match open_fence(looks[..looks.size - 1]) {
    some(opening) => if is_closing(last, opening) { none } else { opening }
    none => if last is :fence(backticks, _) { backticks } else { none }
  }
}

fn assign(looks: [Look]) -> List<Role> {
  claim result.size == looks.size

  // A line is a tag exactly when it looks like one and no example is open.
  claim every at in 0..looks.size {
    (result[at] == :tag) == (looks[at] == :tag and open_fence(looks[..at]) is none)
  }

  // Only a fence can end an example, so a line that looks like a tag is a part of it.
  claim every at in 1..looks.size {
    if result[at - 1] is :opens_example | :in_example and looks[at] is not :fence(_, _) {
      result[at] == :in_example
    }
  }

  // Outside an example, any fence opens one, and the other lines are what they look like.
  claim every at in 0..looks.size {
    if open_fence(looks[..at]) is none {
      match looks[at] {
        :fence(_, _) => result[at] == :opens_example
        :blank => result[at] == :blank
        :text => result[at] == :text
        :tag => result[at] == :tag
      }
    }
  }

  // Inside one, a closing fence is classed as one, and any other fence stays in the example.
  claim every at in 0..looks.size {
    if open_fence(looks[..at]) is some(opening) {
      result[at] == if is_closing(looks[at], opening) { :closes_example } else { :in_example }
    }
  }

  var roles = List<Role>(), fence: Int? = none
  for at, line in looks {
    invariant roles.size == at and fence == open_fence(looks[..at])
    invariant if at > 0 and roles[at - 1] is :opens_example | :in_example { fence is not none }

    was_open = fence is not none
    fence = line.fence_after(fence)
    if was_open {
      roles.push(if fence is none { :closes_example } else { :in_example })
      continue
    }

    roles.push(match line {
      :blank => :blank
      :text => :text
      :tag => :tag
      :fence(_, _) => :opens_example
    })
  }

  roles
}

pub fn of(lines: [CommentLine]) -> List<Role> {
  spec seen = lines.map(line => look(line.text))
  claim result.size == lines.size

  // Whatever follows an opening fence is in its example, up to the first fence that closes it.
  claim every start in 0..lines.size {
    if result[start] == :opens_example {
      seen[start] is :fence(opening, _) and every at in start + 1..lines.size {
        if (every inside in start + 1..at { not is_closing(seen[inside], opening) }) {
          result[at] == if is_closing(seen[at], opening) { :closes_example } else { :in_example }
        }
      }
    }
  } by {
    prove every at in start + 1..lines.size {
      if open_fence(seen[..start + 1]) is some(opening)
          and (every inside in start + 1..at { not is_closing(seen[inside], opening) }) {
        open_fence(seen[..at]) == opening
      }
    }
  }

  // Every other line is what it looks like, and a fence among them opens an example.
  claim every at in 0..lines.size {
    if at == 0 or result[at - 1] is not :opens_example | :in_example {
      match seen[at] {
        :blank => result[at] == :blank
        :text => result[at] == :text
        :tag => result[at] == :tag
        :fence(_, _) => result[at] == :opens_example
      }
    }
  }

  assign(lines.map(line => look(line.text)))
}
