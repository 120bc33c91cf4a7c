// Decides what each line of a comment is. Nothing else decides where a tag or an example starts.
import ./tokens { CommentLine }

pub type Role = blank | text | tag | opens_example | in_example | closes_example

const shortest_fence = 3

// What a line looks like, taken alone. A fence is `bare` if there's no caption after its backticks.
type Look = blank | text | tag | fence(backticks: Int, bare: Bool)

fn look(line: Str) -> Look {
  text = line.trim()
  caption = text.trim_start_chars("`")
  backticks = text.size - caption.size
  if backticks >= shortest_fence and not caption.has('`') {
    return :fence(backticks, caption.is_empty())
  }

  if text.is_empty() { return :blank }
  if text.starts_with("@") and text.get(1) is some(next) and next.is_letter() {
    :tag
  } else {
    :text
  }
}

// Whether a line ends an example that was opened by this many backticks.
fn Look.closes(self, opening: Int) -> Bool {
  self is :fence(backticks, true) and backticks >= opening
}

// The size of the fence that's still open after these lines.
spec fn open_fence(looks: [Look]) -> Int? {
  last = looks.last() else return none
  match open_fence(looks[..looks.size - 1]) {
    some(opening) => if last is :fence(size, true) and size >= opening { none } else { opening }
    none => if last is :fence(backticks, _) { backticks } else { none }
  }
}

fn assign(looks: [Look]) -> List<Role> {
  claim result.size == looks.size

  // A line is a tag exactly when it looks like one and no example is open.
  claim every at in 0..looks.size {
    (result[at] == :tag) == (looks[at] == :tag and open_fence(looks[..at]) is none)
  }

  // Only a fence can end an example, so a line that looks like a tag is a part of it.
  claim every at in 1..looks.size {
    if result[at - 1] is :opens_example | :in_example and looks[at] is not :fence(_, _) {
      result[at] == :in_example
    }
  }

  var roles = List<Role>(), fence: Int? = none
  for at, line in looks {
    invariant roles.size == at and fence == open_fence(looks[..at])
    invariant if at > 0 and roles[at - 1] is :opens_example | :in_example { fence is not none }

    if fence is some(opening) {
      if line.closes(opening) { fence = none }
      roles.push(if fence is none { :closes_example } else { :in_example })
      continue
    }

    if line is :fence(backticks, _) { fence = backticks }
    roles.push(match line {
      :blank => :blank
      :text => :text
      :tag => :tag
      :fence(_, _) => :opens_example
    })
  }

  roles
}

pub fn of(lines: [CommentLine]) -> List<Role> { assign(lines.map(line => look(line.text))) }
