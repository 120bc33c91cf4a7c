// What can be wrong with a source, and how each problem is worded.

// A line of a source. `file` is the source's position on the command line.
pub data Place { file: Size, line: Int }

// A source that can't be understood. It stops the run.
pub data SourceError { place: Place, message: Text }

// A flaw in the documentation. The pages can still be built.
pub data Warning { place: Place, problem: Problem }

pub type Problem =
  | stray_comment
  | malformed_link
  | unclosed_example
  | unknown_tag(tag: Text)
  | empty_tag(tag: Text)
  | repeated_tag(tag: Text)

pub fn Problem.message(self) -> Text {
  match self {
    :stray_comment => "this comment isn't directly above a declaration"
    :malformed_link => "a link is written \{@link NAME} or \{@link NAME label}"
    :unclosed_example => "this example has no closing line of backticks"
    :unknown_tag("@example") => "@example isn't a tag: put an example between two lines of ```"
    :unknown_tag(tag) => "{tag} isn't a tag: the tags are @param, @returns and @see"
    :empty_tag(tag) => "{tag} has no text"
    :repeated_tag(tag) => "{tag} is repeated, and the first one is used"
  }
}
