// What can be wrong with a source, and how each problem is worded.

// A line of a source. `file` is the source's position on the command line.
pub data Place { file: Size, line: Int }

// A source that can't be understood. It stops the run.
pub data SourceError { place: Place, message: Text }

// A flaw in the documentation. The pages can still be built.
pub data Warning { place: Place, problem: Problem }

pub type Problem = stray_comment | malformed_link

pub fn Problem.message(self) -> Text {
  match self {
    :stray_comment => "this comment isn't directly above a declaration"
    :malformed_link => "a link is written \{@link NAME} or \{@link NAME label}"
  }
}
