// What can be wrong with a source, and how each problem is worded.

// A line of a source. `file` is the source's position on the command line.
pub data Place { file: Size, line: Int }

// A source that can't be understood. It stops the run.
pub data SourceError { place: Place, message: Text }

// A flaw in the documentation. The pages can still be built.
pub data Warning { place: Place, problem: Problem }

pub type Problem =
  | stray_comment
  | repeated_module_comment(name: Text)
  | malformed_link
  | link_in_label(name: Text)
  | unclosed_example
  | misplaced_mark
  | unknown_tag(tag: Text)
  | empty_tag(tag: Text)
  | repeated_tag(tag: Text)
  | tag_outside_function(tag: Text, name: Text)
  | unknown_parameter(parameter: Text, function: Text)
  | parameter_out_of_order(parameter: Text, declared_before: Text)
  | unexpected_result(function: Text)
  | unknown_parent(name: Text)
  | own_ancestor(name: Text)
  | unresolved_link(name: Text)
  | undocumented(function: Text)
  | missing_description(function: Text)
  | missing_parameter(parameter: Text, function: Text)
  | missing_result(function: Text)
  | doubtful_text(parameter: Text, function: Text, written_for: Text, author: Text)
  | clash(heir: Text, function: Text, giver: Text, hidden: Text)

pub fn Problem.message(self) -> Text {
  match self {
    :stray_comment => "this comment isn't directly above a declaration"
    :repeated_module_comment(name) => "module {name} already has a comment, and that one is used"
    :malformed_link => "a link is written \{@link NAME} or \{@link NAME label}"
    :link_in_label(name) =>
      "the link to {name} is in the label of @see, which is shown as plain text"
    :unclosed_example => "this example has no closing line of backticks"
    :misplaced_mark => "@internal marks nothing unless it begins a line"
    :unknown_tag("@example") => "@example isn't a tag: put an example between two lines of ```"
    :unknown_tag(tag) => "{tag} isn't a tag: the tags are @param, @returns, @see and @internal"
    :empty_tag(tag) => "{tag} has no text"
    :repeated_tag(tag) => "{tag} is repeated, and the first one is used"
    :tag_outside_function(tag, name) => "{tag} doesn't apply to {name}, which isn't a function"
    :unknown_parameter(parameter, function) => "{function} has no parameter named {parameter}"
    :parameter_out_of_order(parameter, other) =>
      "{parameter} is declared before {other}, but documented after it"
    :unexpected_result(function) => "{function} returns nothing, but has @returns"
    :unknown_parent(name) => "the parent {name} isn't a type that's in scope"
    :own_ancestor(name) => "{name} is its own ancestor"
    :unresolved_link(name) => "the link to {name} leads to nothing that's in scope"
    :undocumented(function) => "{function} isn't documented"
    :missing_description(function) => "{function} has no description"
    :missing_parameter(parameter, function) => "{function} has no @param for {parameter}"
    :missing_result(function) => "{function} has no @returns for its result"
    :doubtful_text(parameter, function, written_for, author) =>
      "{function} inherits the text for {parameter} from {written_for} in {author}, "
        + "whose parameters differ"
    :clash(heir, function, giver, hidden) =>
      "{heir} inherits {function} from {giver}, which hides {hidden}, whose parameters differ"
  }
}
