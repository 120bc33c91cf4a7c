// The refdoc command. Only this module reads and writes files.
import cli
import io
import ./problems { Place, SourceError }
import ./reference { Reference }

// Builds reference pages from documentation comments, and checks those against their declarations.
data Options { command: Command }

type Command =
  | check(files: Sources)  // print the warnings, and exit with 1 if there are any

type Sources = List<cli.File> where it.size > 0

Options is cli.Cli { command as "COMMAND" }

table Outcome | exit_code: u8 {
  success     | 0
  warnings    | 1
  bad_input   | 2
}

// Ends the run with a message.
data Stop { outcome: Outcome, message: Text }

fn located(sources: Sources, place: Place) -> Text { "{sources[place.file].text()}:{place.line}" }

// Reads the sources, and prints their warnings.
fn load(sources: Sources) -> Reference {
  var texts = List<Text>()
  for source in sources {
    text = io.read_text(source.path()) catch e {
      fail Stop { outcome: :bad_input, message: "refdoc: {e.unquoted()}" }
    }

    texts.push(text)
  }

  loaded = reference.of(texts) catch SourceError(e) {
    fail Stop { outcome: :bad_input, message: "{located(sources, e.place)}: error: {e.message}" }
  }

  for warning in loaded.warnings {
    io.print_error("{located(sources, warning.place)}: warning: {warning.problem.message()}")
  }

  loaded
}

fn run(command: Command) -> Outcome {
  match command {
    :check(sources) => if load(sources).warnings.is_empty() { :success } else { :warnings }
  }
}

fn main() -> u8 {
  options = cli.read<Options>("refdoc") catch e { return cli.report(e) }
  outcome = run(options.command) catch stop {
    io.print_error(stop.message)
    stop.outcome
  }

  outcome.exit_code
}
