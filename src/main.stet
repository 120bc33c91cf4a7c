// The refdoc command. Only this module reads and writes files.
import cli
import io
import ./members
import ./pages
import ./problems { Place, SourceError, Warning }
import ./reference { Reference }
import ./site { Site }

// Builds reference pages from documentation comments, and checks those against their declarations.
data Options { command: Command }

type Command =
  | build(files: Sources, Build)         // write the pages, and print the warnings
  | check(files: Sources)                // print the warnings, and exit with 1 if there are any
  | members(name: Text, files: Sources)  // print a type's functions, own and inherited

data Build {
  out: cli.File,  // the folder for the pages
}

type Sources = List<cli.File> where it.size > 0

Options is cli.Cli { command as "COMMAND" }
Build is cli.Cli { out as "-o --out FOLDER" }

table Outcome | exit_code: u8 {
  success     | 0
  warnings    | 1
  bad_input   | 2
  not_written | 3
  lost_output | 101
}

// Ends the run with a message.
data Stop { outcome: Outcome, message: Text }

fn located(sources: Sources, place: Place) -> Text { "{sources[place.file].text()}:{place.line}" }

// A message may quote a source, and io.print_error alone would let its color codes through.
fn print_message(message: Str) {
  var shown = ""
  for char in message.chars {
    if char is '\u{0}'..='\u{1f}' | '\u{7f}'..='\u{9f}' {
      shown.add("\\x{Int(char).hex(2)}")
    } else {
      shown.push_char(char)
    }
  }

  io.print_error(shown)
}

fn load(sources: Sources) -> Reference {
  // A source that can't be read, or that has an error, is never passed over.
  claim if succeeds { io.read_text never failed and reference.of returned _ }

  var texts = List<Text>()
  for source in sources {
    text = io.read_text(source.path()) catch e {
      fail Stop { outcome: :bad_input, message: "refdoc: {e.unquoted()}" }
    }

    texts.push(text)
  }

  reference.of(texts) catch SourceError(e) {
    fail Stop { outcome: :bad_input, message: "{located(sources, e.place)}: error: {e.message}" }
  }
}

fn warn(sources: Sources, warnings: [Warning]) {
  for warning in warnings {
    print_message("{located(sources, warning.place)}: warning: {warning.problem.message()}")
  }
}

fn load_and_warn(sources: Sources) -> Reference {
  loaded = load(sources)
  warn(sources, loaded.warnings)
  loaded
}

// What tells a file from all others, whichever name or link leads to it. None if it's missing.
fn identity(path: Path) -> (Int, Int)? { io.stat(path).map(stat => (stat.device, stat.inode)) }

fn refuse_to_overwrite(sources: Sources, site: Site, folder: Path) {
  old_pages = Set.of(site.files.filter_map((_, file) => identity("{folder}/{file}")))
  for source in sources {
    if identity(source.path()) is some(file) and old_pages.has(file) {
      fail Stop { outcome: :bad_input, message: "refdoc: a page would overwrite {source.text()}" }
    }
  }
}

fn build(sources: Sources, folder: Path) {
  library = load_and_warn(sources).library
  site = Site(library)
  {
    refuse_to_overwrite(sources, site, folder)

    // The pages can be built again, so they aren't worth a sync each.
    io.make_folders(folder, durable: false)
    for id, file in site.files {
      io.save("{folder}/{file}", pages.page(site, id).text(), durable: false)
    }
  } catch io.Error(e) {
    fail Stop { outcome: :not_written, message: "refdoc: the pages are incomplete: {e.unquoted()}" }
  }
}

// The runtime only reports lost output if the run would otherwise succeed, so one that has printed
// and won't succeed has to ask.
fn stop_if_output_was_lost() {
  if Stdout.flush() is :failed(_) {
    fail Stop { outcome: :lost_output, message: "The program couldn't write its standard output." }
  }
}

fn print_members(name: Str, sources: Sources) -> Outcome {
  library = load(sources).library
  listing = members.of(library, name) catch refusal {
    fail Stop { outcome: :bad_input, message: "refdoc: {name} {refusal.reason}" }
  }

  for line in listing.lines { Console.print(line) }
  if listing.warnings.is_empty() { return :success }
  warn(sources, listing.warnings)
  stop_if_output_was_lost()
  :warnings
}

// As a part of main, this needn't free the library before the program ends.
inline fn run(command: Command) -> Outcome {
  // Only `build` writes, and only once the sources have been read without an error. Nothing is
  // removed.
  claim before io.save(_, _, _) { command is :build(_, _) and load returned _ }
  claim before io.make_folders(_, _) { command is :build(_, _) and load returned _ }
  claim never uses files except [files.read, io.make_folders, io.save]

  match command {
    :build(sources, options) => {
      build(sources, options.out.path())
      :success
    }
    :check(sources) => if load_and_warn(sources).warnings.is_empty() { :success } else { :warnings }
    :members(name, sources) => print_members(name, sources)
  }
}

fn main() -> u8 {
  options = cli.read<Options>("refdoc") catch e { return cli.report(e) }
  outcome = run(options.command) catch stop {
    print_message(stop.message)
    stop.outcome
  }

  outcome.exit_code
}
