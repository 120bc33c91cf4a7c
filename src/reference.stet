// Puts the steps together: from the texts of the sources to a library and its warnings.
import ./checks
import ./library { Library }
import ./names
import ./parser
import ./problems { Warning }

// The warnings are in order of file and line.
pub data Reference { library: Library, warnings: List<Warning> }

pub fn of(sources: [Text]) -> Reference {
  // The checks run on the finished library, and none of their warnings is lost.
  claim if succeeds {
    every each in checks.warnings(result.library) { result.warnings.has(each) }
  }

  var library = Library(), warnings = List<Warning>()
  for file, source in sources { parser.add_source(edit library, source, file, edit warnings) }
  names.connect_parents(edit library, edit warnings)
  warnings.append(checks.warnings(library))
  warnings.sort_by(warning => (warning.place.file, warning.place.line))
  Reference { library, warnings }
}
