// Works out what the members command prints.
import ./library { Id, Library }
import ./names
import ./offers
import ./problems { Warning }

// Why a name can't be listed. The reason follows the name in a message.
pub table Refusal | reason: Str {
  not_a_type      | "isn't a type"
  is_internal     | "is internal"
}

pub data Listing {
  // One for each function, in its page's order.
  lines: List<Text>,
  // One for each missing parent of the type or an ancestor, since the lines may then be too few.
  warnings: List<Warning>,
}

fn line_for(library: Library, function: Id) -> Text {
  "{library.full_name(function)}{library.signature(function).text()}"
}

// Lists the type that this name means at the top level.
pub fn of(library: Library, name: Str) -> Listing {
  id = names.resolve_type(library, library.top(), name) else fail Refusal.not_a_type
  if library.is_internal(id) { fail Refusal.is_internal }

  // Ids are in order of file and line, as warnings have to be.
  owners = library.lineage(id).sorted()
  Listing {
    lines: offers.listed(library, id).map((_, namesakes) => line_for(library, namesakes[0])),
    warnings: owners.flat_map(owner => names.missing_parent_warnings(library.declarations[owner])),
  }
}
