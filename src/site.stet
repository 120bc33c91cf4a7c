// Gives each declaration an address, and turns comments' text and links into HTML.
import markup
import ./library { Id, Library }
import ./names { Target }
import ./prose { Link, Paragraph }
import ./signatures { is_renamed }

pub type Site {
  pub readonly library: read Library,
  // The top level has a page, and so does each module and type that isn't internal. A function is
  // on its scope's page.
  pub readonly files: Map<Id, Text>,
  // For each type that has any, the others that list it as a parent and aren't internal, in
  // declaration order.
  pub readonly subtypes: Map<Id, Set<Id>>,
  // Where each author's links lead. Inherited text is on many pages, and is only looked up once.
  targets: Map<Id, Map<Text, Target?>>,
}

fn targets_in(library: Library) -> Map<Id, Map<Text, Target?>> {
  var targets = Map<Id, Map<Text, Target?>>()
  for id: Id, declaration in library.declarations {
    comment = declaration.comment else continue
    targets[id] =
      Map.of(comment.links(), link => (link.name, names.resolve(library, id, link.name)))
  }

  targets
}

fn subtypes_in(library: Library) -> Map<Id, Set<Id>> {
  var subtypes = Map<Id, Set<Id>>()
  for id: Id, declaration in library.declarations {
    if declaration.parents.is_empty() or library.is_internal(id) { continue }
    for parent in declaration.parents {
      if parent != id { subtypes.get_or_insert(parent, Set()).add(id) }
    }
  }

  subtypes
}

// Most disks allow 255 bytes in a name. This leaves room for a number and the extension.
const longest_stem = 200

pub fn Site.new(library: Library) -> Site {
  // Nothing internal has a page, and every other module and type has one.
  claim every id: Id, declaration in library.declarations {
    result.files.has(id) == (declaration.kind is not :function(_) and not library.is_under_mark(id))
  }

  var files = Map<Id, Text>(), uses = Map<Text, Int>()
  for id: Id, declaration in library.declarations {
    if declaration.kind is :function(_) or library.is_internal(id) { continue }
    whole: Text = if id == library.top() { "index" } else { library.full_name(id) }
    stem = whole.first_bytes(longest_stem)

    // Some disks ignore case. No name has a hyphen, so a numbered file can't clash with another.
    edit count = uses.get_or_insert(stem.lower_ascii(), 0)
    count += 1
    files[id] = if count == 1 { "{stem}.html" } else { "{stem}-{count}.html" }
  }

  Site { library, files, subtypes: subtypes_in(library), targets: targets_in(library) }
}

pub fn parameter_anchor(function: Str, parameter: Str) -> Text { "{function}.{parameter}" }

// Returns the file that has a declaration's page or entry, or none if it's internal.
fn Site.file_of(self, id: Id) -> Str? {
  declaration = @library.declarations[id]
  if declaration.is_marked { return none }
  @files.get(if declaration.kind is :function(_) { @library.owner(id) } else { id })
}

// A link to something internal would be dead, so these two give just its label.
fn Site.link_into_page(self, function: Id, anchor: Str, label: Html) -> Html {
  file = @file_of(function) else return label
  "<a href=\"./{file}#{anchor}\">{label}</a>"
}

pub fn Site.link_to(self, id: Id, label: Html) -> Html {
  declaration = @library.declarations[id]
  if declaration.kind is :function(_) { return @link_into_page(id, declaration.name, label) }
  file = @file_of(id) else return label
  "<a href=\"./{file}\">{label}</a>"
}

pub fn Site.parameter_name(self, function: Id, position: Int) -> Str? {
  :function(signature) = @library.declarations[function].kind else return none
  signature.parameters.get(position)?.name
}

fn label_or_name(link: Link, name: Str) -> Html {
  if link.label.is_empty() { "<code>{name}</code>" } else { "{link.label}" }
}

// Returns the function and the name that a link to a parameter of `author` leads to, in the entry
// for `subject`.
fn linked_parameter(library: Library, author: Id, subject: Id, position: Int) -> (Id, Str) {
  require 0 <= position < library.signature(author).parameters.size
  spec written = library.signature(author).parameters
  spec own = library.signature(subject).parameters

  // The link follows a parameter that was kept or renamed, and otherwise stays as it was written.
  claim if own.get(position)?.name == written[position].name or is_renamed(written, own, position) {
    result.0 == subject and result.1 == own[position].name
  } else {
    result.0 == author and result.1 == written[position].name
  }

  // It never shows a name that meant another parameter to the author.
  claim every at, parameter in written {
    if parameter.name == result.1 { at == position }
  }

  is_kept = library.signature(subject).keeps(library.signature(author), position)
  function = if is_kept { subject } else { author }
  (function, library.signature(function).parameters[position].name)
}

// Shows a link from the comment of `author` as a part of the entry for `subject`. Those differ if
// the text is inherited.
pub fn Site.link(self, link: Link, author: Id, subject: Id) -> Html {
  match @targets[author][link.name] {
    some(:declaration(id)) => @link_to(id, label_or_name(link, link.name.trim_prefix(".")))
    some(:parameter(position)) => {
      (function, name) = linked_parameter(@library, author, subject, position)
      anchor = parameter_anchor(@library.declarations[function].name, name)
      @link_into_page(function, anchor, label_or_name(link, name))
    }
    none => label_or_name(link, link.name)
  }
}

pub fn Site.paragraph(self, paragraph: Paragraph, author: Id, subject: Id) -> Html {
  var html: Html = ""
  for span in paragraph.spans {
    html.add(match span {
      :words(words) => "{words}"
      :code(code) => "<code>{code}</code>"
      :link(link) => @link(link, author, subject)
    })
  }

  html
}

// Shows a type's name with a link, if it's declared. One such as Int needn't be.
pub fn Site.type_name(self, name: Str, user: Id) -> Html {
  label: Html = "{name}"
  if names.resolve_type(@library, user, name) is some(id) { @link_to(id, label) } else { label }
}

// Shows all that follows a function's name, with a link for each type that's declared.
pub fn Site.signature(self, function: Id) -> Html {
  var html: Html = ""
  for fragment in @library.signature(function).fragments() {
    html.add(match fragment {
      :type_name(name) => @type_name(name, function)
      :plain(text) => "{text}"
    })
  }

  html
}
