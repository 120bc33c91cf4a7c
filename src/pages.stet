// Lays out the page of the top level, a module or a type.
import markup
import ./entries { Passage }
import ./library { Declaration, Id }
import ./offers
import ./prose { Example }
import ./site { Site, parameter_anchor }
import ./signatures { Signature }

const style: Html = embed "style.html"
const top_title = "Reference"

fn separated(items: [Html], separator: Str) -> Html {
  var html: Html = ""
  for at, item in items {
    html.add(if at == 0 { item } else { "{separator}{item}" })
  }

  html
}

fn full_link(site: Site, id: Id) -> Html { site.link_to(id, "{site.library.full_name(id)}") }

// Says where inherited text is from. For a parameter, `position` gives the name that it had there.
fn origin(site: Site, author: Id, subject: Id, position: Int? = none) -> Html {
  if author == subject { return "" }
  source = full_link(site, author)
  if position is some(at)
      and site.parameter_name(author, at) is some(name)
      and site.parameter_name(subject, at) != name {
    return " <small>(from <code>{name}</code> in {source})</small>"
  }

  " <small>(from {source})</small>"
}

fn passage(site: Site, text: Passage?, subject: Id, position: Int? = none) -> Html {
  found = text else return "<p><small>Not documented.</small></p>"
  var html: Html = ""
  for at, paragraph in found.paragraphs {
    is_last = at == found.paragraphs.size - 1
    note: Html = if is_last { origin(site, found.author, subject, position) } else { "" }
    words = site.paragraph(paragraph, found.author, subject)
    if paragraph.examples.is_empty() {
      html.add("<p>{words}{note}</p>")
    } else {
      // The note is about the examples too, so it comes after them.
      html.add("<p>{words}</p>\n{paragraph.examples.map(example)}")
      if not note.text().is_empty() { html.add("<p>{note}</p>") }
    }
  }

  html
}

fn example(shown: Example) -> Html {
  caption: Html = if shown.caption.is_empty() {
    ""
  } else {
    "<figcaption>{shown.caption}</figcaption>"
  }

  "<figure>{caption}<pre><code>{shown.lines.join("\n")}</code></pre></figure>\n"
}

// These are never inherited, since they're written for one declaration and its names.
fn examples_and_see_also(site: Site, id: Id) -> Html {
  comment = site.library.declarations[id].comment else return ""
  var html: Html = ""
  if not comment.examples.is_empty() {
    html.add("<h4>Examples</h4>\n{comment.examples.map(example)}")
  }

  if not comment.see_also.is_empty() {
    links = comment.see_also.map(link => site.link(link, id, id))
    html.add("<h4>See also</h4>\n<p>{separated(links, ", ")}</p>\n")
  }

  html
}

fn function_signature(site: Site, id: Id, name: Html) -> Html {
  "<code>fn {name}{site.signature(id)}</code>"
}

fn overrides(site: Site, overridden: [Id]) -> Html {
  links = site.library.current(overridden).map(id => full_link(site, id))
  if links.is_empty() {
    ""
  } else {
    "<p class=\"overrides\">Overrides {separated(links, ", ")}</p>\n"
  }
}

// The full entry for the first of `namesakes`.
fn function_section(site: Site, namesakes: [Id], signature: Signature) -> Html {
  id = namesakes[0]
  name = site.library.declarations[id].name
  entry = entries.merged(site.library, namesakes)
  var html: Html = "<h3>{function_signature(site, id, "<b>{name}</b>")}</h3>\n"
  html.add("{overrides(site, namesakes[1..])}{passage(site, entry.description, id)}\n")
  var rows = List<Html>()
  for position, row in entry.parameters {
    term: Html = "<dt id=\"{parameter_anchor(name, row.name)}\"><code>{row.name}</code></dt>"
    rows.push("{term}<dd>{passage(site, row.passage, id, position)}</dd>\n")
  }

  if not rows.is_empty() { html.add("<h4>Parameters</h4>\n<dl>\n{rows}</dl>\n") }
  if signature.result_type is not none {
    html.add("<h4>Returns</h4>\n{passage(site, entry.returns, id)}\n")
  }

  "<section id=\"{name}\">\n{html}{examples_and_see_also(site, id)}</section>\n"
}

// A module or a type in a list, with the first paragraph of its description.
fn summary(site: Site, id: Id, member: Declaration) -> Html {
  var text: Html = ""
  if member.comment is some(comment) and comment.description.first() is some(first) {
    text = site.paragraph(first, id, id)
  }

  "<dt>{site.link_to(id, "<code>{member.name}</code>")}</dt><dd>{text}</dd>\n"
}

// The first of `namesakes`, as it's listed by a type that inherits it.
fn inherited_item(site: Site, namesakes: [Id]) -> Html {
  listed = namesakes[0]
  name = site.link_to(listed, "{site.library.declarations[listed].name}")
  opening = entries.opening(site.library, namesakes)
  "<dt>{function_signature(site, listed, name)}</dt><dd>{passage(site, opening, listed)}</dd>\n"
}

fn members(site: Site, scope: Id) -> Html {
  var modules = List<Html>(), types = List<Html>(), functions = List<Html>()
  var inherited = Map<Id, List<Html>>()
  for _, namesakes in offers.listed(site.library, scope) {
    id = namesakes[0]
    owner = site.library.owner(id)
    if owner != scope {
      inherited.get_or_insert(owner, []).push(inherited_item(site, namesakes))
      continue
    }

    member = site.library.declarations[id]
    match member.kind {
      :module => modules.push(summary(site, id, member))
      :type(_) => types.push(summary(site, id, member))
      :function(signature) => functions.push(function_section(site, namesakes, signature))
    }
  }

  var html: Html = ""
  if not modules.is_empty() { html.add("<h2>Modules</h2>\n<dl>\n{modules}</dl>\n") }
  if not types.is_empty() { html.add("<h2>Types</h2>\n<dl>\n{types}</dl>\n") }
  if not functions.is_empty() { html.add("<h2>Functions</h2>\n{functions}") }
  for owner, items in inherited {
    html.add("<h2>Inherited from {full_link(site, owner)}</h2>\n<dl>\n{items}</dl>\n")
  }

  html
}

fn subtypes(site: Site, id: Id) -> Html {
  children = site.subtypes.get(id) else return ""
  "<h2>Subtypes</h2>\n<p>{separated(children.map(child => full_link(site, child)), ", ")}</p>\n"
}

fn breadcrumbs(site: Site, id: Id) -> Html {
  links = site.library.outward(id)[1..].reversed().map(scope => {
    name = if scope == site.library.top() {
      top_title
    } else {
      site.library.declarations[scope].name[..]
    }

    site.link_to(scope, "{name}")
  })

  "<nav>{separated(links, " / ")}</nav>\n"
}

fn introduction(site: Site, id: Id) -> Html {
  if id == site.library.top() { return "<h1>{top_title}</h1>\n" }
  declaration = site.library.declarations[id]
  var html = breadcrumbs(site, id)
  html.add("<h1><span class=\"kind\">{declaration.kind.noun()}</span> {declaration.name}</h1>\n")
  if declaration.kind is :type(parent_names) and not parent_names.is_empty() {
    parents = parent_names.map(name => site.type_name(name, id))
    html.add("<p>Inherits from <code>{separated(parents, ", ")}</code></p>\n")
  }

  if declaration.comment is some(comment) {
    for paragraph in comment.description {
      html.add("<p>{site.paragraph(paragraph, id, id)}</p>\n{paragraph.examples.map(example)}")
    }
  }

  "{html}{examples_and_see_also(site, id)}"
}

pub fn page(site: Site, id: Id) -> Html {
  title: Text = if id == site.library.top() { top_title } else { site.library.full_name(id) }
  """
    <!doctype html>
    <html>
    <head>
    <meta charset="utf-8">
    <meta name="viewport" content="width=device-width, initial-scale=1">
    <title>{title}</title>
    {style}</head>
    <body>
    {introduction(site, id)}{members(site, id)}{subtypes(site, id)}</body>
    </html>

    """
}
