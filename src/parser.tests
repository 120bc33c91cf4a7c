import ./helpers { messages_of }
import ./signatures { text_of }

fn read(sources: [Str]) -> (Library, List<Text>) {
  var library = Library(), warnings = List<Warning>()
  for file, source in sources { add_source(edit library, source, file, edit warnings) }
  (library, messages_of(warnings))
}

// Returns a line for each declaration.
fn declarations_in(sources: [Str]) -> List<Text> {
  (library, _) = read(sources)
  var lines = List<Text>()
  for id: Id, declaration in library.declarations {
    detail: Text = match declaration.kind {
      :module => ""
      :type(parents) => " : {parents.join(" ")}"
      :function(signature) => {
        parameters = signature.parameters.map(each => "{each.name}={text_of(each.written_type)}")
        "({parameters.join(" ")}) {text_of(signature.result_type else [])}"
      }
    }

    if id != library.top() { lines.push("{library.full_name(id)}{detail}".trim()) }
  }

  lines
}

fn error_in(source: Str) -> Text {
  _ = read([source]) catch e { return "{e.place.line}: {e.message}" }
  "none"
}

test "modules hold types, and both hold functions" {
  source = `
    fn top()
    module a {
      module b { type Plain }
      type T : b.Plain, .U {
        fn f(
          type,
          x: Map<Text?,List<b.Plain>?>,
        ) -> T?
      }
    }
    `
  expect declarations_in([source]) == [
    "top()",
    "a",
    "a.b",
    "a.b.Plain :",
    "a.T : b.Plain .U",
    "a.T.f(type= x=Map<Text?, List<b.Plain>?>) T?",
  ]
}

test "a module can be opened again, and keeps its first comment" {
  sources = ["module m \{ fn a() }", "/// One.\nmodule m \{ fn b() }", "\n/// Two.\nmodule m"]
  expect declarations_in(sources) == ["m", "m.a()", "m.b()"]
  (library, warnings) = read(sources)
  kept = library.declarations[1].comment else panic("the module has no comment")
  expect kept.description[0].spans == [:words("One.")]
  expect warnings == ["2: module m already has a comment, and that one is used"]
}

test "a comment above something other than a declaration is reported" {
  (_, warnings) = read(["type T \{\n/// F.\nfn f(\n/// X.\ntype)\n/// Gone.\n}"])
  expect warnings.sorted() == [
    "4: this comment isn't directly above a declaration",
    "6: this comment isn't directly above a declaration",
  ]
}

test "an error says what was expected, and where" {
  expect error_in("\nclass A") == "2: expected 'module', 'type' or 'fn', but found 'class'"
  expect error_in("}") == "1: expected 'module', 'type' or 'fn', but found '}'"
  expect error_in("type A \{ type B }") == "1: expected 'fn' or '}', but found 'type'"
  expect error_in("module m \{\ntype A \{")
    == "2: expected '}' to close m.A, but found the end of the file"
  expect error_in("fn f") == "1: expected '(', but found the end of the file"
  expect error_in("fn f(a b)") == "1: expected ',' or ')', but found 'b'"
  expect error_in("fn f(a: List<A)") == "1: expected ',' or '>', but found ')'"
  expect error_in("fn f() -> a.") == "1: expected a name, but found the end of the file"
}

test "a name can't be declared twice" {
  expect error_in("fn f(a,\n b, a)") == "2: two parameters are named a"
  expect error_in("fn f()\n{each("fn f(a)", "type f", "module f")}")
    == "2: f is already declared in this scope"
}
