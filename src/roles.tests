import ./problems { Place }

fn roles_of(text: Str) -> List<Role> {
  of(text.lines().map(line => CommentLine { text: line, place: Place { file: 0, line: 1 } }))
}

test "a tag is an at sign and a letter at the start of a line" {
  expect roles_of("@param a\n  @see b\nme@example.org\n@ noon\n@1\n \n@")
    == [:tag, :tag, :text, :text, :text, :blank, :text]
}

test "an at sign inside an example never starts a tag" {
  expect roles_of("``` A caption\n@param a\n\n@end\n```\n@param b")
    == [:opens_example, :in_example, :in_example, :in_example, :closes_example, :tag]
}

test "only a bare fence that's long enough closes an example" {
  expect roles_of("````\n```\n@see a\n```` more\n@see b\n  `````  \n@see c")
    == [:opens_example, :in_example, :in_example, :in_example, :in_example, :closes_example, :tag]
}

test "code in a sentence isn't a fence" {
  expect roles_of("```a``` is code\n``\n@see a") == [:text, :text, :tag]
}
