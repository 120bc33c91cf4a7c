# Reviews

## 2027-01-07, at f6f9166

One bug found.

### Bug: inherited text names the wrong parameter, with no warning

```
type Disk {
  /// Overwrites {@link to} with {@link from}.
  /// @param from the file to read
  /// @param to the file that is lost
  fn copy(from, to)
}
type Cloud : Disk {
  /// @param to the file that is lost
  /// @param from the file to read
  fn copy(to, from)
}
```

**What it did.** `check` prints nothing and exits with 0. Cloud's page says "Overwrites `from` with
`to`. (from Disk.copy)", the opposite of what Disk.copy says, and of the parameter texts just below.

An added parameter does the same. Give `List.add(item)` the description `Adds {@link item} to the
list.`, and let `Deque.add(index, item)` override it with just a `@param` for each. Deque's page says
"Adds `index` to the list.", and so does the page of a subtype that inherits `Deque.add`.

**The right answer.** Either the sentence keeps its meaning, or there's a warning at the overriding
function. README.md says that inherited links keep their meaning, and lets one follow a parameter's
new name, but nothing was renamed here. Matching by position is in the spec, yet the owner has called
it a fault when that puts the wrong words on a page in silence (9d6713b, and rule 9 of NOTES.md).
Rule 9 speaks only of a parameter's own text. Giving each parameter a `@param`, which is how one ends
that warning, leaves this sentence wrong and `check` content.

### For the owner to decide

Each of these was seen. README.md or NOTES.md allows it, or nearly does, but it could hurt a user.

1. **A note's second paragraph can be published.** A tag ends at a blank line. So if `Base.grow` has
   `/// @internal Goes in 3.0.`, `///` and `/// Unsafe until we fix the overflow.`, the last line is
   its description. A public `File.grow` that overrides it shows that line, with no warning.
2. **A marked function can take a public one off a page.** With `File : Pooled, Reader`, where
   `Pooled.close()` is marked and the unrelated `Reader.close()` isn't, File lists no `close` at all.
   There's no warning, since they have the same number of parameters.
3. **`@internal` after a sentence marks nothing.** With `/// Grows it. @internal` above `fn grow()`,
   the function is published, tag and all, and `check` passes. A tag has to begin a line.
4. **An internal type's functions show on a public subtype's page.** With `File : pool.Base` and `pool`
   marked, the page has "Inherited from pool.Base" and `wipe`, "Not documented.", and `check` passes.
   These are the two open questions in NOTES.md.
5. **The exception to rule 8 is wider than README.md says.** It needs no second comment. With the lines
   `/// Deletes everything.`, an opening fence, `// fn wipe()`, `////////` and `fn save()`, the page
   says that `save` deletes everything. The only warning is for the unclosed example.
6. **A linked source is refused if it's in the output folder.** `build d/l.api --out d`, where `l.api`
   links to a file outside `d`, exits with 2, and tells the user to edit package.stet. Nothing is lost.

### What else was tried, and held

- The 23 given cases, and 2,000 random families of types without cycles, against a separate model
  written from README.md: pages, marks, `members`, inherited descriptions, "Overrides", subtypes,
  clashes and dead links.
- Text that resembles a mark or a tag, control characters in examples, no-break spaces, and page names
  that are too long or differ only in case.
- Sources through pipes and links, with odd names, and named twice. A link or a pipe in a page's place,
  a file as the output folder, and a full disk for `members`.
- Size: 20,000 sources, a 300 MB source, 300,000 functions, 50,000 types, 500 parents, a cycle of 2,000
  types and an example of 500,000 lines each took under 4 seconds. The slowest was 5,000 types with
  three random parents each and 418,000 warnings: 11 seconds to check, and 16 to build.

The pages were read as HTML, and not seen in a browser.
