# Reviews

## 2027-01-07, at f6f9166

One bug found.

### Bug: inherited text names the wrong parameter, with no warning

```
type Disk {
  /// Overwrites {@link to} with {@link from}.
  /// @param from the file to read
  /// @param to the file that is lost
  fn copy(from, to)
}
type Cloud : Disk {
  /// @param to the file that is lost
  /// @param from the file to read
  fn copy(to, from)
}
```

**What it did.** `check` prints nothing and exits with 0. Cloud's page says "Overwrites `from` with
`to`. (from Disk.copy)", the opposite of what Disk.copy says, and of the parameter texts just below.

An added parameter does the same. Give `List.add(item)` the description `Adds {@link item} to the
list.`, and let `Deque.add(index, item)` override it with just a `@param` for each. Deque's page says
"Adds `index` to the list.", and so does the page of a subtype that inherits `Deque.add`.

**The right answer.** Either the sentence keeps its meaning, or there's a warning at the overriding
function. README.md says that inherited links keep their meaning, and lets one follow a parameter's
new name, but nothing was renamed here. Matching by position is in the spec, yet the owner has called
it a fault when that puts the wrong words on a page in silence (9d6713b, and rule 9 of NOTES.md).
Rule 9 speaks only of a parameter's own text. Giving each parameter a `@param`, which is how one ends
that warning, leaves this sentence wrong and `check` content.

### For the owner to decide

Each of these was seen. README.md or NOTES.md allows it, or nearly does, but it could hurt a user.

1. **A note's second paragraph can be published.** A tag ends at a blank line. So if `Base.grow` has
   `/// @internal Goes in 3.0.`, `///` and `/// Unsafe until we fix the overflow.`, the last line is
   its description. A public `File.grow` that overrides it shows that line, with no warning.
2. **A marked function can take a public one off a page.** With `File : Pooled, Reader`, where
   `Pooled.close()` is marked and the unrelated `Reader.close()` isn't, File lists no `close` at all.
   There's no warning, since they have the same number of parameters.
3. **`@internal` after a sentence marks nothing.** With `/// Grows it. @internal` above `fn grow()`,
   the function is published, tag and all, and `check` passes. A tag has to begin a line.
4. **An internal type's functions show on a public subtype's page.** With `File : pool.Base` and `pool`
   marked, the page has "Inherited from pool.Base" and `wipe`, "Not documented.", and `check` passes.
   These are the two open questions in NOTES.md.
5. **The exception to rule 8 is wider than README.md says.** It needs no second comment. With the lines
   `/// Deletes everything.`, an opening fence, `// fn wipe()`, `////////` and `fn save()`, the page
   says that `save` deletes everything. The only warning is for the unclosed example.
6. **A linked source is refused if it's in the output folder.** `build d/l.api --out d`, where `l.api`
   links to a file outside `d`, exits with 2, and tells the user to edit package.stet. Nothing is lost.

### What else was tried, and held

- The 23 given cases, and 2,000 random families of types without cycles, against a separate model
  written from README.md: pages, marks, `members`, inherited descriptions, "Overrides", subtypes,
  clashes and dead links.
- Text that resembles a mark or a tag, control characters in examples, no-break spaces, and page names
  that are too long or differ only in case.
- Sources through pipes and links, with odd names, and named twice. A link or a pipe in a page's place,
  a file as the output folder, and a full disk for `members`.
- Size: 20,000 sources, a 300 MB source, 300,000 functions, 50,000 types, 500 parents, a cycle of 2,000
  types and an example of 500,000 lines each took under 4 seconds. The slowest was 5,000 types with
  three random parents each and 418,000 warnings: 11 seconds to check, and 16 to build.

The pages were read as HTML, and not seen in a browser.

## 2027-01-07, at 5163d39

A second look at the same code, where the review above didn't go. No new bug found. The one above is
still open.

### For the owner to decide

Each of these was seen, and gets no warning. The rules allow it, but it could hurt a user.

1. **An example is parted from the sentence that introduces it.** Write `Never do this:`, an example
   with `remove(root)`, `Do this instead:` and an example with `remove(tmp)`. The page has the two
   sentences together, and both examples further down, so the first code after "Do this instead:" is
   `remove(root)`. An override shows both sentences and no example. A caption stays with its example,
   but neither README.md nor NOTES.md says that examples are moved.
2. **Heeding a warning can leave a parameter with another's text.** Below `Disk.copy(from, to)`,
   `Cloud.copy(to, log)` gets a warning for `to` alone. Give `to` its own `@param`, and `check` passes,
   while `log` is described as "the file that is overwritten (from `to` in Disk.copy)". That counts as
   a rename, though `to` is still there. It's just the rule that 9d6713b asked for.
3. **Text that only mentions `@internal` can take something out of the reference.** If a module's
   comment wraps as `/// Anything that is tagged` and `/// @internal is left out.`, the module and all
   that's in it get no page. A function vanishes likewise if `@internal` begins a line in code that's
   only indented, or is between `~~~` lines. It also does inside a real example, between two indented
   lines of three backticks, as in a quoted string: a fence closes an example however far it's indented.
4. **A parameter's second paragraph displaces the inherited description.** `A.rm` says "Deletes the
   file for good." An override has only `/// @param force skip checks.`, `///` and `/// Defaults to
   false.` Its whole description is then "Defaults to false." Javadoc's `{@inheritDoc}` also displaces
   it, and is shown as it's written.
5. **An unusual space hides a mark.** With an ideographic space (U+3000) between `///` and `@internal`,
   or a space and then a no-break one, the function is published, and the tag is in its description.
6. **`members` gives a short list if a source is forgotten.** With `File : Reader`, and Reader's file
   left off the command line, it prints only File's own functions and exits with 0. To someone who's
   comparing releases, Reader's functions look removed.

### What else was tried, and held

- 5,000 random families of types, 4,487 of them with a cycle, against a separate model: inherited
  descriptions, parameter texts and results, "Overrides", `members`, and the warnings for gaps, cycles
  and another parameter's text. The model left out clashes.
- 20,000 sources of jumbled tags, fences, links and odd characters, some cut short or with a byte
  changed. None crashed, those that were refused wrote nothing, and no page had unbalanced HTML, a
  repeated anchor or a dead link.
- Rule 15: the 10,000 of those that had no mark gave the same pages, messages and exit codes as the
  program from before `@internal` (05e1c8a), apart from the list of tags.
- Six builds into one folder at once, 40 sent a signal to stop, and one that met a limit on file size.
  Every page was whole, and a full build cleared away the temporary files.
- Each way to spell `--out`, paths with `..`, `/./`, links or bytes that aren't UTF-8, a type named
  `help`, and standard error closed or full.
- Nineteen large shapes, such as 200,000 links in a line, 10,000 parameters, a module opened 100,000
  times, and 5,000 marked functions with 10,000 subtypes. The slowest had 40,000 links into a type
  with 2,000 parents: 5 seconds to check, and 9 to build.

The pages still haven't been seen in a browser, since there was none to use.
