# Notes

## Open questions
None.

## Rules that must always hold
1. A page lists a function's parameters in the order they're declared, each exactly once, whatever
   the comment says.
2. Inheritance only fills gaps, so what I wrote about a function is never replaced by a parent's
   words. Without a cycle, a type's words never beat those of its own descendant.
3. An inherited parameter gets the text of the parent's parameter in the same position, whatever
   either is called.
4. An at sign inside an example never starts a tag. An example is shown as I wrote it, and stays below
   the paragraph that introduces it wherever that description is shown in full.
5. A link leads to the innermost declaration of that name, seen from where the link was written, even
   when the text is inherited. An inherited link to a parameter shows another name only if that
   parameter was renamed, as README.md defines it. No link on a page is dead.
6. I'm told the file and the line if a comment no longer matches its function, or if a parameter
   inherits another's text and wasn't just renamed.
7. Nothing in a comment can become markup or a script on a page.
8. A comment never describes a function below the one that I commented out. The one exception is a
   comment with an unclosed example, as README.md says.
9. A type's page and `members` list the same functions: each one that the type has, own or inherited,
   exactly once, unless it's marked `@internal`. The function under a name is the one that a link to
   that member leads to.
10. Nothing that I mark `@internal` gets a page or an entry.

## Other rules
Declarations:
- Names are ASCII letters, digits and underscores. No word is reserved, so `type` can be a parameter.
- A line ends with LF, CR LF or a CR alone. Several CRs before an LF end just one line.
- There are no overloads. A name that's declared twice in a scope or a parameter list is an error, and
  a function overrides its ancestors' functions of the same name, whatever their parameters are.
- The first error ends the run, and no warnings are printed with it.
- A type in a signature needn't be declared. It's a link if the innermost name in the modules around
  it is a type, so a module's `fn Point` hides an outer `type Point`. The same goes for a parent.

Comments:
- Four slashes are a plain comment, except inside an example, where `///// a` shows as `// a`.
- One no-break space directly after the three slashes counts as a space. Anywhere else, it's text.
- An unclosed example stops at its comment's last line, so a plain comment below that is outside it.
- Any tag parts an example from the paragraph above, even one that's left off the page.
- Code in a sentence ends at the next run of just as many backticks. If its paragraph has none, the
  opening ones are shown as they are, and so are any backticks in a label.
- `@return` means `@returns`. Of repeated tags, or of several comments on a module, the first is used.
- A tag is neither shown nor inherited if it has no text, doesn't match its function, or is unknown,
  such as `@deprecated`. One with no text leaves a gap.
- A parameter has no members, so it doesn't hide the first part of a dotted link.

Warnings:
- A function with no documentation at all gets one warning. A module or a type needs no comment.
- Gaps are reported only where a function is declared. So one that a public type inherits from an
  internal type gets no warning if it's undocumented.
- A `@param` is out of order if its parameter is declared before that of the valid one just above it.
- A module's later comment gets a warning that it isn't used, even if it marks the module. It's
  checked only for a misplaced `@internal`.
- A misplaced `@internal` is reported in a repeated tag too, and in a label. Backticks excuse it in
  the label of a `@see`, as they do a link there, but not in that of a `{@link}`.
- A type's clashes are reported in its page's order, after any warnings about its parents. A marked
  function can clash like any other.
- A cycle may silence a clash or an "Overrides", since it has its own warning. But a type that lists
  itself as a parent excuses no clash by that.

Pages:
- Members are listed in the order they were declared.
- If an inherited description ends with an example, its source is named after that example. The
  example keeps its author's names, even for a parameter that was renamed.
- A link to something internal gets no warning, and never goes on to an outer or overridden
  declaration of that name.
- A page's file is its full name, cut to 200 bytes, with `-2`, `-3` and so on if an earlier page has
  that name in any case. Something internal has no page, so it takes no name.
- `build` replaces each page whole. If a page's file is one of the sources, under any name or link,
  it writes nothing and exits with 2.
