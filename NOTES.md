# Notes

## Open questions
None.

## Rules that must always hold
1. A page lists a function's parameters in the order they're declared, each exactly once, whatever
   the comment says.
2. What I wrote about a function is never replaced by a parent's words. Only gaps are filled.
3. An inherited parameter gets the text of the parent's parameter in the same position, whatever
   either is called.
4. An at sign inside an example never starts a tag. An example is shown as I wrote it.
5. A link leads to the innermost declaration of that name, seen from where the link was written,
   even when the text is inherited. No link on a page is dead.
6. If a comment no longer matches its function, I'm told the file and the line.
7. Nothing in a comment can become markup or a script on a page.
8. A comment never describes a function below the one that I commented out. The one exception is a
   comment with an unclosed example, as README.md says.
9. If a parameter inherits another's text, and wasn't just renamed, I'm told the file and the line.
10. Without a cycle, a type's words never beat those of its own descendant.
11. A type's page lists every function that it has, own or inherited, exactly once, unless that
    function is marked `@internal`.
12. The function that it lists under a name is the one that a link to that member leads to.
13. `members` and the page always agree.
14. Nothing that I mark `@internal` gets a page or an entry.
15. The tag changes no page and no warning of a library that doesn't use it, apart from the warning
    for a misplaced `@internal`. The warning for an unknown tag only names it among the others.
16. An inherited link to a parameter shows another name only if that parameter was renamed, as
    README.md defines it.
17. An example stays below the paragraph that introduces it, wherever that description is shown in
    full.

## Other rules
- Names are ASCII letters, digits and underscores. No word is reserved, so `type` can be a parameter.
- A line ends with LF, CR LF or a CR alone. Several CRs before an LF end just one line.
- There are no overloads. A name that's declared twice in a scope or a parameter list is an error.
- A function overrides its ancestors' functions of the same name, whatever their parameters are.
- The first error ends the run, and no warnings are printed with it.
- Four slashes are a plain comment, except inside an example, where `///// a` shows as `// a`.
- One no-break space directly after the three slashes counts as a space. Anywhere else, it's text.
- An unclosed example stops at its comment's last line, so a plain comment below that is outside it.
- Any tag parts an example from the paragraph above, even one that's left off the page.
- If an inherited description ends with an example, its source is named after that example. The
  example keeps its author's names, even for a parameter that was renamed.
- Code in a sentence ends at the next run of just as many backticks. If its paragraph has none, the
  opening ones are shown as they are.
- Backticks in a label are shown as they are.
- `@return` means `@returns`. Of repeated tags, or of several comments on a module, the first is used.
- `@internal` in a module's later comment still marks it, by rule 14. That comment gets its usual
  warning, and any for a misplaced `@internal`. Nothing else in it is used or checked.
- A misplaced `@internal` is reported in a repeated tag too, and in a label. Backticks excuse it in
  the label of a `@see`, as they do a link there, but not in that of a `{@link}`.
- A marked function still overrides, hides and clashes. A type that has it lists no other function
  under its name, by rule 12.
- A function that a public type inherits from an internal one has no full entry to link to, and gets
  no warning if it's undocumented.
- A page names something internal as plain text wherever it would have linked to it, with no warning.
- A link to something internal never goes on to an outer or overridden declaration of that name.
- A tag with no text counts as a gap, and a tag that doesn't match its function is neither shown nor
  inherited.
- An unknown tag, such as `@deprecated`, is left off the page along with its text.
- A function with no documentation at all gets one warning. A module or a type needs no comment.
- A parameter has no members, so it doesn't hide the first part of a dotted link.
- A `@param` is out of order if its parameter is declared before that of the valid one just above it.
- A type in a signature needn't be declared. It's a link if the innermost name in the modules around
  it is a type, so a module's `fn Point` hides an outer `type Point`. The same goes for a parent.
- Members are listed in the order they were declared. A type's page has its own functions, then those
  that it inherits, and then its subtypes.
- An inherited function gets no second warning about its gaps.
- A type that lists itself as a parent isn't its own subtype, and that parent excuses no clash.
- A cycle may silence a clash or an "Overrides", since it has its own warning.
- A type's clashes are reported in its page's order, after any warnings about its parents.
- A page's file is its full name, cut to 200 bytes, with `-2`, `-3` and so on if an earlier page has
  that name in any case. Something internal has no page, so it takes no name.
- `build` replaces each page whole. If a page's file is one of the sources, under any name or link,
  it writes nothing and exits with 2.
