# Notes

## Open questions
- **Should a plain comment in the middle of an unclosed example end it?** For now it doesn't, as in
  any example. So if an example is unclosed, its function is commented out, and the next function's
  comment follows with no blank line, the two comments become one. That's the one exception to
  rule 8, and the unclosed example gets a warning, unless a fence in the second comment closes it.

## Rules that must always hold
1. A page lists a function's parameters in the order they're declared, each exactly once, whatever
   the comment says.
2. What I wrote about a function is never replaced by a parent's words. Only gaps are filled.
3. An inherited parameter gets the text of the parent's parameter in the same position, whatever
   either is called.
4. An at sign inside an example never starts a tag. An example is shown as I wrote it.
5. A link leads to the innermost declaration of that name, seen from where the link was written,
   even when the text is inherited. No link on a page is dead.
6. If a comment no longer matches its function, I'm told the file and the line.
7. Nothing in a comment can become markup or a script on a page.
8. A comment never describes a function below the one that I commented out.
9. If a parameter inherits another's text from a list of another length, or one that has its name
   elsewhere, I'm told the file and the line.
10. Without a cycle, a type's words never beat those of its own descendant.

## Other rules
- Names are ASCII letters, digits and underscores. No word is reserved, so `type` can be a parameter.
- A line ends with LF, CR LF or a CR alone. Several CRs before an LF end just one line.
- There are no overloads. A name that's declared twice in a scope or a parameter list is an error.
- A function overrides its ancestors' functions of the same name, whatever their parameters are.
- The first error ends the run, and no warnings are printed with it.
- Four slashes are a plain comment, except inside an example, where `///// a` shows as `// a`.
- One no-break space directly after the three slashes counts as a space. Anywhere else, it's text.
- An unclosed example stops at its comment's last line, so a plain comment below that is outside it.
- Code in a sentence ends at the next run of just as many backticks. If its paragraph has none, the
  opening ones are shown as they are.
- Backticks in a label are shown as they are.
- `@return` means `@returns`. Of repeated tags, or of several comments on a module, the first is used.
- A tag with no text counts as a gap, and a tag that doesn't match its function is neither shown nor
  inherited.
- An unknown tag, such as `@deprecated`, is left off the page along with its text.
- A function with no documentation at all gets one warning. A module or a type needs no comment.
- A parameter has no members, so it doesn't hide the first part of a dotted link.
- A `@param` is out of order if its parameter is declared before that of the valid one just above it.
- A type in a signature needn't be declared. It's a link if the innermost name in the modules around
  it is a type, so a module's `fn Point` hides an outer `type Point`. The same goes for a parent.
- Members are listed in the order they were declared, and a type's page has only the functions that
  it declares itself.
- A page's file is its full name, cut to 200 bytes, with `-2`, `-3` and so on if an earlier page has
  that name in any case.
- `build` replaces each page whole. If a page's file is one of the sources, under any name or link,
  it writes nothing and exits with 2.
