#!/bin/sh
# Builds the pages of a large library, and of sources that are extreme in one direction each.
set -e
set -u

# Builds NAME.api, and checks how many pages and warnings that makes.
expect_build() {
  "$PROGRAM" build "$1.api" --out "$1" 2> warnings
  counts="$(ls "$1" | wc -l | tr -d ' ') $(wc -l < warnings | tr -d ' ')"
  [ "$counts" = "$2 $3" ] || { echo "$1: expected $2 pages and $3 warnings, but got $counts"; exit 1; }
}

# 100,000 functions, of which nine in ten inherit everything.
awk 'BEGIN {
  for (t = 0; t < 2000; t++) {
    print "type T" t (t % 10 ? " : T" (t - 1) : "") " {"
    for (f = 0; f < 50; f++) {
      if (t % 10 == 0) print "/// Like {@link f0}.\n/// @param a" t " first\n/// @returns a {@link T0}"
      print "fn f" f "(a" t ": T1) -> T0"
    }
    print "}"
  }
}' > wide.api
expect_build wide 2001 0
grep -qF 'from <code>a1990</code>' wide/T1999.html

awk 'BEGIN {
  print "type T0 {\n/// From the root, like {@link T0}.\nfn f() }"
  for (t = 1; t < 2000; t++) print "type T" t " : T" (t - 1) " { fn f() }"
}' > ancestors.api
expect_build ancestors 2001 0
grep -qF 'From the root' ancestors/T1999.html

# Each type lists the root first, so the root has to wait for the whole chain.
awk 'BEGIN {
  print "type T0 {\n/// From the root.\nfn f() }\ntype T1 : T0 {\n/// Rewritten.\nfn f() }"
  for (t = 2; t < 2000; t++) print "type T" t " : T0, T" (t - 1) " { fn f() }"
}' > shortcuts.api
expect_build shortcuts 2001 0
grep -qF 'Rewritten' shortcuts/T1999.html

awk 'BEGIN {
  for (m = 0; m < 300; m++) print "/// {@link top}\nmodule m {"
  for (m = 0; m < 300; m++) print "}"
  print "type top"
}' > modules.api
expect_build modules 302 0

awk 'BEGIN {
  for (p = 0; p < 5000; p++) print "/// @param p" p " like {@link p" p "}"
  printf "fn f("
  for (p = 0; p < 5000; p++) printf "p%d, ", p
  printf "deep: "
  for (d = 0; d < 100000; d++) printf "L<"
  printf "T"
  for (d = 0; d < 100000; d++) printf ">"
  print ")"
}' > signature.api
expect_build signature 1 2

awk 'BEGIN {
  for (l = 0; l < 100000; l++) print "/// {@link f} `code` { {@link unclosed"
  print "fn f()"
}' > comment.api
expect_build comment 1 100000

# Checks NAME.api, and counts its warnings.
expect_check() {
  code=0
  "$PROGRAM" check "$1.api" 2> warnings || code=$?
  counts="$code $(wc -l < warnings | tr -d ' ')"
  [ "$counts" = "$2 $3" ] || { echo "$1: expected exit code $2 and $3 warnings, but got $counts"; exit 1; }
}

# 10,000 functions clash in Both. None of the 20,000 types below it should go through them again.
awk 'BEGIN {
  print "type A {"
  for (f = 0; f < 10000; f++) print "/// One.\nfn f" f "()"
  print "}\ntype B {"
  for (f = 0; f < 10000; f++) print "/// Other.\n/// @param x more\nfn f" f "(x)"
  print "}\ntype Both : A, B\ntype Mixin {\n/// Mixed.\nfn f0() }"
  for (t = 0; t < 20000; t++) print "type T" t " : Both, Mixin"
}' > clashes.api
expect_check clashes 1 30000
"$PROGRAM" members T19999 clashes.api > members
[ "$(wc -l < members | tr -d ' ') $(tail -n 1 members)" = "10000 A.f9999()" ]

# Each type lists all the earlier ones, and only the third is where the first two meet.
awk 'BEGIN {
  print "type T0 {\n/// One.\nfn f() }\ntype T1 {\n/// Other.\n/// @param x more\nfn f(x) }"
  for (t = 2; t < 400; t++) {
    printf "type T%d : T0", t
    for (p = 1; p < t; p++) printf ", T%d", p
    print ""
  }
}' > dense.api
expect_check dense 1 1

# Each type adds a function whose text has a link, so the pages list half a million inherited ones.
awk 'BEGIN {
  for (t = 0; t < 1000; t++) print "type T" t (t ? " : T" (t - 1) : "") " {\n/// Like {@link f0}.\nfn f" t "() }"
}' > growing.api
expect_build growing 1001 0
[ "$(grep -c '^<h2>Inherited from' growing/T999.html)" = 999 ]

# A later comment marks a module with 100,000 undocumented functions, and each of its types has a
# public subtype.
awk 'BEGIN {
  print "/// Helpers.\nmodule pool {"
  for (t = 0; t < 2000; t++) {
    print "type T" t " {"
    for (f = 0; f < 50; f++) print (f % 2 ? "/// @internal\n" : "") "fn f" f "(a: T0)"
    print "}"
  }
  print "}\n/// @internal\nmodule pool"
  for (t = 0; t < 2000; t++) print "type U" t " : pool.T" t
}' > marked.api
expect_build marked 2001 1
[ "$(grep -c '^<dt>' marked/U1999.html)" = 25 ]
[ "$("$PROGRAM" members U1999 marked.api | wc -l | tr -d ' ')" = 25 ]

# One paragraph has a misplaced mark on each of its lines, and 50,000 more have an example each.
awk 'BEGIN {
  print "type A {"
  for (l = 0; l < 100000; l++) print "/// Not `@internal`, but @internal and @internal."
  for (p = 0; p < 50000; p++) print "///\n/// Try:\n/// ```\n/// f()\n/// ```"
  print "fn f() }\ntype B : A { fn f() }\ntype C : B"
}' > examples.api
expect_build examples 4 100000
[ "$(grep -c '^<figure>' examples/B.html) $(grep -c '<figure>' examples/C.html)" = "50000 0" ]

# One heir renames all 5,000 parameters, and another moves them all.
awk 'BEGIN {
  print "type A {\n/// Does it."
  for (p = 0; p < 5000; p++) print "/// @param p" p " like {@link p" p "}"
  printf "fn f("
  for (p = 0; p < 5000; p++) printf "p%d, ", p
  printf ") }\ntype Renamed : A { fn f("
  for (p = 0; p < 5000; p++) printf "q%d, ", p
  printf ") }\ntype Moved : A { fn f("
  for (p = 0; p < 5000; p++) printf "p%d, ", 4999 - p
  print ") }"
}' > renamed.api
expect_build renamed 4 5000
[ "$(grep -c 'like <a href="./Renamed.html#f.q' renamed/Renamed.html)" = 5000 ]
[ "$(grep -c 'like <a href="./A.html#f.p' renamed/Moved.html)" = 5000 ]

# Each type in a chain has a missing parent.
awk 'BEGIN {
  for (t = 0; t < 2000; t++) print "type T" t " : Gone" (t ? ", T" (t - 1) : "") " { fn f" t "() }"
}' > missing.api
code=0
"$PROGRAM" members T1999 missing.api > members 2> warnings || code=$?
[ "$code $(wc -l < members | tr -d ' ') $(wc -l < warnings | tr -d ' ')" = "1 2000 2000" ]
