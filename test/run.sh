#!/bin/sh
# Tests the output and exit codes of the built program, $PROGRAM. It runs in an empty folder.
set -e
set -u

# Runs a command, saves what it prints in the files out and err, and checks its exit code.
expect_exit() {
  expected_code=$1
  shift
  code=0
  "$@" > out 2> err || code=$?
  if [ "$code" != "$expected_code" ]; then
    echo "$*: expected exit code $expected_code, but got $code: $(cat err)"
    exit 1
  fi
}

expect_text() {
  grep -qF -- "$2" "$1" || { echo "expected '$2' in $1, but got: $(cat "$1")"; exit 1; }
}

printf '/// Waits.\nfn wait()\n' > good.api
expect_exit 0 "$PROGRAM" check good.api

printf '/// Stops.\n/// @param now gone\nfn stop()\n' > stale.api
expect_exit 1 "$PROGRAM" check stale.api
expect_text err 'stale.api:2: warning: stop has no parameter named now'

expect_exit 0 "$PROGRAM" build good.api stale.api --out docs
expect_text err 'stop has no parameter named now'
expect_text docs/index.html '<p>Waits.</p>'
expect_exit 3 "$PROGRAM" build good.api --out stale.api

# Standard input is a source like any other, whether it's a pipe or a file that a page would replace.
cat good.api | expect_exit 0 "$PROGRAM" build /dev/stdin --out piped
expect_text piped/index.html '<p>Waits.</p>'
cp good.api piped/index.html
expect_exit 2 "$PROGRAM" build /dev/stdin --out piped < piped/index.html
cmp good.api piped/index.html

# A source in the output folder can't be a link that leads out of it.
mkdir linked
ln -s ../good.api linked/good.api
expect_exit 2 "$PROGRAM" build linked/good.api --out linked
expect_text err 'refdoc: linked/good.api: access is denied'
[ ! -e linked/index.html ]

printf 'type A { fn f(x:Int) }\ntype B : A\n' > types.api
expect_exit 0 "$PROGRAM" members B types.api
expect_text out 'A.f(x: Int)'
[ ! -s err ]
echo 'type C : B, Gone' > more.api
expect_exit 1 "$PROGRAM" members C types.api more.api
expect_text out 'A.f(x: Int)'
expect_text err "more.api:1: warning: the parent Gone isn't a type that's in scope"

# A list that's lost has its own exit code, with or without a missing parent.
if [ -c /dev/full ]; then
  for name in B C; do
    expect_exit 101 sh -c '"$@" > /dev/full' sh "$PROGRAM" members "$name" types.api more.api
    expect_text err "couldn't write its standard output"
  done
fi

expect_exit 2 "$PROGRAM" members /C types.api
expect_text err "refdoc: /C isn't a type"

expect_exit 2 "$PROGRAM" check missing.api
expect_text err 'no such file or folder'

expect_exit 0 "$PROGRAM" --help
expect_text out usage
