#!/bin/sh
# Tests the pipes and exit codes of the built program, $PROGRAM. It runs in an empty folder.
set -eu

expect_exit() {
  expected=$1
  shift
  code=0
  "$PROGRAM" "$@" || code=$?
  test "$code" = "$expected" || { echo "$*: exited with $code, and not $expected"; exit 1; }
}

printf '[en]\nending s\n' > rules
test "$("$PROGRAM" terms rules en Forms)" = "Forms: form"

"$PROGRAM" init office/store rules
echo '{"id":"a","language":"en","text":"Old forms"}' | "$PROGRAM" add office/store -

# The writer at the end of this pipe mustn't keep out the reader that feeds it.
"$PROGRAM" show office/store a | sed s/Old/New/ | "$PROGRAM" add office/store -
"$PROGRAM" search --limit 5 office/store new form | grep -x '1 result'

expect_exit 1 show office/store b
expect_exit 2 search office/store
expect_exit 3 add office/store missing
echo junk >> office/store/segments/2
expect_exit 4 search office/store form
