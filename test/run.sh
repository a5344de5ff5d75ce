#!/bin/sh
# Tests the pipes and exit codes of the built program, $PROGRAM. It runs in an empty folder.
set -eu

expect_exit() {
  expected=$1
  shift
  code=0
  "$PROGRAM" "$@" || code=$?
  test "$code" = "$expected" || { echo "$*: exited with $code, and not $expected"; exit 1; }
}

printf '[en]\nending s\n' > rules
test "$("$PROGRAM" terms rules en Forms)" = "Forms: form"

"$PROGRAM" init office/store rules
echo '{"id":"a","language":"en","text":"Old forms"}' | "$PROGRAM" add office/store -

# The writer at the end of this pipe mustn't keep out the reader that feeds it.
"$PROGRAM" show office/store a | sed s/Old/New/ | "$PROGRAM" add office/store -
"$PROGRAM" search --limit 5 office/store new form | grep -x '1 result'

expect_exit 1 show office/store b
expect_exit 2 search office/store
expect_exit 3 add office/store missing
echo junk >> office/store/segments/2
expect_exit 4 search office/store form

# A backup takes the store's place, in each usual way, while an add is reading its input. The blank
# lines are more than a pipe holds, so the add has begun by the time that they've been written.
document() { echo "{\"id\":\"$1\",\"language\":\"en\",\"text\":\"rent\"}"; }
"$PROGRAM" init backup rules
for id in a b c; do document $id | "$PROGRAM" add backup -; done
for restore in 'mv data old; mv copy data' 'rm -r data; cp -r copy data' 'ln -sfn copy live' \
    'cp -r copy/. data' 'rm -r data/*; cp -r copy/. data'; do
  rm -rf data copy old live
  cp -r backup data
  cp -r backup copy
  ln -s data live
  "$PROGRAM" remove live b c
  (yes '' | head -n 2000000; eval "$restore"; document z) | expect_exit 3 add live - 2> error
  grep 'the store was replaced' error
  diff -r backup live/
done
