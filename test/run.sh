#!/bin/sh
# Tries the built program, $PROGRAM, in an empty folder.
set -eu

printf '[en]\nending s\n' > rules
test "$("$PROGRAM" terms rules en Forms)" = "Forms: form"
