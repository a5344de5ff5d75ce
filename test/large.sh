#!/bin/sh
# Takes a store of several full segments through a rule change, with the built program. The reindex
# is killed and restarted, while others search and add. Set DOCUMENTS to try another size.
set -eu
count=${DOCUMENTS:-20000}

# Every document has "guidance" and 150 other words, and every third one has "families".
awk -v count="$count" 'BEGIN {
  srand(1)
  split("en es de vi", languages, " ")
  for (n = 0; n < count; n++) {
    text = n % 3 == 0 ? "families" : "people"
    for (w = 0; w < 150; w++) text = text " " (w % 4 ? "word" : "Từ") int(exp(rand() * 10))
    printf "{\"id\":\"d%d\",\"language\":\"%s\",\"title\":\"Guidance\",\"text\":\"%s\"}\n",
      n, languages[n % 4 + 1], text
  }
}' > documents
echo '{"id":"d1","language":"es","title":"Guidance","text":"families, again"}' > revised
printf '[en es de vi]\nending s\n' > v1
printf '[en es de vi]\nending s\nending ies = y\n' > v2

grep -E ' word1 word200[ "]' documents | cut -d '"' -f 4 | sort > having_phrase
test -s having_phrase

ids_with_phrase() {
  "$PROGRAM" search store '"word1 word200"' --limit "$count" | awk '/rules/ { print $2 }' | sort
}

expect_each_once() {
  "$PROGRAM" search store guidance --limit 0 | tr -d , | grep -qx "0 of $count results"
  test "$(ids_with_phrase)" = "$(cat having_phrase)"
}

"$PROGRAM" init store v1
"$PROGRAM" add store documents
"$PROGRAM" publish store v2 | tr -d , | grep " $(((count + 2) / 3)) documents to reindex"

"$PROGRAM" reindex store --batch 100 > /dev/null &
reindexer=$!
for _ in 1 2 3 4 5; do expect_each_once; done
kill -9 "$reindexer" 2> /dev/null || true  # It may have finished.
wait "$reindexer" || true

"$PROGRAM" reindex store --batch 500 > progress &
reindexer=$!
"$PROGRAM" add store revised
for _ in $(seq 30); do expect_each_once; done
wait "$reindexer"
grep 'nothing left to do' progress
"$PROGRAM" verify store

# Publishing to the empty store gives the fresh one the same version number.
"$PROGRAM" init fresh v1
"$PROGRAM" publish fresh v2
cat documents revised | "$PROGRAM" add fresh -

expect_same_as_fresh() {
  for query in family 'word7 từ20' 'word900 word15000 --any' '"family từ1" --passages'; do
    "$PROGRAM" search store $query --limit 1000 > found
    "$PROGRAM" search fresh $query --limit 1000 > expected
    cmp found expected
    grep -q 'rules v2' found
  done
}

expect_same_as_fresh
"$PROGRAM" compact store
expect_same_as_fresh

# One compact clears removed documents from the disk, though that takes a merge for each segment.
# The ids are looked for apart from words such as "word1000".
copies() { cat fresh/segments/* | LC_ALL=C grep -acE "[^r]d(1000|$((count - 1)))[^0-9]" || true; }
"$PROGRAM" remove fresh d1000 "d$((count - 1))"
test "$(copies)" = 2
"$PROGRAM" compact fresh
test "$(copies)" = 0

# Every search reads the rule file, so a long list mustn't be tried against each replace line. That
# would take minutes here, and these commands take well under a second.
awk 'BEGIN {
  print "[en]"
  for (n = 0; n < 200000; n++) printf "ignore w%dq%dq\n", n, n % 30000
  for (n = 0; n < 30000; n++) printf "replace q%dq = z%dz\n", n, n
}' > long
timeout 20 "$PROGRAM" init listed long
echo '{"id":"a","language":"en","text":"rent"}' | timeout 20 "$PROGRAM" add listed -
timeout 20 "$PROGRAM" search listed rent w7z7z w8q8q | grep -x '1 result'
