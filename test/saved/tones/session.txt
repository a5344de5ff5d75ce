$ status s
rules v3, 3 documents
segment  state    built with  read by  documents  affected  superseded
1        stale    v2          v2               1         1           0
2        current  v3          v3               2         0           0
left to do: 1 document to reindex, 1 stale segment to clear
$ verify s
every segment matches a fresh index of its documents
$ rules s 2
[yo]
replace ẹ = e
ending ẹ́ = a
ending é = o
$ search s iṣẹ́
0.933  job  yo  rules v3
1 result
$ search s isé
0.933  plain  yo  rules v3
1 result
$ search s wón
0.933  plain  yo  rules v3
1 result
$ search s wọ́n oúnjẹ́ --any --explain
rules v2  yo  wọ́n: wọ́n        oúnjẹ́: oúnja
rules v3  yo  wọ́n: (ignored)  oúnjẹ́: oúnjé
1.093  help  yo  rules v2
1 result
$ reindex s
reindexed 1 document
nothing left to do: every segment is current
$ compact s
the store has 1 segment
$ search s iṣẹ́
0.933  job  yo  rules v3
1 result
$ search s oúnjé
0 results
$ verify s
every segment matches a fresh index of its documents
