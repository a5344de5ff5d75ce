$ status s
rules v3, 6 documents
segment  state    built with  read by  documents  affected  superseded
1        stale    v1          v1               3         3           0
2        stale    v2          v2               2         1           0
3        current  v3          v3               1         0           0
left to do: 4 documents to reindex, 2 stale segments to clear
$ verify s
every segment matches a fresh index of its documents
$ list s
care       en  rules v2
snap       en  rules v1
snap       en  rules v1
vouchers�  en  rules v3
 rent      en  rules v1
�food      en  rules v2
$ rules s 1
[en]
ignore the  # common words
ending s
$ rules s 2
# Our rules[en]break ™ending s$ rules s
[en]
ignore theending s
split childcare = child care # compound
$ search s help
0.087  snap       en  rules v1  New help
0.087  �food      en  rules v2  Food help
0.079  snap       en  rules v1  Old help
0.072  care       en  rules v2  Care help
0.072   rent      en  rules v1  Rent help
0.057  vouchers�  en  rules v3  Voucher help
6 results
$ search s common --explain
rules v1  en  common: (ignored)
rules v2  en  common: common
rules v3  en  common: common
1.497  care  en  rules v2  Care help
1 result
$ search s form
1.206  snap   en  rules v1  New help
1.000   rent  en  rules v1  Rent help
2 results
$ search s ending
0 results
$ search s compound
1.192  vouchers�  en  rules v3  Voucher help
1 result
$ search s snaptm
1.636  snap  en  rules v1  Old help
1 result
$ show s 'snap '
{"id":"snap ","language":"en","title":"New help","text":"The common forms"}
$ show s ' rent'
{"id":" rent","language":"en","title":"Rent help","text":"Forms for families"}
$ show s 'ca‎re'
{"id":"ca\u200ere","language":"en","title":"Care help","text":"The common forms"}
$ remove s 'ca‎re'
removed 1 document
$ reindex s
reindexed 3 documents
repacked the unaffected documents of segment 2
nothing left to do: every segment is current
$ search s help
0.104  �food      en  rules v3  Food help
0.095  snap       en  rules v3  New help
0.087  snap       en  rules v3  Old help
0.087   rent      en  rules v3  Rent help
0.070  vouchers�  en  rules v3  Voucher help
5 results
$ verify s
every segment matches a fresh index of its documents
$ publish s v2
published rules v4
left to do: 4 documents to reindex, 3 stale segments to clear
$ reindex s
reindexed 4 documents
repacked the unaffected documents of segment 4
nothing left to do: every segment is current
$ compact s
the store has 1 segment
$ verify s
every segment matches a fresh index of its documents
$ search s help
0.103  �food      en  rules v4  Food help
0.093  snap       en  rules v4  New help
0.086  snap       en  rules v4  Old help
0.086   rent      en  rules v4  Rent help
0.073  vouchers�  en  rules v4  Voucher help
5 results
$ search s common form
1.518  snap   en  rules v4  New help
1 result
$ remove s 'snap ' ' rent'
removed 2 documents
$ list s
snap       en  rules v4
vouchers�  en  rules v4
�food      en  rules v4
