$ status s
rules v2, 28 documents
segment  state    built with  read by  documents  affected  superseded
1        stale    v1          v1               4         2           3
2        current  v1          v2              22         0           0
3        current  v1          v2               1         0           0
4        current  v2          v2               1         0           0
left to do: 2 documents to reindex, 1 stale segment to clear
$ verify s
every segment matches a fresh index of its documents
$ show s news/en
{"id":"news/en","language":"en","title":"News","text":"The city’s news for each family."}
$ show s office/16
{"id":"office/16","language":"so","title":"Xafiis 16","text":"q112 q113 q114 q115 q116 q117 q118"}
$ search s family --language en --explain
rules v1  en  family: family
rules v2  en  family: family
0.116  news/en  en  rules v2  News
0.109  care/en  en  rules v1  Childcare vouchers
0.102  food/en  en  rules v1  Food benefits
0.096  rent/en  en  rules v2  Help with rent
4 results
$ search s city news
3.100  news/en  en  rules v2  News
1 result
$ search s 住房 --language zh --explain
rules v1  zh  住房: 住 房
0.396  rent/zh  zh  rules v1  住房补贴
1 result
$ search s q0 q99 q118 --any
2.485  office/0   so  rules v2  Xafiis 0
2.485  office/14  so  rules v2  Xafiis 14
2.485  office/16  so  rules v2  Xafiis 16
3 results
$ search s geld HAUPTSTRASSE
0.575  rent/de  de  rules v2  Wohn­geldantrag
1 result
$ search s บ้าน snap2 सहायता salario --any
0.396  rent/th  th     rules v2  บ้าน
0.288  aid/hi   hi     rules v2  सहायता।
0.288  aid/pt   pt-br  rules v2  Salários
0.288  card/ja  ja     rules v2  ナンバー
4 results
$ search s dia
0 results
$ reindex s
reindexed 2 documents
repacked the unaffected documents of segment 1
nothing left to do: every segment is current
$ search s child 住房 --any
1.186  care/en  en  rules v2  Childcare vouchers
0.396  rent/zh  zh  rules v2  住房补贴
2 results
$ remove s office/0
removed 1 document
$ compact s
the store has 1 segment
$ search s family q0 q99 --any
2.428  office/14  so  rules v2  Xafiis 14
0.118  news/en    en  rules v2  News
0.104  care/en    en  rules v2  Childcare vouchers
0.104  food/en    en  rules v2  Food benefits
0.098  rent/en    en  rules v2  Help with rent
5 results
$ verify s
every segment matches a fresh index of its documents
