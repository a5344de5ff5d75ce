$ status s
rules v2, 5 documents
segment  state    built with  read by  documents  affected  superseded
1        stale    v1          v1               2         2           0
2        current  v2          v2               3         0           0
left to do: 2 documents to reindex, 1 stale segment to clear
$ verify s
every segment matches a fresh index of its documents
$ rules s 1
[es]
replace í = i
ending ía = er
ending ia = o
[ru]
ending ь
replace ь =
$ rules s
[es]
replace á = a
replace í = i
replace ó = o
ignore más la
keep país
ending s es
ending ciones = ción
$ search s más país tenía inscripciones --any --language es --explain
rules v1  es  más: más  país: pais  tenía: teno   inscripciones: inscripciones
rules v2  es  más: mas  país: pai   tenía: tenia  inscripciones: inscripción
2.076  renta    es  rules v2  Renta
1.272  familia  es  rules v1  Familia
1.183  escuela  es  rules v2  Escuela
3 results
$ search s inscripción
0 results
$ search s помощ
0.396  pomosh  ru  rules v1  Помощь
1 result
$ reindex s
reindexed 2 documents
nothing left to do: every segment is current
$ compact s
the store has 1 segment
$ verify s
every segment matches a fresh index of its documents
$ search s más país tenía inscripciones --any --language es --explain
rules v2  es  más: mas  país: pai  tenía: tenia  inscripciones: inscripción
2.030  renta    es  rules v2  Renta
1.355  familia  es  rules v2  Familia
1.161  escuela  es  rules v2  Escuela
3 results
$ search s inscripción
0 results
