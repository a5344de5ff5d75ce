XN[es]
replace í = i
ending ía = er
ending ia = o
[ru]
ending ь
replace ь =
Y}*: