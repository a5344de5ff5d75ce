Xn[es]
replace á = a
replace í = i
replace ó = o
ignore más la
keep país
ending s es
ending ciones = ción
�If