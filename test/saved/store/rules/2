YD[en]
replace ’ = '
join '
ignore a the for of and
keep news
ending s 's

[es pt-br]
replace á = a
replace ó = o
ignore el la las de para
min-stem 4
ending s

[de]
split wohngeldantrag = wohn geld antrag

[zh]
word 申请

[th]
word บ้าน

[en]
ending ies = y
split childcare = child care

[zh]
word 住房 补贴
-	�;