[en]
ignore a the for of and
ending s
# "Families" should find "family", and "child care" should find "childcare".
ending ies = y
split childcare = child care

[es]
ignore el la las de para
ending s

[zh]
word 申请 住房 补贴
