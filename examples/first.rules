[en]
ignore a the for of and
ending s

[es]
ignore el la las de para
ending s

[zh]
word 申请
