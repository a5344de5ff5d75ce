X)[en]
ignore the  # common words
ending s
iÙu