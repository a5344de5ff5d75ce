XA[en]
ignore theending s
split childcare = child care # compound
ию├/