�2cnXD[yo]
replace ẹ = e
replace ọ = o
replace ṣ = s
ignore wọ́n
]�c