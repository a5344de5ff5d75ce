�2cnX4[yo]
replace ẹ = e
ending ẹ́ = a
ending é = o
�1j