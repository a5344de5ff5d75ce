‚2cnO[yo]
ignore ni
G–Ë