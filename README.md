# symbolnames
A small table of long names for numbered symbols, which looks up either the name or the number.
