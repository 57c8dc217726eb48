# strand

String values for scripts, and a small machine that joins, cuts, searches and compares them.
