# rounds

Turns a list of pairwise jobs into few, evenly filled rounds, in which nobody has two jobs at once.
