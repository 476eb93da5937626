garage harbor on r1 has north south   # one garage, its reconciler and its two gates
08:00 north entry AB123
08:30 south cut until 09:00           # the south gate can't be heard for half an hour
08:45 north exit AB123
10:00 south exit AB123 written 08:20  # a slip for 08:20 is keyed in at 10:00
