# One day at one garage, with one of each kind of trouble.
garage harbor on r1 has north south ramp

# An ordinary stay.
08:00 north entry AB123
08:45 south exit AB123

# The ramp goes silent, so this stay has to wait, though the car never used the ramp.
09:00 ramp cut until 11:00
09:10 north entry CD456
09:40 south exit CD456

# This car is waved out by hand, and comes back before the slip is keyed in.
12:00 north entry EF789
14:00 north entry EF789
16:00 south exit EF789 written 12:50

# The reconciler is down when that car leaves again.
14:55 r1 crash until 15:20
15:00 south exit EF789

# Nobody saw this one come in.
15:30 ramp exit GH012

# A slip shows that the first car left earlier than its final stay says.
17:00 ramp exit AB123 written 08:20
