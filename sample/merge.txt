# The first server keeps its numbers wherever that costs nothing.
servers atlas borealis

# These have the same name on both servers.
common users root nobody postgres bob
common groups root sudo postgres bob developers
same group atlas:nogroup borealis:nobody

# Alice has two login names.
same user atlas:alice borealis:asmith
same group atlas:alice borealis:asmith

# The database's volumes and the backup tapes are too large to re-own.
pin user borealis:postgres
pin group borealis:postgres
pin user atlas:backup
