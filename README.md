# The Family Sled

A dice game across generations, for three to five players, served over TCP.
