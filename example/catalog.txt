# An object on each line. The first designation is the one that the report uses.
M3 | Messier 3 | NGC 5272
M31 | Messier 31 | NGC 224 | Andromeda Galaxy
NGC 22
