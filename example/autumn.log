2026-09-12
21:10 m-3 low in the west, 120x
23:40 M 31 (NGC 224), with M32 beside it
2026-10-03 Andromeda Galaxy by eye. Tried NCG 22.
M3 1 hour before it set
