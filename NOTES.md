# Notes

## Open questions about the spec
None.

## Rules that must always hold
1. The planes recombine into the exact file that I gave. If they can't, I get an error and no picture.
2. A flat tile is marked as uninformative, and never counts as evidence for anything. Its levels never decide whether another tile is flagged.
3. A part of my picture is flagged only if it differs from the rest, and every tile that differs is in exactly one region.
4. Every flagged region comes with the counts behind it.
5. The report never calls my picture genuine or fake.
6. No file of mine is overwritten, and a damaged input gets a message and not a crash.
7. If my whole picture was stretched from one depth in one of the four ways, a tile is flagged for depth only if it also fits a smaller depth, or if the rest shows a smaller depth and (the tile's depth − the rest's depth) × (the rest's levels − 1) is 12 or more. Each color is judged alone, and flags for repeats or gaps aren't covered.
8. A tile whose levels the rest's pattern can't make, and whose depth can be told, is flagged. It's let off only if a stretch that it shows could have made that color in every tile that isn't flat, and that product is less than 12.
9. If no tile uses a level that another skips, no tile is flagged for gaps. So gaps that my whole picture shares make no region.
10. `--gaps` never takes a flag away, and changes neither the planes nor what `join` gives.
11. With `--gray`, a black-and-white photo gets the same regions and counts as its PGM copy.
12. The levels 0 and 255 never count against any stretch. They count like any level that fits: for a tile's depth, in letting it off and in the report's counts.
13. The caution appears exactly where a pattern rests on fewer than half of the tiles that aren't flat.
14. A tile that's called like most of the picture fits the rest's pattern in every color whose depth it can tell.

## Other rules
These are the ones that neither SPEC.md nor README.md gives.

### Input
- Samples of more than 8 bits are refused, since the spec has eight planes for each color. So is a PGM or PPM file with anything after its pixels. Neither side of a picture may reach 2^31, which is PNG's limit.
- An input of over 64 KB is refused as soon as its header or its size shows what's wrong. So a pipe with too many bytes is only said to have "more". If the header itself is over 64 KB, the input is read whole first.
- Alpha is split into planes, but isn't examined. Pixels under a transparent area are examined like any others.

### Depth
- A color says nothing about depth unless it has at least 4 levels in the tile. A stretch of k bits also needs k × (levels − 1) to be at least 12.
- A tile that was stretched from the same depth as the rest, but in another way, differs if the rest's way can't make its levels.
- Where patterns fit equally many tiles, the rest is taken to have no sign, or else copied or constant bits, or else rounded levels, or else levels that were rounded down. Between copied and constant bits, the one that's met first wins.

### Repeated pixels
- An enlargement needs at least 3 whole runs of identical lines and 4 repeats in the tile, at least 3 changes in the other direction, and a step of more than 2 in at least half of its changes. Sixteen different lines in a row count as no enlargement.
- Two parts that were enlarged by the same factor don't differ, even if their grids don't line up.
- If the rest was enlarged, it's the most tiles that one factor could have made. Other tiles are compared with the count of lines and runs that has the most runs behind it among those. So factors that are closer than a tile can measure, such as 6 and 6.3, may not differ.

### The report and the map
- A tile can be flagged on its depth, its repeats or its gaps alone, even if it has too little detail to tell about the others.
- With `--gaps`, "Most of the picture" ends with a line for each color, even if its counts are all 0, and the legend says that orange tiles "differ in depth or gaps", whatever was found.
- A region's findings on gaps follow its others, by color, with skipped levels before used ones. Each lists the lowest eight of its levels.
- In the map, a region's number is only as large as leaves most of that region to be seen. So in a large picture, a small region's number takes zooming in to read. It goes beside a tile that the picture's edge cuts.

### Files
- A picture with one row or one column has no files for its odd ones.
- If another program saves a file in the folder during `inspect`, under a name that `inspect` needs, that file is kept and `inspect` fails with exit code 2.
- manifest.json is saved last, so `join` refuses the folder of a run that didn't finish. Remove that folder to try again. The PNG files aren't synced, so a power cut can lose them.
- Checkpoints in manifest.json, which are the hash's saved states, only make `join` slower if they're missing or don't fit.
- `join` refuses a plane that another program has compressed.
- A `join` that's killed or interrupted leaves a hidden file beside its output, whose name ends with `.saving~`. The next `join` to that name removes it.
