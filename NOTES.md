# Notes

## Open questions about the spec
None.

## Rules that must always hold
1. The planes recombine into the exact file that I gave. If they can't, I get an error and no picture.
2. A flat tile is marked as uninformative, and never counts as evidence for anything. Its levels never decide whether another tile is flagged.
3. A part of my picture is flagged only if it differs from the rest, and every tile that differs is in exactly one region.
4. Every flagged region comes with the counts behind it.
5. The report never calls my picture genuine or fake.
6. No file of mine is overwritten, and a damaged input gets a message and not a crash.
7. If my whole picture was stretched from one depth in one of the four ways, a tile is flagged for depth only if it also fits a smaller depth, or if the rest shows a smaller depth and (the tile's depth − the rest's depth) × (the rest's levels − 1) is 12 or more.
8. A tile whose levels the rest's pattern can't make, and whose depth can be told, is flagged. It's let off only if a stretch that it shows could have made that color in every tile that isn't flat, and that product is less than 12.
9. If no tile uses a level that another skips, no tile is flagged for gaps. So gaps that my whole picture shares make no region.
10. `--gaps` never takes a flag away, and changes neither the planes nor what `join` gives.
11. With `--gray`, a black-and-white photo gets the same regions and counts as its PGM copy.
12. The levels 0 and 255 never count against any stretch.
13. The caution appears exactly where a pattern rests on fewer than half of the tiles that aren't flat.
14. A tile that's called like most of the picture fits the rest's pattern in every color whose depth it can tell.

## Other rules
- Raw pixels are 8-bit gray, RGB or RGBA samples, either with no header or in a binary PGM or PPM file. Deeper samples are refused, since the spec has eight planes for each color.
- `--gray` takes an RGB picture as a gray one, with each pixel's red as its level. The planes, the alternating pictures, the map and the report are those of its PGM copy, except that the report begins "Picture: 96x4 rgb, taken as gray" and has the SHA-256 of my file. `join` needs no option, and puts each level in all three colors, after my file's header.
- With `--gray`, a picture in which any pixel's red, green and blue aren't all equal is refused with exit code 1, since its planes couldn't recombine into that file. The message gives the first such pixel, row by row, and nothing is written.
- `--gray` changes nothing for a picture that's already gray. With `--format rgba` it's a wrong command, with or without `--size`.
- The rest of a picture is whatever most of its informative tiles show. So in a picture that was enlarged as a whole, it's the part that wasn't enlarged that is flagged.
- A tile is flat if no pixel differs from the one beside or below it by more than 2, in any color. That covers gentle gradients, which repeat pixels by nature.
- Alpha is split into planes, but isn't examined. Pixels under a transparent area are examined like any others.
- A color says nothing about depth unless it has at least 4 levels in the tile. A stretch of k bits also needs k × (levels − 1) to be at least 12.
- A stretch is from 2 to 7 bits. One with constant low bits can also make 0 and 255, as the other three ways can. Those two count like any level that fits: for a tile's depth, in letting it off and in the report's counts.
- Rules 7 and 8 are only about flags for depth. So a picture that was stretched as a whole can still be flagged for repeats or gaps.
- In rules 7 and 8, each color is judged alone, and the rest's depth and levels are those that the report prints under "Most of the picture". So flat tiles, tiles that can't tell that color's depth and tiles with another pattern add no levels. The report has no separate line for the tiles that are let off.
- Enlargement by more than 7 isn't looked for.
- An enlargement needs at least 3 whole runs of identical lines and 4 repeats in the tile, at least 3 changes in the other direction, and a step of more than 2 in at least half of its changes. Sixteen different lines in a row count as no enlargement.
- Two parts that were enlarged by the same factor don't differ, even if their grids don't line up.
- If the rest was enlarged, it's the most tiles that one factor could have made. Other tiles are compared with the count of lines and runs that has the most runs behind it among those. So factors that are closer than a tile can measure, such as 6 and 6.3, may not differ.
- A tile that was stretched from the same depth as the rest, but in another way, differs if the rest's way can't make its levels.
- Where patterns fit equally many tiles, the rest is taken to have no sign, or else copied or constant bits, or else rounded levels, or else levels that were rounded down. Between copied and constant bits, the one that's met first wins.
- A tile that's let off in any color, and isn't flagged, has "too little detail to tell", and is dotted in the map.
- A tile is called like the rest only if both its depth and its repeats can be judged. One color is enough for its depth, and either direction for its repeats. It can be flagged on either alone, or on its gaps alone.
- Gaps are only looked for with `--gaps`. Each color is judged alone, and alpha plays no part.
- A tile uses a level if at least 8 counted pixels have it. A pixel isn't counted if it equals, in every color, the pixel to its left or the one above it, in the same tile.
- A gap is a run of 1 to 15 levels that none of the tile's pixels has, with a level that it uses directly on each side. A tile with at least 4 gaps skips the levels in them, and one with fewer skips nothing.
- A flat tile uses and skips nothing. Nor does a tile in a color whose depth gets it flagged. One that rule 8 lets off does, so it can be flagged for gaps.
- Of the levels that some tile uses or skips, the rest uses those that at least three times as many tiles use as skip, and skips those that at least three times as many skip as use. The others are unsettled, and are no evidence. Every tile votes, including the one being judged.
- A tile is flagged for gaps if it skips levels and at least 4 of its gaps each have a level that the rest uses, or if it uses at least 4 levels that the rest skips.
- The map tints gaps as it does depth. With `--gaps`, the legend says that orange tiles "differ in depth or gaps", whatever was found. A tile that differs in gaps and in repeated pixels is pink.
- With `--gaps`, "Most of the picture" ends with a line for each color, even if its counts are all 0. A region's findings on gaps follow its others, by color, with skipped levels before used ones. Each covers the region's tiles that are flagged in that way and color, with all of their pixels, and lists the lowest eight of the levels in which any of them goes against the rest in that way.
- With `--gaps`, a 24-megapixel photo in a file takes at most 50 MB, if neither side is over 40,000 pixels. One that's piped in may be held in memory.
- Tiles that touch at a corner are in one region. Regions are numbered from the largest, and positions count from 0 at the top left.
- In the map, a region's number is only as large as leaves most of that region to be seen. So in a large picture, a small region's number takes zooming in to read. It goes beside a tile that the picture's edge cuts.
- A PGM or PPM file with anything after its pixels is refused. Neither side of a picture may reach 2^31, which is PNG's limit.
- An input of over 64 KB is refused as soon as its header or its size shows what's wrong. So a pipe with too many bytes is only said to have "more". If the header itself is over 64 KB, the input is read whole first.
- A picture with one row or one column has no files for its odd ones.
- If the size or modification time of a file of over 64 KB changes after `inspect` has opened it, and before it has been read for the last time, `inspect` fails with exit code 2 and saves no report or manifest. A change that keeps both needn't be noticed.
- If another program saves a file in the folder during `inspect`, under a name that `inspect` needs, that file is kept and `inspect` fails with exit code 2.
- Checkpoints in manifest.json that are missing or don't fit only make `join` slower. It's the SHA-256 that decides.
- `join` refuses a plane that another program has compressed, and never replaces a file.
- manifest.json is saved last, so `join` refuses the folder of a run that didn't finish. Remove that folder to try again. The PNG files aren't synced, so a power cut can lose them.
- A `join` that's killed or interrupted leaves a hidden file beside its output, whose name ends with `.saving~`. The next `join` to that name removes it.
