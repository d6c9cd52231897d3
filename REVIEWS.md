# Reviews

## 2027-01-07, of commit 81cd631
One minor bug, about memory. No panic, lost data or wrong count was found.

### What was tried
- 3,000 random pictures with pasted parts, in all three formats, from files and pipes, against a model written from NOTES.md. The flat tiles, the flags for depth and gaps, the votes on levels, the regions' bounds, every plane and alternating picture (read with zlib) and the joined file all agreed. So did `--gray` on an RGB copy of each gray one.
- Enlargement by 1.2 to 7 in steps of 0.01, of a part and of the whole, and pairs of factors. Smooth, photo-like pictures that were stretched, enlarged or given more contrast as a whole. All of the pictures were generated, and none came from a camera.
- Odd and cut headers, the largest sizes in a header, links, named pipes, partly read standard input, names that are long or aren't UTF-8, one core, few file handles and a full output.
- 2,100 damaged planes and manifests: each gave the original file or a message. An input that was cut, rewritten, replaced or removed during a run, a killed `inspect`, and several runs with one output.
- Time and memory at 24 megapixels, from 1 pixel wide to 1 pixel high, and at 300 megapixels with 73,555 regions (under 3 s).

### Bugs
1. **Minor: a very wide 24-megapixel picture takes over 50 MB with `--gaps`.**
   - Input: 72,000,000 random bytes in a file, with `inspect FILE --size 80000x300 --gaps --out o`, on four cores. That's the shape of a line-scan photo.
   - Right: at most 50 MB, which NOTES.md promises for a 24-megapixel photo in a file, with no limit on its shape.
   - Seen: a peak of 67 MB, and 53 MB at 60000x400. It holds at 48000x500 (44 MB) and 6000x4000 (24 MB).

### For the owner to decide
Each of these follows the rules in NOTES.md, but could mislead a fact-checker. The most harmful come first. "The smooth picture" is a 1920x1080 gray one whose levels are `int(128 + 100 * sin(x / 150) * cos(y / 120))`.

1. **More contrast over a whole photo can make large false regions.** Add noise of -6 to 6 to the smooth picture, and it has no region. Then turn every level v into `2v - 128`, clipped to 0 and 255. It now has 8 regions, with 232 of its 2,040 tiles, where the highlights were clipped: "the rest of the picture's pattern can't make 1 of them". Spreading the levels 64 to 190 over the full range flagged up to 232 of 768 tiles in similar pictures. README.md names this limit, but the report's caveat doesn't.
2. **A smooth picture that was stretched as a whole can get regions "as if enlarged".** Clear the low 3 bits of the smooth picture. The report has a region at x 1312, y 416, whose rows are "repeated regularly, as if enlarged about 1.7 times", though nothing was enlarged. With 2 or 4 bits cleared it's much the same, and with none there's no region. A similar 12-megapixel picture had 6 such regions at 5 bits, 65 at 4 bits and 238 at 3 bits. Noise of 2 levels removed them all. Rule 7 only covers flags for depth, so should it cover these too?
3. **With `--gaps`, a large adjusted part is missed, or an untouched one is flagged in its place.** Raising the contrast of 24 of 64 tiles that share their levels gave "No region was found". With 16 raised tiles and only 2 untouched ones at those levels, just the 2 were flagged.
4. **A tile that's let off is counted as "like most of the picture".** With 4 tiles of 5 bits among 60 that have 12 levels of 4 bits, all 64 are called alike. Only "60 of 64 informative tiles" hints at the part.
5. **A part that was enlarged 8, 10 or 16 times makes no region.** Its tiles have "too little detail to tell".
6. **A large file that's changed through a memory mapping during `inspect` gives exit code 0,** with a SHA-256 that isn't that of the planes. `join` then refuses the folder. It's the same with `inspect - < FILE`, which a user may take for piping the file in. `cat FILE |` is safe.
7. **The legend says that orange tiles "differ in depth",** even where they were flagged only for gaps.
8. **`--gray` refuses a picture with one pixel that's one level off,** where the ticket takes each pixel's red. That's already the open question in NOTES.md.

## 2027-01-07, second review, of commit f616650
No new bug was found. The one above is still there (62 MB at 80000x300).

### What was tried
- 600 random pictures whose parts were enlarged by different factors, across and down, against a model of the rules for repeats. The tiles that the map tints for repeats, the count of flagged tiles and the number of regions all agreed.
- Enlargement with eight ways of rounding a pixel's position, including floats and fixed point, at 19 factors from 1.2 to 7. Each part made one region with at least 98% of its tiles, and no whole picture made any. Also parts that were enlarged twice, or in one direction only.
- Generated photos after JPEG at qualities from 10 to 95, in color and gray, and Go's small JPEG and GIF test pictures, with and without `--gaps`. Stretched and adjusted parts in smooth and in busy places. No full-size picture from a camera was at hand.
- The build from `stet release`, with odd paths and spellings of the options, closed standard streams, a limit on file size, swapped planes, a reformatted manifest, and a `join` that was killed and run again.
- Folders written by the builds from before the tuning (9d03240) and before `--gray` (329ff72). They join, and the three pictures' reports are the same as today's.
- A 4.5 GB file, and one whose single band has 2 GiB. Both joined exactly.

### For the owner to decide
None of these breaks a rule in NOTES.md. The most harmful come first. "The part" is x 128 to 383 and y 128 to 319 of a 640x480 gray picture, which is 48 of its 300 tiles.

1. **A small pasted part can become "most of the picture", and then untouched tiles are flagged in its place.** This needs no `--gaps`. Take the levels `int(128 + 60 * sin(x / 150) * cos(y / 120))`, add noise of -6 to 6, and clear the low 3 bits everywhere but in the part.
   - The report says that most of the picture has "no sign of stretched depth", though 84% of it has 5 bits. The part's 48 tiles are "like most of the picture", and 1 to 3 untouched tiles are the only regions. Nearly all the others have "too little detail to tell".
   - With noise of -3 to 3, "No region was found". With -10 to 10, the part is found.
   - The untouched area has 16 to 18 levels, and README.md says that 5 are enough "to be sure of finding" such a part. That only holds if the stretched tiles win the vote, which it doesn't say.
   - Repeats do the same. Double the part in a picture of random bytes, and then enlarge the whole 1.1 times. Most of the picture is then "as if enlarged about 2.2 times", and there's no region.
   - Should the report warn when "most of the picture" rests on a small share of the tiles that aren't flat?
2. **An unedited color JPEG can get regions "as if enlarged about 2.0 times".** With `u = 50 * sin(y / 40 + sin(x / 300))`, take a 1920x1080 picture whose colors are `150 - u`, `125 + 0.3 * u` and `140 + u`, and add one noise of -2 to 2 to all three. It has no region. After Go's JPEG encoder at quality 75 and its decoder, it has 43, with 53 tiles. At quality 85 it has none. The report and README.md only say that lossy compression erases or hides signs. That decoder repeats each color sample over 2x2 pixels, and no other was tried. It takes smooth color of even brightness: a more photo-like 6-megapixel picture had at most one false tile at each quality.
3. **A part that was enlarged twice can make no region.** In random bytes, a part that was enlarged 1.5 times and then 2 times has "too little detail to tell", though 3 times at once is found. It's the same for 1.5 and 1.5, or 1.25 and 2, and when the second step enlarges the whole picture. 2 and then 1.5 is found. README.md doesn't give this limit.
4. **A part that was enlarged 8 times in one direction is "like most of the picture".** Repeat each of the part's columns 8 times, in random bytes, and all 300 tiles are called alike. Its rows can be judged, but its columns can't. Should "its repeats can be judged" in NOTES.md mean both directions?
5. **`join` refuses a folder whose files are symbolic links,** as after `cp -rs`, with exit code 2 and a clear message. No document says so.
6. **`join` holds the whole picture in memory before it says that the output's folder doesn't exist.** At 300 megapixels that took 1.7 GB, against 18 MB for a join that works.
