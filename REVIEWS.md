# Reviews

## 2027-01-07, of commit 81cd631
One minor bug, about memory. No panic, lost data or wrong count was found.

### What was tried
- 3,000 random pictures with pasted parts, in all three formats, from files and pipes, against a model written from NOTES.md. The flat tiles, the flags for depth and gaps, the votes on levels, the regions' bounds, every plane and alternating picture (read with zlib) and the joined file all agreed. So did `--gray` on an RGB copy of each gray one.
- Enlargement by 1.2 to 7 in steps of 0.01, of a part and of the whole, and pairs of factors. Smooth, photo-like pictures that were stretched, enlarged or given more contrast as a whole. All of the pictures were generated, and none came from a camera.
- Odd and cut headers, the largest sizes in a header, links, named pipes, partly read standard input, names that are long or aren't UTF-8, one core, few file handles and a full output.
- 2,100 damaged planes and manifests: each gave the original file or a message. An input that was cut, rewritten, replaced or removed during a run, a killed `inspect`, and several runs with one output.
- Time and memory at 24 megapixels, from 1 pixel wide to 1 pixel high, and at 300 megapixels with 73,555 regions (under 3 s).

### Bugs
1. **Minor: a very wide 24-megapixel picture takes over 50 MB with `--gaps`.**
   - Input: 72,000,000 random bytes in a file, with `inspect FILE --size 80000x300 --gaps --out o`, on four cores. That's the shape of a line-scan photo.
   - Right: at most 50 MB, which NOTES.md promises for a 24-megapixel photo in a file, with no limit on its shape.
   - Seen: a peak of 67 MB, and 53 MB at 60000x400. It holds at 48000x500 (44 MB) and 6000x4000 (24 MB).

### For the owner to decide
Each of these follows the rules in NOTES.md, but could mislead a fact-checker. The most harmful come first. "The smooth picture" is a 1920x1080 gray one whose levels are `int(128 + 100 * sin(x / 150) * cos(y / 120))`.

1. **More contrast over a whole photo can make large false regions.** Add noise of -6 to 6 to the smooth picture, and it has no region. Then turn every level v into `2v - 128`, clipped to 0 and 255. It now has 8 regions, with 232 of its 2,040 tiles, where the highlights were clipped: "the rest of the picture's pattern can't make 1 of them". Spreading the levels 64 to 190 over the full range flagged up to 232 of 768 tiles in similar pictures. README.md names this limit, but the report's caveat doesn't.
2. **A smooth picture that was stretched as a whole can get regions "as if enlarged".** Clear the low 3 bits of the smooth picture. The report has a region at x 1312, y 416, whose rows are "repeated regularly, as if enlarged about 1.7 times", though nothing was enlarged. With 2 or 4 bits cleared it's much the same, and with none there's no region. A similar 12-megapixel picture had 6 such regions at 5 bits, 65 at 4 bits and 238 at 3 bits. Noise of 2 levels removed them all. Rule 7 only covers flags for depth, so should it cover these too?
3. **With `--gaps`, a large adjusted part is missed, or an untouched one is flagged in its place.** Raising the contrast of 24 of 64 tiles that share their levels gave "No region was found". With 16 raised tiles and only 2 untouched ones at those levels, just the 2 were flagged.
4. **A tile that's let off is counted as "like most of the picture".** With 4 tiles of 5 bits among 60 that have 12 levels of 4 bits, all 64 are called alike. Only "60 of 64 informative tiles" hints at the part.
5. **A part that was enlarged 8, 10 or 16 times makes no region.** Its tiles have "too little detail to tell".
6. **A large file that's changed through a memory mapping during `inspect` gives exit code 0,** with a SHA-256 that isn't that of the planes. `join` then refuses the folder. It's the same with `inspect - < FILE`, which a user may take for piping the file in. `cat FILE |` is safe.
7. **The legend says that orange tiles "differ in depth",** even where they were flagged only for gaps.
8. **`--gray` refuses a picture with one pixel that's one level off,** where the ticket takes each pixel's red. That's already the open question in NOTES.md.
