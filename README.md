# bitplanes

Separates a picture into single-bit layers, and finds regions that show signs of stretched color depth, of enlargement by repeated pixels or, if you ask, of raised contrast. It reports counts, and never says whether a picture is genuine.

## Running it

Build it with `stet release -o out/bitplanes`. It reads binary PGM and PPM files, and 8-bit `gray`, `rgb` or `rgba` pixels with no header. `-` is standard input.

    out/bitplanes inspect photo.ppm --out photo
    out/bitplanes inspect frame.raw --size 1920x1080 --format rgba --out frame
    out/bitplanes inspect photo.ppm --gaps --out photo-gaps
    out/bitplanes inspect scan.ppm --gray --out scan
    out/bitplanes join photo --out again.ppm

`inspect` prints its report, and fills a new or empty folder:

| File | What it is |
|-|-|
| report.txt | What most of the picture shows, and each region that differs, with its counts |
| map.png | The picture with those regions tinted and numbered, and flat tiles hatched |
| planes/red-0.png and so on | One bit of one channel, white where it's set. Bit 0 is the lowest |
| alternating/even-rows-odd-columns.png and so on | Every other row and column. Where pixels were doubled, the four look the same |
| manifest.json | The file's shape, header and SHA-256, and whether it was taken as gray, for `join`. It also has the hash's state after every 128 KB, so that `join` can check it on all cores |

`join` recombines the planes into the original file, byte for byte. The exit code is 0 whatever was found, 1 for a picture or planes that can't be used, and 2 for a wrong command or a file that can't be read or written.

`inspect` fails if a file of over 64 KB changes its size or modification time while it's being read. A change that keeps both, such as a write through a memory mapping, may not be noticed, and the report's SHA-256 may then not be that of the pixels which were examined. Piping the file in with `cat FILE |` avoids that, since a pipe is read once. `< FILE` doesn't.

On four cores, a 24-megapixel RGB picture takes about 50 ms and 12 MB to inspect, most of that time being its SHA-256, and 25 ms and 8 MB to join. With `--gaps`, inspecting it takes about 0.13 s and 25 MB, and at most 50 MB if neither side is over 40,000 pixels. A file is handled a band of rows at a time, but one that comes through a pipe is held in memory. So are planes that an earlier version wrote, which take about 0.12 s and 160 MB to join, and planes that turn out to be damaged. The PNG files aren't compressed, so the folder is about 2.3 times the size of such a picture.

### Black-and-white photos, with `--gray`

Use `--gray` when a black-and-white photo comes as an RGB file. Without it, each finding on depth or gaps is given three times, which reads like three pieces of evidence, and there are 24 planes where 8 would do.

With it, you get the report, the map, the alternating pictures and the planes (gray-0.png to gray-7.png) that a PGM copy would. Only the report's first two lines differ: they say that the picture was "taken as gray", and give your own file's SHA-256. `join` needs no option, and gives back your RGB file. A 24-megapixel file takes about as long as it does without the option.

**Red, green and blue have to be equal in every pixel.** Gray planes couldn't recombine into a picture with any color, such as a tinted scan or one with a colored stamp. So that's refused with exit code 1 and the place of the first such pixel, and nothing is written. Inspect it without the option.

The option changes nothing for a picture that's already gray, and is a wrong command with `--format rgba`.

## What it looks for

Each tile of 32x32 pixels is compared with what most informative tiles show, in each color's depth, in its columns and in its rows. Differing tiles that touch make a region.

- **Stretched depth:** a color has only the levels that a stretch from d bits makes, for d from 2 to 7, in one of four ways. Its low bits are constant, or they copy its high bits, or its levels are `u × 255 / (2^d − 1)` rounded to the nearest, or those rounded down. Every way can also make 0 and 255, so clipped shadows and highlights never count against a stretch. A tile shows the smallest depth that fits it, in every way that fits, and needs enough different levels for that to be unlikely by chance.
- **Repeated pixels:** whole columns or rows repeat at regular intervals, as after enlargement by any factor from 1.2 to 7. Larger factors aren't looked for, since JPEG makes blocks of 8. So a part that was enlarged 8, 10 or 16 times has "too little detail to tell".
- **Flat tiles,** in which no neighboring pixels differ by more than 2, are marked as uninformative.

A tile is let off in a color if a stretch that it shows could have made that color in every tile that isn't flat, and the rest's smaller depth, if it has one, could be chance. That's when (the tile's depth − the rest's depth) × (the rest's levels − 1) is less than 12, with the depth and levels that the report prints under "Most of the picture". Unless it's flagged for something else, it then has "too little detail to tell", and is dotted in the map. So **where the rest has too few levels, a part with more bits can still be missed.** It takes 13 levels to be sure of finding a part with one more bit, 7 for two more and 5 for three more, and the rest has to win the vote.

Both signs have to be exact. So lossy compression or smooth resizing can hide them, and a pasted part has to cover a whole tile. Screenshots and drawings can show them innocently.

**A region can be false,** as the last line of every report says. The pixels can't settle these cases, so they're still flagged:
- Lossy compression can repeat pixels. An unedited JPEG of smooth color can get regions "as if enlarged about 2.0 times".
- So can smooth shading, above all in a picture that was stretched as a whole.
- Other changes of contrast, and curves such as gamma, aren't recognized as a stretch. They can make a false region, or hide a real one.

### The caution

"Most of the picture" is a vote among the tiles that have enough detail to tell, and those may be few. If a color's pattern, the columns' or the rows' rests on fewer than half of the tiles that aren't flat, the report says so:

    gray: no sign of stretched depth
      48 of 50 informative tiles, 49152 pixels; 97 levels
      caution: this rests on only 48 of the 300 tiles that aren't flat

The caution changes neither the vote nor the flags. **A paste can still win the vote.** It's then called like most of the picture, and untouched tiles may be flagged in its place. So where there's a caution, look in the map at the tiles that are neither marked nor tinted, as well as at the regions. A paste that has half of the tiles that aren't flat, or more, can win with no caution. The lines on gaps never get one.

### Raised contrast, with `--gaps`

Use `--gaps` when a part of a photo may have been pasted in and adjusted to match. Raising its contrast spreads its levels out, and leaves gaps between them that the rest doesn't have. The option only adds flags, and changes neither the planes nor what `join` gives.

Each color is judged alone. A tile *uses* a level that at least 8 of its pixels have, not counting those that equal the pixel to their left or above them. A *gap* is a run of 1 to 15 levels that it doesn't have at all, between two that it uses, and a tile with at least 4 gaps *skips* their levels. A flat tile does neither, and nor does a tile in a color whose depth gets it flagged.

The rest uses or skips a level if the tiles vote for that by at least three to one. Otherwise the level is unsettled, and is no evidence. A tile is flagged if 4 of its gaps each have a level that the rest uses, or if it uses 4 levels that the rest skips. The map tints it as it does for depth, and the legend then says "depth or gaps".

- A curve that only squeezes levels leaves no gaps.
- Where a part has most of the tiles at its levels, it can be missed, or the others flagged. It can be missed as soon as it has over a quarter of them, since those levels are then unsettled.
- Drawings and stills from video may show gaps innocently.

## What's proved, and what isn't

A proof covers every input on which the code returns. It rules out a crash only where this says so, and never rules out running out of memory.

A picture is worked on in *bands*, which are strips of whole rows. The proofs about reading a file assume that it doesn't change meanwhile. For a large file, `inspect` checks that by its size and modification time, as described above.

**The planes**
- Proved: for a picture or a band of any size and format, each plane has its bit of each pixel, and joining the planes, or copies of their rows, gives exactly those pixels. Each row is in one band.
- Proved: a file that's accepted is its header and then its pixels, with no byte left over, whether it's read whole or stays on the disk. Each band is read from its own rows.
- Checked on every run: `join` leaves a file only if it has the SHA-256 in the manifest. It's proved that `join` can't skip that check, and that the hash's saved states, however they were made, can't get another file past it. The fast hash that it uses is proved equal to SHA-256's steps as src/sha_standard.stet writes them out.
- Only tested: that those steps agree with the standard library's SHA-256, which finishes the hash, and that `inspect` records the right SHA-256. So are writing and reading the PNG files, putting the joined bands together, and that `join` accepts the right file, even if the saved states are wrong.

**Taking a picture as gray**
- Proved: an RGB picture is taken as gray only if red, green and blue are equal in every pixel, and one in which they are is never refused for color. Each band is then the one that its PGM copy has.
- Proved: splitting such a picture or band into gray planes, joining them and putting each level in all three colors gives exactly its pixels. The check of the SHA-256 above covers these folders too.
- Only tested: that those bands give the PGM copy's report and files, that the manifest leads `join` to use three colors, which pixel a refusal names and that it writes nothing, and that only `--gray` turns this on.

**Tiles**
- Proved: a tile's levels, and which of its rows and columns repeat the one before, are those of its pixels. It's marked flat exactly when no neighboring pixels in it differ by more than 2 in any color. It's then never flagged, shows no pattern, has no vote on what's usual or on any level, and is in no finding's counts.
- Proved: every band is measured, and its tiles land where the whole picture's would. That no band is missing when they're read is also checked on every run.
- Only tested: that those tiles are the ones which get compared, and that the results reach the map and the report.

**What differs**
- Proved: which levels each of the four ways makes from each depth, and which stretches a tile shows. Having 0 or 255 never adds to the levels that a stretch can't make.
- Proved: if each color of a picture was stretched in one way from one depth, with or without clipping, a tile is flagged for depth only if a smaller depth fits one of its colors, or the rest shows a smaller depth in one, with too many levels for the tile to be let off. This is only about depth: in a smooth picture, such a stretch can leave tiles that are flagged for repeated pixels.
- Proved: a tile with a level that the rest's stretch can't make is flagged for depth, unless it's flat, has too few levels to tell that color's depth, or is let off as above. In letting it off, the rest's levels are those of just the tiles that show the rest's stretch.
- Proved: "the rest" is chosen by a vote among the tiles, and no pattern that a tile shows gets more votes. The rest's pattern is one that a tile shows, and it fits every tile on the winning side. For repeats, any two of those tiles agree on a factor.
- Proved: apart from gaps, a tile is flagged exactly when it doesn't fit the rest's pattern in a color's depth, its columns or its rows, where it has enough detail to tell and isn't let off.
- Proved: a tile that isn't flagged is called like most of the picture exactly when it can tell its depth in some color and its repeats in some direction, and fits the rest's pattern wherever it can tell. So in each color whose depth it can tell, it has only levels that the rest's stretch makes, or has full depth as the rest does.
- Only tested: finding enlargement. That includes recognizing repeated pixels, telling whether two factors agree, and working out the rest's factor. Breaking ties is only tested too.

**Gaps**
- Proved: the levels that each tile of a band uses and skips are those that the rules above give for its pixels. Every tile votes with the levels that it's given, unless it's flat or flagged for that color's depth. The rest's used, skipped and unsettled levels follow from those votes, and a tile is flagged for gaps exactly when it goes against them as above.
- Proved: if no tile uses a level that another skips, no tile is flagged for gaps.
- Proved: comparing gaps takes no flag away, changes nothing that was found about depth or repeats, and leaves each tile that it doesn't flag counted as it was.
- Only tested: putting the bands' levels together and handing them to the vote, that only `--gaps` turns this on, and that the saved planes and manifest are the same with it.

**Regions**
- Proved: each flagged tile is in exactly one region, and no other tile is in any. Regions go from the largest to the smallest, and each one's bounds are the smallest that hold its tiles.
- Proved: each region has at least one finding. A finding's tiles, pixels, levels and lines are the totals of some of the region's own tiles, and each way in which a tile differs is counted once. A finding on gaps has just the region's tiles that are flagged in its way and color, their pixels, and the levels in which they go against the rest.
- Only tested: which tiles touch, and the order of a region's findings.

**The report**
- Proved: neither the printed nor the saved report has "genuine", "fake", "authentic", "forge", "tamper", "original" or "real", in any case or within a longer word. This rests on a check, on every run, that two kinds of number are written with digits alone. A verdict in other words wouldn't be noticed.
- Proved: the report's text is built with each finding of each region that it's given, with its counts of tiles and pixels. It ends with the same caveat every time.
- Proved: it's built with the lines on each color, the columns and the rows. Where those have a pattern, a caution is added to them exactly when it explains fewer than half of the tiles that aren't flat.
- Only tested: that all of that text is printed and saved, that no other line is a caution, what the caveat says, the report's other words and numbers, the map, and the alternating rows and columns.

**Your files**
- Proved: a file is only made by calls that refuse a name which is taken, and no other file is written to. `inspect` saves nothing until it has checked the folder, and saves the manifest after the report. That the check refuses a folder which isn't empty is only tested.
- Proved: no PGM or PPM header can crash the code that parses it, and nor can the rest of such a file, once it's in memory.
- Only tested: which files are accepted, that a large input is refused without being read whole, and that any other damage gets a message and not a crash. That includes a damaged manifest or plane: `join` has two readers for planes, and only the slower one, which it falls back on, is proved not to crash.
