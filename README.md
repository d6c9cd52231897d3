# bitplanes

`bitplanes` is a command for fact-checkers who are handed a supposed original, and want to know whether its parts have different histories. It finds regions that differ from the rest of the picture because their colors were stretched from fewer bits, because they were enlarged by repeating pixels or, if you ask, because their contrast was raised. It also splits the picture into *planes*, which are black-and-white pictures of one bit of one color each.

It reports counts, and never says whether a picture is genuine.

## A first run

Run these commands from the top of the project. They build the program, draw a picture that has a pasted part, and inspect it. Only the drawing needs Python.

    stet release -o out/bitplanes
    mkdir -p tmp
    python3 examples/pasted.py > tmp/pasted.pgm
    out/bitplanes inspect tmp/pasted.pgm --out tmp/pasted

This is the part of the report that matters:

    300 tiles of up to 32x32 pixels:
      40 flat, uninformative and never counted
      0 with too little detail to tell
      212 like most of the picture
      48 unlike it

    Most of the picture:
      gray: no sign of stretched depth
        212 of 260 informative tiles, 217088 pixels; 174 levels
      columns: no sign of repeated pixels
        260 of 260 informative tiles, 266240 pixels; 0 of 8060 neighboring pairs identical
      rows: no sign of repeated pixels
        260 of 260 informative tiles, 266240 pixels; 0 of 8060 neighboring pairs identical

    Region 1: 48 tiles within x 128 to 383, y 192 to 383
      gray: the low 2 bits are always 00, as if stretched from 6 bits
        48 tiles, 49152 pixels; 31 levels, 31 fit

- **The picture is judged in square tiles.** Here 40 of them are *flat*: they're the blank strip at the top, which is no evidence of anything.
- **"Most of the picture" is what the other tiles vote for.** Of the 260 that have enough detail to tell, 212 use all 8 bits, and none repeats its columns or rows. This page calls that *the rest*.
- **A region is a group of touching tiles that differ from the rest.** A *level* is a color's value, from 0 to 255. These 48 tiles have 31 different levels, and all 31 are multiples of 4, as they would be if this part came from a picture with only 6 bits. It's the part that the script pasted in. Positions count from 0 at the top left.

Now open tmp/pasted/map.png, where the region is orange and has its number. Then open tmp/pasted/planes/gray-0.png, where it's a black rectangle in the noise.

A region shows that a part was processed differently, and not why. Read [Limits](#limits) before you rely on one, or on there being none.

The planes lose nothing. `join` puts them together into the file that you gave, byte for byte:

    out/bitplanes join tmp/pasted --out tmp/again.pgm
    cmp tmp/pasted.pgm tmp/again.pgm

## Inspecting your own pictures

`inspect` reads binary PGM and PPM files, so convert other formats first, without resizing them. Give `-` as the file to read standard input.

| Option | What it does |
|-|-|
| `--out FOLDER` | It names the folder to fill, which has to be new or empty. |
| `--size 1920x1080` | It reads 8-bit pixels that have no header. |
| `--format rgba` | It says whether those pixels are `gray`, `rgb` or `rgba`. They're `rgb` if you don't say. |
| `--gaps` | It also [looks for raised contrast](#raised-contrast-with---gaps). |
| `--gray` | It [takes a black-and-white RGB picture as gray](#black-and-white-photos-with---gray). |

It prints the report, and saves these files:

| File | What it is |
|-|-|
| report.txt | This is a copy of the report. |
| map.png | This is the picture with its regions tinted and numbered. Flat tiles are hatched, and those with too little detail to tell are dotted. Tiles are orange if they differ in depth or gaps, blue if they differ in repeated pixels, and pink if they differ in both. |
| planes/red-0.png and so on | Each has one bit of one channel, and is white where that bit is set. Bit 0 is the lowest. |
| alternating/even-rows-odd-columns.png and so on | Each has every other row and column. Where pixels were doubled, the four look the same. |
| manifest.json | This is for `join`. It has the file's shape, header and SHA-256, and says whether it was taken as gray. It also has the hash's state after every 128 KB, so that `join` can check it on all cores. |

The exit code is 0 whatever was found, 1 for a picture or planes that can't be used, and 2 for a wrong command or a file that can't be read or written.

### Black-and-white photos, with `--gray`

Use `--gray` when a black-and-white photo comes as an RGB file. Without it, each finding on depth or gaps is given three times, which reads like three pieces of evidence, and there are 24 planes where 8 would do.

With it, you get the report, the map, the alternating pictures and the planes (gray-0.png to gray-7.png) that a PGM copy would. Only the report's first two lines differ: they say "rgb, taken as gray", and give your own file's SHA-256. `join` needs no option, and gives back your RGB file.

**Red, green and blue have to be equal in every pixel.** Gray planes couldn't recombine into a picture with any color, such as a tinted scan or one with a colored stamp. So that's refused with exit code 1 and the place of the first such pixel in reading order, and nothing is written. Inspect it without the option.

The option changes nothing for a picture that's already gray, and is a wrong command with `--format rgba`.

## What it looks for

Each tile is compared with the rest in each color's depth, in its columns and in its rows. It's *flagged* if it differs, and flagged tiles that touch at a side or a corner make a region. So in a picture that was enlarged as a whole, it's a part that wasn't enlarged that is flagged.

- **Stretched depth** means that a color has only the levels that a stretch from d bits makes, for d from 2 to 7, in one of four ways. Its low bits are constant, or they copy its high bits, or its levels are `u × 255 / (2^d − 1)` rounded to the nearest, or those rounded down. Every way can also make 0 and 255, so clipped shadows and highlights never count against a stretch. A tile shows the smallest depth that fits it, in every way that fits, and needs enough different levels for that to be unlikely by chance.
- **Repeated pixels** are whole columns or rows that repeat at regular intervals, as after enlargement by any factor from 1.2 to 7. Larger factors aren't looked for, since JPEG makes blocks of 8.
- **A tile is flat** if no pixel in it differs by more than 2, in any color, from the one beside or below it. That covers gentle gradients, which repeat pixels by nature.

A tile that doesn't fit the rest's depth is *let off* in a color if both of these are true:
- A stretch that it shows could have made that color in every tile that isn't flat.
- The rest's smaller depth, if it has one, could be chance. That's when (the tile's depth − the rest's depth) × (the rest's levels − 1) is less than 12, with the depth and levels that the report prints under "Most of the picture".

Unless it's flagged for something else, such a tile has "too little detail to tell".

### The caution

The tiles that have enough detail to vote may be few. If a color's pattern, the columns' or the rows' rests on fewer than half of the tiles that aren't flat, the report says so:

    gray: no sign of stretched depth
      48 of 50 informative tiles, 49152 pixels; 97 levels
      caution: this rests on only 48 of the 300 tiles that aren't flat

The caution changes neither the vote nor the flags, and the lines on gaps never get one. Where you see it, look in the map at the tiles that are neither marked nor tinted, as well as at the regions, since a paste may have won the vote.

### Raised contrast, with `--gaps`

Use `--gaps` when a part of a photo may have been pasted in and adjusted to match. Raising its contrast spreads its levels out, and leaves gaps between them that the rest doesn't have. The option only adds flags, and changes neither the planes nor what `join` gives.

Each color is judged alone, by these rules:
- A tile *uses* a level that at least 8 of its pixels have. A pixel isn't counted if it equals, in every color, the one to its left or the one above it in the same tile.
- A *gap* is a run of 1 to 15 levels that the tile doesn't have at all, with a level that it uses directly on each side. A tile with at least 4 gaps *skips* their levels.
- A flat tile uses and skips nothing, and nor does a tile in a color whose depth gets it flagged. One that's let off is judged like any other.
- The rest uses or skips a level if the tiles vote for that by at least three to one. Every tile votes, including the one being judged. Any other level that a tile uses or skips is *unsettled*, and is no evidence.
- A tile is flagged if it skips levels and at least 4 of its gaps each have a level that the rest uses, or if it uses at least 4 levels that the rest skips.

## Limits

**A pasted part can be missed.**
- The signs of stretched depth and of repeated pixels have to be exact, so lossy compression or smooth resizing can hide them.
- The part has to cover a whole tile.
- It can win the vote. It's then called like most of the picture, and untouched tiles may be flagged in its place. One that has half of the tiles that aren't flat, or more, can win with no caution.
- Where the rest has too few levels, a part with more bits can be let off. It takes 13 levels to be sure of finding a part with one more bit, 7 for two more and 5 for three more, and the rest has to win the vote.
- A part that was enlarged 8, 10 or 16 times has "too little detail to tell".
- A part that was enlarged twice, such as 1.5 times and then 2 times, can be missed.
- A part that was enlarged over 7 times in just one direction can be called like the rest.
- With `--gaps`, a curve that only squeezes levels leaves no gaps to find.
- With `--gaps`, a part can be missed as soon as it has over a quarter of the tiles at its levels, since those levels are then unsettled. If it has most of them, the others can be flagged in its place.

**A region can be false,** as the last line of every report says. The pixels can't settle these cases, so they're still flagged.
- Screenshots and drawings can show the signs innocently. Drawings and stills from video may show gaps too.
- Lossy compression can repeat pixels. An unedited JPEG of smooth color can get regions "as if enlarged about 2.0 times".
- Smooth shading can repeat pixels too, above all in a picture that was stretched as a whole.
- Other changes of contrast, and curves such as gamma, aren't recognized as a stretch. They can make a false region, or hide a real one.

**Some files need care.**
- `join` refuses a folder whose files are symbolic links, with exit code 2. Give it the folder that they point to, or a real copy.
- If a file of over 64 KB changes its size or modification time while it's being read, `inspect` fails with exit code 2, and saves no report or manifest. A change that keeps both, such as a write through a memory mapping, may not be noticed, and the report's SHA-256 may then not be that of the pixels which were examined. Piping the file in with `cat FILE |` avoids that, since a pipe is read once. `< FILE` doesn't.

## Time and memory

These figures are for a 24-megapixel RGB picture in a file, on four cores.

| Job | Time | Memory |
|-|-|-|
| `inspect` | about 50 ms, mostly for the SHA-256, and about the same with `--gray` | about 12 MB |
| `inspect --gaps` | about 0.13 s | about 25 MB, and at most 50 MB if neither side is over 40,000 pixels |
| `join` | about 25 ms | about 8 MB |
| `join`, of planes that an earlier version wrote | about 0.12 s | about 160 MB |

A file is handled in *bands*, which are strips of whole rows. A picture that comes through a pipe is held in memory, and so are planes that an earlier version wrote or that turn out to be damaged. The PNG files aren't compressed, so the folder is about 2.3 times the size of such a picture.

## What's proved, and what's only tested

What's *proved* holds for every input on which the code returns. What's *only tested* has been tried on some inputs. This table is the short account, and the sections below it say exactly where each proof stops.

| Subject | Proved | Only tested |
|-|-|-|
| [Planes](#planes) | Splitting pixels into planes and joining them loses nothing. `join` can't skip its check of the SHA-256. | The PNG files are written and read correctly. |
| [Tiles](#tiles) | A tile's levels and identical lines are those of its pixels, and a flat tile is never evidence. | Those tiles are the ones that get compared and shown. |
| [What differs](#what-differs) | Stretches are recognized, and a tile is flagged by how it fits the pattern that wins the vote. | Enlargement is recognized, and ties are broken correctly. |
| [Gaps](#gaps) | Tiles are flagged by the rules above, and no other flag is lost. | The bands' levels reach the vote. |
| [Regions](#regions) | Each flagged tile is in exactly one region, whose counts are of its own tiles. | The tiles of a region are those that touch. |
| [The report](#the-report) | It has none of seven words that would give a verdict. | Most of its wording, and the map, are right. |
| [Your files](#your-files) | No file is overwritten. | Damaged input gets a message and not a crash. Only parts of this are proved. |

A proof rules out a crash only where this page says so, and never rules out running out of memory. The proofs about reading a file assume that it doesn't change meanwhile, which `inspect` checks as [Limits](#limits) describes.

### Planes

These things are proved:
- For a picture or a band of any size and format, each plane has its bit of each pixel. Joining the planes, or copies of their rows, gives exactly those pixels.
- A file that's accepted is its header and then its pixels, with no byte left over, whether it's read whole or stays on the disk. Each row is in one band, and each band is read from its own rows.
- `join` leaves a file only if it has the SHA-256 in the manifest, which is checked on every run. The proof is that `join` can't skip that check, and that the hash's saved states, however they were made, can't get another file past it.
- The fast hash that `join` uses is equal to SHA-256's steps, as src/sha_standard.stet writes them out.

It's only tested that those steps agree with the standard library's SHA-256, which finishes the hash, and that `inspect` records the right SHA-256. Writing and reading the PNG files and putting the joined bands together are only tested too. So is that `join` accepts the right file, even if the saved states are wrong.

### Taking a picture as gray

These things are proved:
- An RGB picture is taken as gray only if red, green and blue are equal in every pixel, and one in which they are is never refused for color. Each band is then the one that its PGM copy has.
- Splitting such a picture or band into gray planes, joining them and putting each level in all three colors gives exactly its pixels. The check of the SHA-256 covers these folders too.

It's only tested that those bands give the PGM copy's report and files, that the manifest leads `join` to use three colors, that a refusal names the right pixel and writes nothing, and that only `--gray` turns this on.

### Tiles

These things are proved:
- A tile's levels, and which of its rows and columns repeat the one before, are those of its pixels.
- A tile is marked flat exactly when its pixels are. It's then never flagged, shows no pattern, has no vote on what's usual or on any level, and is in no finding's counts.
- Every band is measured, and its tiles land where the whole picture's would. That no band is missing when they're read is also checked on every run.

It's only tested that those tiles are the ones which get compared, and that the results reach the map and the report.

### What differs

These things are proved:
- The code knows just which levels each of the four ways makes from each depth, and which stretches a tile shows. Having 0 or 255 never adds to the levels that a stretch can't make.
- The rest's pattern is one that a tile shows, and no pattern that a tile shows gets more votes. It fits every tile on the winning side. For repeats, any two of those tiles agree on a factor.
- Apart from gaps, a tile is flagged exactly when it doesn't fit the rest's pattern in a color's depth, its columns or its rows, where it has enough detail to tell and isn't let off.
- A tile with a level that the rest's stretch can't make is flagged for depth, unless it's flat, has too few levels to tell that color's depth, or is let off. In letting it off, the rest's levels are those of just the tiles that show the rest's stretch.
- Say that each color of a picture was stretched in one way from one depth, with or without clipping. A tile is then flagged for depth only if a smaller depth fits one of its colors, or if the rest shows a smaller depth in one, with too many levels for the tile to be let off. This says nothing of flags for repeated pixels, which such a stretch can cause in a smooth picture.
- A tile that isn't flagged is called like most of the picture exactly when it can tell its depth in some color and its repeats in some direction, and fits the rest's pattern wherever it can tell. So in each color whose depth it can tell, it has only levels that the rest's stretch makes, or has full depth as the rest does.

Finding enlargement is only tested. That includes recognizing repeated pixels, telling whether two factors agree, and working out the rest's factor. Breaking ties is only tested too.

### Gaps

These things are proved:
- The levels that each tile of a band uses and skips are those that the rules above give for its pixels.
- Every tile votes with the levels that it's given, unless it's flat or flagged for that color's depth. The rest's used, skipped and unsettled levels follow from those votes, and a tile is flagged for gaps exactly when it goes against them as above.
- If no tile uses a level that another skips, no tile is flagged for gaps.
- Comparing gaps takes no flag away, changes nothing that was found about depth or repeats, and leaves each tile that it doesn't flag counted as it was.

Putting the bands' levels together and handing them to the vote is only tested. It's also only tested that nothing but `--gaps` turns this on, and that the saved planes and manifest are the same with it.

### Regions

These things are proved:
- Each flagged tile is in exactly one region, and no other tile is in any.
- Regions go from the largest to the smallest, and each one's bounds are the smallest that hold its tiles.
- Each region has at least one finding. A finding's tiles, pixels, levels and lines are the totals of some of the region's own tiles, and each way in which a tile differs is counted once.
- A finding on gaps has just the region's tiles that are flagged in its way and color, their pixels, and the levels in which they go against the rest.

Which tiles touch, and the order of a region's findings, are only tested.

### The report

These things are proved:
- Neither the printed nor the saved report has "genuine", "fake", "authentic", "forge", "tamper", "original" or "real", in any case or within a longer word. This rests on a check, on every run, that two kinds of number are written with digits alone. A verdict in other words wouldn't be noticed.
- The report's text is built with each finding of each region that it's given, with its counts of tiles and pixels. It ends with the same caveat every time.
- It's built with the lines on each color, the columns and the rows. Where those have a pattern, a caution is added to them exactly when it explains fewer than half of the tiles that aren't flat.

It's only tested that all of that text is printed and saved, and that no other line is a caution. What the caveat says, the report's other words and numbers, the map, and the alternating rows and columns are only tested too.

### Your files

These things are proved:
- A file is only made by calls that refuse a name which is taken, and no other file is written to.
- `inspect` saves nothing until it has checked the folder, and saves the manifest after the report.
- No PGM or PPM header can crash the code that parses it, and nor can the rest of such a file, once it's in memory.

It's only tested that the check refuses a folder which isn't empty, that the right files are accepted, that a large input is refused without being read whole, and that any other damage gets a message and not a crash. That includes a damaged manifest or plane: `join` has two readers for planes, and only the slower one, which it falls back on, is proved not to crash.

## Working on it

`stet prove` checks the proofs, and `stet test --scripts` runs the tests. Each module's tests are beside it in src/, the cases that check whole reports are in src/cases/, and the scripts in test/ run the built program. NOTES.md has the rules that must always hold, and the finer rules that this page leaves out.
