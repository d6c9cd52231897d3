# bitplanes

Separates a picture into single-bit layers, and finds regions that show signs of stretched color depth or of enlargement by repeated pixels. It reports counts, and never says whether a picture is genuine.

## Running it

Build it with `stet release -o out/bitplanes`. It reads binary PGM and PPM files, and 8-bit `gray`, `rgb` or `rgba` pixels with no header. `-` is standard input.

    out/bitplanes inspect photo.ppm --out photo
    out/bitplanes inspect frame.raw --size 1920x1080 --format rgba --out frame
    out/bitplanes join photo --out again.ppm

`inspect` prints its report, and fills a new or empty folder:

| File | What it is |
|-|-|
| report.txt | What most of the picture shows, and each region that differs, with its counts |
| map.png | The picture with those regions tinted and numbered, and flat tiles hatched |
| planes/red-0.png and so on | One bit of one channel, white where it's set. Bit 0 is the lowest |
| alternating/even-rows-odd-columns.png and so on | Every other row and column. Where pixels were doubled, the four look the same |
| manifest.json | The file's shape, header and SHA-256, for `join`. It also has the hash's state after every 128 KB, so that `join` can check it on all cores |

`join` recombines the planes into the original file, byte for byte. The exit code is 0 whatever was found, 1 for a picture or planes that can't be used, and 2 for a wrong command or a file that can't be read or written.

On four cores, a 24-megapixel RGB picture takes about 50 ms and 12 MB to inspect, most of that time being its SHA-256, and 25 ms and 8 MB to join. A file is handled a band of rows at a time, but one that comes through a pipe is held in memory. So are planes that an earlier version wrote, which take about 0.12 s and 160 MB to join. The PNG files aren't compressed, so the folder is about 2.3 times the size of such a picture.

## What it looks for

Each tile of 32x32 pixels is compared with what most informative tiles show, in each color's depth, in its columns and in its rows. Differing tiles that touch make a region. A tile doesn't differ in a color's depth if the stretch that it shows could have made that color in every tile that isn't flat.

- **Stretched depth:** a color has only the levels that a stretch from d bits makes, for d from 2 to 7, in one of four ways. Its low bits are constant, or they copy its high bits, or its levels are `u × 255 / (2^d − 1)` rounded to the nearest, or those rounded down. A tile shows the smallest depth that fits it, in every way that fits, and needs enough different levels for that to be unlikely by chance.
- **Repeated pixels:** whole columns or rows repeat at regular intervals, as after enlargement by any factor from 1.2 to 7. Blocks of 8 are left out, since JPEG makes them.
- **Flat tiles,** in which no neighboring pixels differ by more than 2, are marked as uninformative.

Both signs have to be exact. So lossy compression or smooth resizing can hide them, and a pasted part has to cover a whole tile. Screenshots and drawings can show them innocently. Other curves, such as gamma or contrast, aren't recognized, and can hide a region or make a false one.

## What's proved, and what isn't

Proved:
- A tile that was measured as flat is marked flat, shows no pattern and is never flagged.
- A tile is flagged exactly when one of its comparisons says that it differs. Each flagged tile is in exactly one region, and no other tile is in any.
- A tile doesn't differ in a color's depth if a stretch that it shows fits that color in every tile that isn't flat. Which levels a stretch makes, and which stretches a tile shows, are only tested.
- The vector code that splits 64 samples into planes is undone by the code that joins them.
- Reading a PGM or PPM file's header can't crash. Nor can reading a whole file from memory, and one that's accepted keeps every byte. Reading a file of over 64 KB from the disk, a part at a time, is only tested.
- `inspect` saves nothing until its check of the folder has passed.
- The report ends by saying that it isn't a verdict.

Checked on every run: `join` leaves a file only if it has the SHA-256 that `inspect` recorded. Where it joins in bands, it's proved that the file gets its name only after that check has passed. The hash and the check themselves are only tested.

Only tested: cutting a picture into bands and putting their results together, splitting and joining whole pictures, the alternating rows and columns, measuring tiles, recognizing the signs, choosing the usual pattern and comparing a tile with it, which files are accepted, which tiles touch, the counts and the rest of the report's wording, the map, the PNG files, and that no file is overwritten. The vector code is compared with plain loops, and the reading of depth with a slow model. That a picture stretched in one way has only tiles of a smaller depth flagged for depth is tested on drawn pictures, in all four ways.
