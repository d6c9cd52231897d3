// How the tiles that differ are put together as regions.
import server/scenarios { write_file }
import ../main { with_tool }
import ./reports { inspect_row, inspect_with }
import ./swatches { tall_combed_doubled, tall_six_bits_doubled, tall_sixteen }

// 5 by 2 tiles, which the right and bottom edges cut. The first and fourth tiles of the top row
// have six bits, and so does the last of the bottom row.
const cut_tiles: [u8] = embed "cut_tiles.pgm"

// Four tiles. All but the second were enlarged 1.5 times across and 2 times down.
const enlarged: [u8] = embed "enlarged.pgm"

test "tiles that touch at a corner are one region, which the picture's edges cut" with scenarios {
  expected = """
    Picture: 148x36 gray
    SHA-256: 3f391885fb5e8a9bafca79584a1db13b23f53c6a7647874058597854bc699270

    10 tiles of up to 32x32 pixels:
      0 flat, uninformative and never counted
      0 with too little detail to tell
      7 like most of the picture
      3 unlike it

    Most of the picture:
      gray: no sign of stretched depth
        7 of 10 informative tiles, 3200 pixels; 26 levels
      columns: no sign of repeated pixels
        10 of 10 informative tiles, 5328 pixels; 0 of 286 neighboring pairs identical
      rows: no sign of repeated pixels
        5 of 5 informative tiles, 4736 pixels; 0 of 155 neighboring pairs identical

    Region 1: 2 tiles within x 96 to 147, y 0 to 35
      gray: the low 2 bits are always 00, as if stretched from 6 bits
        2 tiles, 1104 pixels; 15 levels, 15 fit

    Region 2: 1 tile within x 0 to 31, y 0 to 31
      gray: the low 2 bits are always 00, as if stretched from 6 bits
        1 tile, 1024 pixels; 15 levels, 15 fit
    """

  with_tool(() => {
    write_file("in.pgm", cut_tiles)
    expect inspect_with("in.pgm --out out").up_to_legend() == expected
  })
}

test "in a picture that was enlarged, the region is the part that wasn't" with scenarios {
  expected = """
    Picture: 128x16 gray
    SHA-256: 82706b317167af2e72fd24841b56251b7771fa92b72f962ac6d30902bee897b0

    4 tiles of up to 32x32 pixels:
      0 flat, uninformative and never counted
      0 with too little detail to tell
      3 like most of the picture
      1 unlike it

    Most of the picture:
      gray: no sign of stretched depth
        4 of 4 informative tiles, 2048 pixels; 46 levels
      columns: repeated regularly, as if enlarged about 1.5 times
        3 of 4 informative tiles, 1536 pixels; 33 of 93 neighboring pairs identical; 84 lines in 57 whole runs
      rows: repeated regularly, as if enlarged about 2.0 times
        3 of 4 informative tiles, 1536 pixels; 24 of 45 neighboring pairs identical; 36 lines in 18 whole runs

    Region 1: 1 tile within x 32 to 63, y 0 to 15
      columns: no sign of repeated pixels
        1 tile, 512 pixels; 0 of 31 neighboring pairs identical
      rows: no sign of repeated pixels
        1 tile, 512 pixels; 0 of 15 neighboring pairs identical
    """

  with_tool(() => {
    write_file("in.pgm", enlarged)
    expect inspect_with("in.pgm --out out").up_to_legend() == expected
  })
}

test "a tile that differs in two ways has a finding for each" with scenarios {
  expected = """
    Picture: 160x8 gray
    SHA-256: 34be1662956df6fb4acfecb3a61c3bef0f001f235b01905be5b408c94a12750f

    5 tiles of up to 32x32 pixels:
      0 flat, uninformative and never counted
      0 with too little detail to tell
      3 like most of the picture
      2 unlike it

    Most of the picture:
      gray: no sign of stretched depth
        4 of 5 informative tiles, 1024 pixels; 16 levels
      columns: no sign of repeated pixels
        3 of 5 informative tiles, 768 pixels; 0 of 93 neighboring pairs identical
      rows: no tile is informative
      gray gaps: levels used 16, skipped 0, unsettled 0

    Region 1: 1 tile within x 0 to 31, y 0 to 7
      gray: the low 2 bits are always 00, as if stretched from 6 bits
        1 tile, 256 pixels; 15 levels, 15 fit
      columns: repeated regularly, as if enlarged about 2.0 times
        1 tile, 256 pixels; 16 of 31 neighboring pairs identical; 28 lines in 14 whole runs

    Region 2: 1 tile within x 128 to 159, y 0 to 7
      columns: repeated regularly, as if enlarged about 2.0 times
        1 tile, 256 pixels; 16 of 31 neighboring pairs identical; 28 lines in 14 whole runs
      gray gaps: skips levels that the rest uses
        1 tile, 256 pixels; 4 levels: 67 70 73 76
    """

  tiles = [tall_six_bits_doubled, tall_sixteen, tall_sixteen, tall_sixteen, tall_combed_doubled]
  with_tool(() => {
    expect inspect_row(tiles, "--gaps").up_to_legend() == expected
  })
}

test "a single pixel is a flat tile, and makes no region" with scenarios {
  expected = """
    Picture: 1x1 gray
    SHA-256: e2aee197117d3d3f530ce10c8a67d75e4d5b98e2326f177419cb7217eaa42340

    1 tile of up to 32x32 pixels:
      1 flat, uninformative and never counted
      0 with too little detail to tell
      0 like most of the picture
      0 unlike it

    Most of the picture:
      gray: no tile is informative
      columns: no tile is informative
      rows: no tile is informative

    No region was found to differ from the rest.

    In map.png, flat tiles are hatched, and those with too little detail are dotted. Tiles are orange
    if they differ in depth, blue if they differ in repeated pixels, and pink if they differ in both.

    These are signs of how pixels were processed, and not a verdict on the picture. Screenshots,
    drawings and ordinary editing leave them too, and lossy compression or smooth resizing erases them.
    Lossy compression, smooth shading or more contrast can also make regions where nothing was pasted.

    """

  with_tool(() => {
    write_file("in.pgm", "P5 1 1 255\nx")
    expect inspect_with("in.pgm --out out").text == expected
  })
}
