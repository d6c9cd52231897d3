// Parts with more bits than the rest, which are let off if the rest's depth could be chance.
import server/scenarios { write_file }
import ../main { with_tool }
import ../samples
import ./reports { inspect_row, inspect_with }
import ./swatches { five_sixteens, repeating, row, six_eights, six_sixteens }

test "a pasted part with more bits is found" with scenarios {
  expected = """
    3 tiles of up to 32x32 pixels:
      0 flat, uninformative and never counted
      0 with too little detail to tell
      2 like most of the picture
      1 unlike it

    Most of the picture:
      gray: the low 4 bits are always 0000, as if stretched from 4 bits
        2 of 3 informative tiles, 64 pixels; 6 levels, 6 fit
      columns: no sign of repeated pixels
        3 of 3 informative tiles, 96 pixels; 0 of 93 neighboring pairs identical
      rows: no tile is informative

    Region 1: 1 tile within x 64 to 95, y 0 to 0
      gray: the lowest bit copies the highest, as if stretched from 7 bits
        1 tile, 32 pixels; 13 levels, 13 fit; the rest of the picture's pattern can't make 12 of them
    """

  with_tool(() => {
    expect inspect_row([repeating(" 0@P`p"), repeating(" 0@P`p"), repeating("BDFHJLNPRTVXZ")])
        .findings()
      == expected
  })
}

test "a part with more bits is found where the low bits are ones" with scenarios {
  expected = """
    3 tiles of up to 32x32 pixels:
      0 flat, uninformative and never counted
      0 with too little detail to tell
      2 like most of the picture
      1 unlike it

    Most of the picture:
      gray: the low 3 bits are always 111, as if stretched from 5 bits
        2 of 3 informative tiles, 64 pixels; 7 levels, 7 fit
      columns: no sign of repeated pixels
        3 of 3 informative tiles, 96 pixels; 0 of 93 neighboring pairs identical
      rows: no tile is informative

    Region 1: 1 tile within x 32 to 63, y 0 to 0
      gray: the lowest bit is always 1, as if stretched from 7 bits
        1 tile, 32 pixels; 13 levels, 13 fit; the rest of the picture's pattern can't make 10 of them
    """

  with_tool(() => {
    expect inspect_row([repeating("'/7?GOW"), repeating("ACEGIKMOQSUWY"), repeating("'/7?GOW")])
        .findings()
      == expected
  })
}

test "13 levels in the rest's tiles together flag a part with one more bit" with scenarios {
  expected = """
    3 tiles of up to 32x32 pixels:
      0 flat, uninformative and never counted
      0 with too little detail to tell
      2 like most of the picture
      1 unlike it

    Most of the picture:
      gray: the low 2 bits are always 00, as if stretched from 6 bits
        2 of 3 informative tiles, 64 pixels; 13 levels, 13 fit
      columns: no sign of repeated pixels
        3 of 3 informative tiles, 96 pixels; 0 of 93 neighboring pairs identical
      rows: no tile is informative

    Region 1: 1 tile within x 64 to 95, y 0 to 0
      gray: the lowest bit copies the highest, as if stretched from 7 bits
        1 tile, 32 pixels; 13 levels, 13 fit; the rest of the picture's pattern can't make 7 of them
    """

  with_tool(() => {
    expect inspect_row([repeating("(,048<@"), repeating("@DHLPTX"), repeating("BDFHJLNPRTVXZ")])
        .findings()
      == expected
  })
}

test "12 levels in the rest don't" with scenarios {
  expected = """
    3 tiles of up to 32x32 pixels:
      0 flat, uninformative and never counted
      1 with too little detail to tell
      2 like most of the picture
      0 unlike it

    Most of the picture:
      gray: the low 2 bits are always 00, as if stretched from 6 bits
        2 of 3 informative tiles, 64 pixels; 12 levels, 12 fit
      columns: no sign of repeated pixels
        3 of 3 informative tiles, 96 pixels; 0 of 93 neighboring pairs identical
      rows: no tile is informative

    No region was found to differ from the rest.
    """

  with_tool(() => {
    expect inspect_row([repeating("(,048<@"), repeating("<@DHLPT"), repeating("BDFHJLNPRTVXZ")])
        .findings()
      == expected
  })
}

test "a tile that's let off has too little detail to tell" with scenarios {
  expected = """
    Picture: 128x4 gray
    SHA-256: ae580927b595495015648b87b678b8dec4fdae06ee824a5a60f5352a00e95f38

    4 tiles of up to 32x32 pixels:
      0 flat, uninformative and never counted
      1 with too little detail to tell
      3 like most of the picture
      0 unlike it

    Most of the picture:
      gray: the low 4 bits are always 0000, as if stretched from 4 bits
        3 of 4 informative tiles, 384 pixels; 6 levels, 6 fit
      columns: no sign of repeated pixels
        4 of 4 informative tiles, 512 pixels; 0 of 124 neighboring pairs identical
      rows: no tile is informative

    No region was found to differ from the rest.
    """

  with_tool(() => {
    expect inspect_row([six_sixteens, five_sixteens, six_sixteens, six_eights]).up_to_legend()
      == expected
  })
}

test "a flat tile and an unclear one add no levels to the rest" with scenarios {
  expected = """
    5 tiles of up to 32x32 pixels:
      1 flat, uninformative and never counted
      2 with too little detail to tell
      2 like most of the picture
      0 unlike it

    Most of the picture:
      gray: the low 2 bits are always 00, as if stretched from 6 bits
        2 of 3 informative tiles, 64 pixels; 12 levels, 12 fit
      columns: no sign of repeated pixels
        4 of 4 informative tiles, 128 pixels; 0 of 124 neighboring pairs identical
      rows: no tile is informative

    No region was found to differ from the rest.
    """

  with_tool(() => {
    expect inspect_row([
      repeating("(,048<@"),
      repeating("<@DHLPT"),
      repeating("BDFHJLNPRTVXZ"),
      repeating("d"),
      repeating("hpl"),
    ]).findings() == expected
  })
}

test "a tile with another pattern adds no levels to the rest" with scenarios {
  expected = """
    4 tiles of up to 32x32 pixels:
      0 flat, uninformative and never counted
      0 with too little detail to tell
      2 like most of the picture
      2 unlike it

    Most of the picture:
      gray: the low 4 bits are always 0000, as if stretched from 4 bits
        2 of 4 informative tiles, 64 pixels; 6 levels, 6 fit
      columns: no sign of repeated pixels
        4 of 4 informative tiles, 128 pixels; 0 of 124 neighboring pairs identical
      rows: no tile is informative

    Region 1: 2 tiles within x 64 to 127, y 0 to 0
      gray: the low 2 bits are always 00, as if stretched from 6 bits
        1 tile, 32 pixels; 7 levels, 7 fit; the rest of the picture's pattern can't make 5 of them
      gray: the lowest bit copies the highest, as if stretched from 7 bits
        1 tile, 32 pixels; 13 levels, 13 fit; the rest of the picture's pattern can't make 12 of them
    """

  with_tool(() => {
    expect inspect_row([
      repeating(" 0@P`p"),
      repeating(" 0@P`p"),
      repeating("@DHLPTX"),
      repeating("BDFHJLNPRTVXZ"),
    ]).findings() == expected
  })
}

test "each color's own levels decide whether more bits are flagged" with scenarios {
  expected = """
    3 tiles of up to 32x32 pixels:
      0 flat, uninformative and never counted
      0 with too little detail to tell
      2 like most of the picture
      1 unlike it

    Most of the picture:
      red: the low 4 bits are always 0000, as if stretched from 4 bits
        2 of 3 informative tiles, 64 pixels; 5 levels, 5 fit
      green: the low 4 bits are always 0000, as if stretched from 4 bits
        2 of 3 informative tiles, 64 pixels; 4 levels, 4 fit
      blue: no sign of stretched depth
        3 of 3 informative tiles, 96 pixels; 12 levels
      columns: no sign of repeated pixels
        3 of 3 informative tiles, 96 pixels; 0 of 93 neighboring pairs identical
      rows: no tile is informative

    Region 1: 1 tile within x 64 to 95, y 0 to 0
      red: the lowest bit copies the highest, as if stretched from 7 bits
        1 tile, 32 pixels; 13 levels, 13 fit; the rest of the picture's pattern can't make 12 of them
    """

  seven_bit = repeating("BDFHJLNPRTVXZ")
  colors = samples.interleaved(:rgb, [
    row([repeating("0@P`p"), repeating("0@P`p"), seven_bit]),
    row([repeating("0@P`"), repeating("0@P`"), seven_bit]),
    row(List.filled(3, repeating("abcdefghijkl"))),
  ])

  with_tool(() => {
    write_file("in.ppm", samples.netpbm(colors))
    expect inspect_with("in.ppm --out out").findings() == expected
  })
}
