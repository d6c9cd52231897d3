// Finding raised contrast, with `--gaps`.
import server/scenarios { CommandResult, read_file, run_command, write_file }
import ../main { saved, with_tool }
import ../samples
import ./reports { inspect_row, inspect_with }
import ./swatches {
  blue_comb, blue_full, combed, combed_columns_doubled, combed_higher, combed_rows_doubled, eleven,
  fourteen, gap_of_15, gap_of_16, green_comb, j_on_7, j_on_8, opaque_alpha, other_green_comb, row,
  seven_bits, sixteen, sixteen_higher, slope, stray_i, varied_alpha,
}

test "only --gaps finds a raised contrast, and it changes no plane or joined file" with scenarios {
  pixels = samples.collage("---^").pixels
  with_tool(() => {
    write_file("collage", pixels)
    without = run_command("inspect collage --size 128x32 --format gray -o without").stdout
    expect without.contains("No region was found") and not without.contains("gaps")

    result = run_command("inspect collage --size 128x32 --format gray --gaps -o out")
    expect result.exit_code == 0 and read_file("out/report.txt") == result.stdout
    expect result.stdout.contains("Region 1: 1 tile within x 96 to 127, y 0 to 31\n  gray gaps:")

    for name in List.filled_by(8, bit => "planes/gray-{bit}.png") + ["manifest.json"] {
      expect saved("out/" + name) == saved("without/" + name)
    }

    expect run_command("join out -o back") == CommandResult {} and saved("back") == pixels
  })
}

test "a tile that skips levels which the rest uses is found" with scenarios {
  expected = """
    4 tiles of up to 32x32 pixels:
      0 flat, uninformative and never counted
      0 with too little detail to tell
      3 like most of the picture
      1 unlike it

    Most of the picture:
      gray: no sign of stretched depth
        4 of 4 informative tiles, 512 pixels; 16 levels
      columns: no sign of repeated pixels
        4 of 4 informative tiles, 512 pixels; 0 of 124 neighboring pairs identical
      rows: no tile is informative
      gray gaps: levels used 16, skipped 0, unsettled 0

    Region 1: 1 tile within x 64 to 95, y 0 to 3
      gray gaps: skips levels that the rest uses
        1 tile, 128 pixels; 4 levels: 67 70 73 76
    """

  with_tool(() => {
    expect inspect_row([sixteen, sixteen, combed, sixteen], "--gaps").findings() == expected
  })
}

test "a tile that uses 4 levels which the rest skips is found, but not one that uses 3"
    with scenarios {
  expected = """
    8 tiles of up to 32x32 pixels:
      0 flat, uninformative and never counted
      0 with too little detail to tell
      7 like most of the picture
      1 unlike it

    Most of the picture:
      gray: no sign of stretched depth
        8 of 8 informative tiles, 1024 pixels; 14 levels
      columns: no sign of repeated pixels
        8 of 8 informative tiles, 1024 pixels; 0 of 248 neighboring pairs identical
      rows: no tile is informative
      gray gaps: levels used 10, skipped 4, unsettled 0

    Region 1: 1 tile within x 96 to 127, y 0 to 3
      gray gaps: uses levels that the rest skips
        1 tile, 128 pixels; 4 levels: 67 70 73 76
    """

  with_tool(() => {
    expect inspect_row([combed, combed, combed, fourteen, combed, combed, combed, eleven], "--gaps")
        .findings()
      == expected
  })
}

test "a gap has at most 15 levels, no pixel in it, and 8 on each side" with scenarios {
  expected = """
    11 tiles of up to 32x32 pixels:
      0 flat, uninformative and never counted
      0 with too little detail to tell
      9 like most of the picture
      2 unlike it

    Most of the picture:
      gray: no sign of stretched depth
        11 of 11 informative tiles, 1408 pixels; 18 levels
      columns: no sign of repeated pixels
        11 of 11 informative tiles, 1408 pixels; 0 of 341 neighboring pairs identical
      rows: no tile is informative
      gray gaps: levels used 18, skipped 7, unsettled 0

    Region 1: 1 tile within x 0 to 31, y 0 to 3
      gray gaps: skips levels that the rest uses
        1 tile, 128 pixels; 11 levels: 67 69 71 73 74 75 76 77 ...

    Region 2: 1 tile within x 224 to 255, y 0 to 3
      gray gaps: skips levels that the rest uses
        1 tile, 128 pixels; 4 levels: 67 69 71 73
    """

  with_tool(() => {
    expect inspect_row(
      [
        gap_of_15,
        sixteen,
        sixteen,
        gap_of_16,
        sixteen,
        j_on_7,
        sixteen,
        j_on_8,
        sixteen,
        sixteen,
        stray_i,
      ],
      "--gaps",
    ).findings() == expected
  })
}

test "a flat tile doesn't settle the levels that two tiles use and one skips" with scenarios {
  expected = """
    4 tiles of up to 32x32 pixels:
      1 flat, uninformative and never counted
      0 with too little detail to tell
      3 like most of the picture
      0 unlike it

    Most of the picture:
      gray: no sign of stretched depth
        3 of 3 informative tiles, 384 pixels; 16 levels
      columns: no sign of repeated pixels
        3 of 3 informative tiles, 384 pixels; 0 of 93 neighboring pairs identical
      rows: no tile is informative
      gray gaps: levels used 12, skipped 0, unsettled 4

    No region was found to differ from the rest.
    """

  with_tool(() => {
    expect inspect_row([sixteen, sixteen, slope, combed], "--gaps").findings() == expected
  })
}

test "gaps in levels that no tile uses make no region" with scenarios {
  expected = """
    5 tiles of up to 32x32 pixels:
      0 flat, uninformative and never counted
      0 with too little detail to tell
      5 like most of the picture
      0 unlike it

    Most of the picture:
      gray: no sign of stretched depth
        5 of 5 informative tiles, 640 pixels; 32 levels
      columns: no sign of repeated pixels
        5 of 5 informative tiles, 640 pixels; 0 of 155 neighboring pairs identical
      rows: no tile is informative
      gray gaps: levels used 32, skipped 7, unsettled 0

    No region was found to differ from the rest.
    """

  with_tool(() => {
    expect inspect_row(
      [combed, combed_higher, sixteen_higher, sixteen_higher, sixteen_higher],
      "--gaps",
    ).findings() == expected
  })
}

test "repeated pixels aren't counted toward using a level" with scenarios {
  expected = """
    5 tiles of up to 32x32 pixels:
      0 flat, uninformative and never counted
      0 with too little detail to tell
      4 like most of the picture
      1 unlike it

    Most of the picture:
      gray: no sign of stretched depth
        5 of 5 informative tiles, 640 pixels; 16 levels
      columns: no sign of repeated pixels
        4 of 5 informative tiles, 512 pixels; 0 of 124 neighboring pairs identical
      rows: no tile is informative
      gray gaps: levels used 16, skipped 0, unsettled 0

    Region 1: 1 tile within x 128 to 159, y 0 to 3
      columns: repeated regularly, as if enlarged about 2.0 times
        1 tile, 128 pixels; 16 of 31 neighboring pairs identical; 28 lines in 14 whole runs
    """

  with_tool(() => {
    expect inspect_row(
      [sixteen, sixteen, sixteen, combed_rows_doubled, combed_columns_doubled],
      "--gaps",
    ).findings() == expected
  })
}

test "a tile that's flagged for depth isn't flagged for gaps too" with scenarios {
  expected = """
    5 tiles of up to 32x32 pixels:
      0 flat, uninformative and never counted
      0 with too little detail to tell
      3 like most of the picture
      2 unlike it

    Most of the picture:
      gray: no sign of stretched depth
        4 of 5 informative tiles, 512 pixels; 16 levels
      columns: no sign of repeated pixels
        5 of 5 informative tiles, 640 pixels; 0 of 155 neighboring pairs identical
      rows: no tile is informative
      gray gaps: levels used 16, skipped 0, unsettled 0

    Region 1: 2 tiles within x 96 to 159, y 0 to 3
      gray: the lowest bit copies the highest, as if stretched from 7 bits
        1 tile, 128 pixels; 13 levels, 13 fit
      gray gaps: skips levels that the rest uses
        1 tile, 128 pixels; 4 levels: 67 70 73 76
    """

  with_tool(() => {
    expect inspect_row([sixteen, sixteen, sixteen, seven_bits, combed], "--gaps").findings()
      == expected
  })
}

test "each color's gaps are judged alone, and alpha's aren't" with scenarios {
  expected = """
    4 tiles of up to 32x32 pixels:
      0 flat, uninformative and never counted
      0 with too little detail to tell
      3 like most of the picture
      1 unlike it

    Most of the picture:
      red: no sign of stretched depth
        4 of 4 informative tiles, 512 pixels; 16 levels
      green: no sign of stretched depth
        4 of 4 informative tiles, 512 pixels; 20 levels
      blue: no sign of stretched depth
        4 of 4 informative tiles, 512 pixels; 16 levels
      columns: no sign of repeated pixels
        4 of 4 informative tiles, 512 pixels; 0 of 124 neighboring pairs identical
      rows: no tile is informative
      red gaps: levels used 16, skipped 0, unsettled 0
      green gaps: levels used 14, skipped 6, unsettled 0
      blue gaps: levels used 16, skipped 0, unsettled 0

    Region 1: 1 tile within x 96 to 127, y 0 to 3
      green gaps: skips levels that the rest uses
        1 tile, 128 pixels; 5 levels: 69 72 75 78 81
      green gaps: uses levels that the rest skips
        1 tile, 128 pixels; 6 levels: 67 70 73 76 79 82
      blue gaps: skips levels that the rest uses
        1 tile, 128 pixels; 9 levels: 99 100 102 103 105 106 108 109 ...
    """

  channels = samples.interleaved(:rgba, [
    row([sixteen, sixteen, sixteen, sixteen]),
    row([green_comb, green_comb, green_comb, other_green_comb]),
    row([blue_full, blue_full, blue_full, blue_comb]),
    row([opaque_alpha, opaque_alpha, opaque_alpha, varied_alpha]),
  ])

  with_tool(() => {
    expect inspect_with("- --size 128x4 --format rgba --gaps --out out", channels.pixels).findings()
      == expected
  })
}
