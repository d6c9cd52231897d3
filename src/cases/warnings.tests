// The cautions, the legend and the caveat that ends every report.
import server/scenarios { read_file, run_command, write_file }
import ../main { with_tool }
import ../samples { History }
import ./reports { inspect_row }
import ./swatches {
  blank, doubled_from_40, eights_from_32, eights_from_40, eights_from_48, eights_from_56,
  five_eights, twenty_from_60, twenty_from_62, twenty_from_70, uneven_from_40, uneven_from_43,
  uneven_from_46,
}

test "a pattern that rests on under half of the tiles gets a caution" with scenarios {
  expected = """
    Picture: 224x4 gray
    SHA-256: 5d023df3d9a9b3278bdad0a29c9f3ea47c3c2ed08c0a4a3a8ebcee6fcac794ae

    7 tiles of up to 32x32 pixels:
      0 flat, uninformative and never counted
      4 with too little detail to tell
      2 like most of the picture
      1 unlike it

    Most of the picture:
      gray: no sign of stretched depth
        2 of 3 informative tiles, 256 pixels; 30 levels
        caution: this rests on only 2 of the 7 tiles that aren't flat
      columns: no sign of repeated pixels
        7 of 7 informative tiles, 896 pixels; 0 of 217 neighboring pairs identical
      rows: no tile is informative

    Region 1: 1 tile within x 192 to 223, y 0 to 3
      gray: the low 3 bits are always 000, as if stretched from 5 bits
        1 tile, 128 pixels; 5 levels, 5 fit
    """

  with_tool(() => {
    expect inspect_row([
      eights_from_32,
      eights_from_40,
      twenty_from_60,
      twenty_from_70,
      eights_from_48,
      eights_from_56,
      five_eights,
    ]).up_to_legend() == expected
  })
}

test "one that rests on exactly half of those that aren't flat gets none" with scenarios {
  expected = """
    Picture: 192x4 gray
    SHA-256: 55e948a6a1f505b9b5a57438acaaeb06db9d38c6e9335aed8a86747f64221d95

    6 tiles of up to 32x32 pixels:
      2 flat, uninformative and never counted
      2 with too little detail to tell
      2 like most of the picture
      0 unlike it

    Most of the picture:
      gray: no sign of stretched depth
        2 of 2 informative tiles, 256 pixels; 30 levels
      columns: no sign of repeated pixels
        4 of 4 informative tiles, 512 pixels; 0 of 124 neighboring pairs identical
      rows: no tile is informative

    No region was found to differ from the rest.
    """

  with_tool(() => {
    expect inspect_row([
      blank,
      twenty_from_60,
      eights_from_32,
      eights_from_40,
      twenty_from_70,
      blank,
    ]).up_to_legend() == expected
  })
}

test "with --gaps, the legend names gaps too, and the line on gaps gets no caution" with scenarios {
  expected = """
    Picture: 192x4 gray
    SHA-256: cf3e33e6a0e0aad208ddae5f3d29bd5c44d928c9d529b9abb8b54d9836b99677

    6 tiles of up to 32x32 pixels:
      0 flat, uninformative and never counted
      3 with too little detail to tell
      2 like most of the picture
      1 unlike it

    Most of the picture:
      gray: no sign of stretched depth
        6 of 6 informative tiles, 768 pixels; 37 levels
      columns: no sign of repeated pixels
        2 of 3 informative tiles, 256 pixels; 0 of 62 neighboring pairs identical
        caution: this rests on only 2 of the 6 tiles that aren't flat
      rows: no tile is informative
      gray gaps: levels used 0, skipped 0, unsettled 0

    Region 1: 1 tile within x 128 to 159, y 0 to 3
      columns: repeated regularly, as if enlarged about 2.0 times
        1 tile, 128 pixels; 16 of 31 neighboring pairs identical; 28 lines in 14 whole runs

    In map.png, flat tiles are hatched, and those with too little detail are dotted. Tiles are orange
    if they differ in depth or gaps, blue if they differ in repeated pixels, and pink if they differ in both.

    These are signs of how pixels were processed, and not a verdict on the picture. Screenshots,
    drawings and ordinary editing leave them too, and lossy compression or smooth resizing erases them.
    Lossy compression, smooth shading or more contrast can also make regions where nothing was pasted.

    """

  with_tool(() => {
    expect inspect_row(
      [
        twenty_from_60,
        uneven_from_40,
        twenty_from_62,
        uneven_from_43,
        doubled_from_40,
        uneven_from_46,
      ],
      "--gaps",
    ).text == expected
  })
}

test "whatever the picture and the options, a report ends by warning both ways" (
  histories: [History; 4],
  finds_gaps: Bool,
  is_taken_as_gray: Bool,
) with scenarios {
  ending = """
    lossy compression or smooth resizing erases them.
    Lossy compression, smooth shading or more contrast can also make regions where nothing was pasted.

    """

  levels = samples.collage(samples.plan_of(histories))
  options =
    "{if finds_gaps { " --gaps" } else { "" }}{if is_taken_as_gray { " --gray" } else { "" }}"
  with_tool(() => {
    write_file("photo", samples.in_rgb(levels).pixels)
    printed = run_command("inspect photo --size 128x32{options} -o out").stdout
    expect printed.ends_with(ending) and read_file("out/report.txt") == printed
  })
}
