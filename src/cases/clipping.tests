// Stretched pictures whose darkest levels were clipped.
import server/scenarios
import ../main { with_tool }
import ./reports { inspect_row }
import ./swatches { clipped_to_27, clipped_to_31, clipped_with_2, odd_from_33, odd_from_41 }

test "a tile that's clipped at 0 fits the rest's constant bit" with scenarios {
  expected = """
    Picture: 96x4 gray
    SHA-256: 8c92886d5d417280b850e2782c0225a7f382d0a26d1fcc78f00651b0c37315fd

    3 tiles of up to 32x32 pixels:
      0 flat, uninformative and never counted
      0 with too little detail to tell
      3 like most of the picture
      0 unlike it

    Most of the picture:
      gray: the lowest bit is always 1, as if stretched from 7 bits
        3 of 3 informative tiles, 384 pixels; 37 levels, 37 fit
      columns: no sign of repeated pixels
        3 of 3 informative tiles, 384 pixels; 0 of 93 neighboring pairs identical
      rows: no tile is informative

    No region was found to differ from the rest.
    """

  with_tool(() => {
    expect inspect_row([odd_from_33, odd_from_41, clipped_to_31]).up_to_legend() == expected
  })
}

test "clipped tiles can be most of the picture" with scenarios {
  expected = """
    Picture: 96x4 gray
    SHA-256: f25c9cc12fa2dc063c170f5db6efbeae0b163516e70c6fd576cd42c67a8d0ecf

    3 tiles of up to 32x32 pixels:
      0 flat, uninformative and never counted
      0 with too little detail to tell
      3 like most of the picture
      0 unlike it

    Most of the picture:
      gray: the lowest bit is always 1, as if stretched from 7 bits
        3 of 3 informative tiles, 384 pixels; 33 levels, 33 fit
      columns: no sign of repeated pixels
        3 of 3 informative tiles, 384 pixels; 0 of 93 neighboring pairs identical
      rows: no tile is informative

    No region was found to differ from the rest.
    """

  with_tool(() => {
    expect inspect_row([clipped_to_31, clipped_to_27, odd_from_41]).up_to_legend() == expected
  })
}

test "a clipped tile with any other misfit is flagged" with scenarios {
  expected = """
    Picture: 128x4 gray
    SHA-256: 546ad01c50e86ab1166e1aa17eb121cc67e586edfe2ebcfa5de0cd88f8dd751a

    4 tiles of up to 32x32 pixels:
      0 flat, uninformative and never counted
      0 with too little detail to tell
      3 like most of the picture
      1 unlike it

    Most of the picture:
      gray: the lowest bit is always 1, as if stretched from 7 bits
        3 of 4 informative tiles, 384 pixels; 37 levels, 37 fit
      columns: no sign of repeated pixels
        4 of 4 informative tiles, 512 pixels; 0 of 124 neighboring pairs identical
      rows: no tile is informative

    Region 1: 1 tile within x 96 to 127, y 0 to 3
      gray: no sign of stretched depth
        1 tile, 128 pixels; 18 levels; the rest of the picture's pattern can't make 1 of them
    """

  with_tool(() => {
    expect inspect_row([odd_from_33, clipped_to_31, odd_from_41, clipped_with_2]).up_to_legend()
      == expected
  })
}
