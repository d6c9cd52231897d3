// The ways to stretch a color, and the parts that were stretched in another way than the rest.
import server/scenarios
import ../main { with_tool }
import ./reports { inspect_row }
import ./swatches { repeating }

test "tiles that were all scaled and rounded don't differ" with scenarios {
  expected = """
    3 tiles of up to 32x32 pixels:
      0 flat, uninformative and never counted
      0 with too little detail to tell
      3 like most of the picture
      0 unlike it

    Most of the picture:
      gray: the levels are scaled and rounded, as if stretched from 5 bits
        3 of 3 informative tiles, 96 pixels; 9 levels, 9 fit
      columns: no sign of repeated pixels
        3 of 3 informative tiles, 96 pixels; 0 of 93 neighboring pairs identical
      rows: no tile is informative

    No region was found to differ from the rest.
    """

  with_tool(() => {
    expect inspect_row([repeating("BJRZck"), repeating("BJRZck"), repeating(")1:BJR")]).findings()
      == expected
  })
}

test "tiles that were all scaled and rounded down don't differ" with scenarios {
  expected = """
    5 tiles of up to 32x32 pixels:
      0 flat, uninformative and never counted
      0 with too little detail to tell
      5 like most of the picture
      0 unlike it

    Most of the picture:
      gray: the levels are scaled and rounded down, as if stretched from 5 bits
        5 of 5 informative tiles, 160 pixels; 11 levels, 11 fit
      columns: no sign of repeated pixels
        5 of 5 informative tiles, 160 pixels; 0 of 155 neighboring pairs identical
      rows: no tile is informative

    No region was found to differ from the rest.
    """

  with_tool(() => {
    expect inspect_row([
      repeating("19AJR"),
      repeating("RZbjs"),
      repeating(")19AJRZb"),
      repeating(")1JRZs\{"),
      repeating(")1JRZs\{"),
    ]).findings() == expected
  })
}

test "a picture that was rounded from 6 bits has no region" with scenarios {
  expected = """
    3 tiles of up to 32x32 pixels:
      0 flat, uninformative and never counted
      0 with too little detail to tell
      3 like most of the picture
      0 unlike it

    Most of the picture:
      gray: the levels are scaled and rounded, as if stretched from 6 bits
        3 of 3 informative tiles, 96 pixels; 15 levels, 15 fit
      columns: no sign of repeated pixels
        3 of 3 informative tiles, 96 pixels; 0 of 93 neighboring pairs identical
      rows: no tile is informative

    No region was found to differ from the rest.
    """

  with_tool(() => {
    expect inspect_row([repeating("AEIMQUY]"), repeating("AEIMQUY]"), repeating("$(-159=A")])
        .findings()
      == expected
  })
}

test "a pasted part that was rounded down is found" with scenarios {
  expected = """
    3 tiles of up to 32x32 pixels:
      0 flat, uninformative and never counted
      0 with too little detail to tell
      2 like most of the picture
      1 unlike it

    Most of the picture:
      gray: no sign of stretched depth
        2 of 3 informative tiles, 64 pixels; 12 levels
      columns: no sign of repeated pixels
        3 of 3 informative tiles, 96 pixels; 0 of 93 neighboring pairs identical
      rows: no tile is informative

    Region 1: 1 tile within x 64 to 95, y 0 to 0
      gray: the levels are scaled and rounded down, as if stretched from 5 bits
        1 tile, 32 pixels; 6 levels, 6 fit
    """

  with_tool(() => {
    expect inspect_row([repeating("abcdefghijkl"), repeating("abcdefghijkl"), repeating("19AJRZ")])
        .findings()
      == expected
  })
}

test "an untouched part is counted against the rounding that the rest has" with scenarios {
  expected = """
    4 tiles of up to 32x32 pixels:
      0 flat, uninformative and never counted
      0 with too little detail to tell
      3 like most of the picture
      1 unlike it

    Most of the picture:
      gray: the levels are scaled and rounded, as if stretched from 5 bits
        3 of 4 informative tiles, 96 pixels; 9 levels, 9 fit
      columns: no sign of repeated pixels
        4 of 4 informative tiles, 128 pixels; 0 of 124 neighboring pairs identical
      rows: no tile is informative

    Region 1: 1 tile within x 96 to 127, y 0 to 0
      gray: no sign of stretched depth
        1 tile, 32 pixels; 12 levels; the rest of the picture's pattern can't make 10 of them
    """

  with_tool(() => {
    expect inspect_row([
      repeating("BJRZck"),
      repeating(")1:BJR"),
      repeating(")1:BJR"),
      repeating("ABCDEFGHIJKL"),
    ]).findings() == expected
  })
}

test "copied bits differ from a rounding that can't make their levels" with scenarios {
  expected = """
    3 tiles of up to 32x32 pixels:
      0 flat, uninformative and never counted
      0 with too little detail to tell
      2 like most of the picture
      1 unlike it

    Most of the picture:
      gray: the levels are scaled and rounded, as if stretched from 5 bits
        2 of 3 informative tiles, 64 pixels; 6 levels, 6 fit
      columns: no sign of repeated pixels
        3 of 3 informative tiles, 96 pixels; 0 of 93 neighboring pairs identical
      rows: no tile is informative

    Region 1: 1 tile within x 64 to 95, y 0 to 0
      gray: the low 3 bits copy the high bits, as if stretched from 5 bits
        1 tile, 32 pixels; 6 levels, 6 fit; the rest of the picture's pattern can't make 1 of them
    """

  with_tool(() => {
    expect inspect_row([repeating(")1:BJR"), repeating(")1:BJR"), repeating(")19BJR")]).findings()
      == expected
  })
}

test "levels that fit both copying and rounding are called copied" with scenarios {
  expected = """
    2 tiles of up to 32x32 pixels:
      0 flat, uninformative and never counted
      0 with too little detail to tell
      2 like most of the picture
      0 unlike it

    Most of the picture:
      gray: the low 3 bits copy the high bits, as if stretched from 5 bits
        2 of 2 informative tiles, 64 pixels; 6 levels, 6 fit
      columns: no sign of repeated pixels
        2 of 2 informative tiles, 64 pixels; 0 of 62 neighboring pairs identical
      rows: no tile is informative

    No region was found to differ from the rest.
    """

  with_tool(() => {
    expect inspect_row([repeating("BJRZck"), repeating("BJRZck")]).findings() == expected
  })
}

test "a rounded tile with too few levels says nothing" with scenarios {
  expected = """
    3 tiles of up to 32x32 pixels:
      0 flat, uninformative and never counted
      1 with too little detail to tell
      2 like most of the picture
      0 unlike it

    Most of the picture:
      gray: no sign of stretched depth
        2 of 2 informative tiles, 64 pixels; 12 levels
      columns: no sign of repeated pixels
        3 of 3 informative tiles, 96 pixels; 0 of 93 neighboring pairs identical
      rows: no tile is informative

    No region was found to differ from the rest.
    """

  with_tool(() => {
    expect inspect_row([repeating("abcdefghijkl"), repeating("abcdefghijkl"), repeating("9AJR")])
        .findings()
      == expected
  })
}
