import ./picture { Picture }
import ./samples { History, collage, survey_of }

fn whole_report(picture: Picture, finds_gaps: Bool = false) -> Text {
  write(picture.shape, "ab12", body_of(picture, finds_gaps))
}

fn findings_on(picture: Picture, finds_gaps: Bool = false) -> Text {
  body_of(picture, finds_gaps).findings
}

fn body_of(picture: Picture, finds_gaps: Bool) -> Body {
  surveyed = survey_of(picture, finds_gaps)
  word_body(surveyed, regions.find(surveyed))
}

test "a whole report" {
  expected = """
    Picture: 192x64 gray
    SHA-256: ab12

    12 tiles of up to 32x32 pixels:
      2 flat, uninformative and never counted
      1 with too little detail to tell
      6 like most of the picture
      3 unlike it

    Most of the picture:
      gray: no sign of stretched depth
        7 of 9 informative tiles, 7168 pixels; 256 levels
      columns: no sign of repeated pixels
        8 of 9 informative tiles, 8192 pixels; 0 of 248 neighboring pairs identical
      rows: no sign of repeated pixels
        8 of 9 informative tiles, 8192 pixels; 0 of 248 neighboring pairs identical

    Region 1: 2 tiles within x 128 to 191, y 32 to 63
      gray: the low 3 bits copy the high bits, as if stretched from 5 bits
        1 tile, 1024 pixels; 32 levels, 32 fit
      gray: the low 4 bits are always 0000, as if stretched from 4 bits
        1 tile, 1024 pixels; 16 levels, 16 fit

    Region 2: 1 tile within x 0 to 31, y 0 to 31
      columns: repeated regularly, as if enlarged about 2.0 times
        1 tile, 1024 pixels; 16 of 31 neighboring pairs identical; 28 lines in 14 whole runs
      rows: repeated regularly, as if enlarged about 2.0 times
        1 tile, 1024 pixels; 16 of 31 neighboring pairs identical; 28 lines in 14 whole runs

    In map.png, flat tiles are hatched, and those with too little detail are dotted. Tiles are orange
    if they differ in depth, blue if they differ in repeated pixels, and pink if they differ in both.

    These are signs of how pixels were processed, and not a verdict on the picture. Screenshots,
    drawings and ordinary editing leave them too, and lossy compression or smooth resizing erases them.
    Lossy compression, smooth shading or more contrast can also make regions where nothing was pasted.

    """

  expect whole_report(collage("2... /|...xcz")) == expected
}

test "a sign that covers the whole picture is reported, though nothing differs" {
  text = whole_report(collage("33", :rgb))
  expect text.contains(
    "rows: repeated regularly, as if enlarged about 3.0 times\n    2 of 2 informative"
  )
  expect text.contains("No region was found to differ from the rest.")
}

test "a region is counted against a stretch that the rest has" {
  // Of the multiples of 16, only 0 and 16 have low bits that copy their high ones.
  expect whole_report(collage("ccz"))
    .contains("16 levels, 16 fit; the rest of the picture's pattern can't make 14 of them")
}

test "a finding names its own color, and is counted against that color's pattern" {
  // Red has five bits and then zeros, and the other colors four, except in the last tile's blue.
  picture = samples.draw(96, 32, :rgb, (x, y, channel) => {
    mask: u8 = if channel == 0 { 0xf8 } else if channel == 2 and x >= 64 { 0xff } else { 0xf0 }
    History.untouched.sample(x, y, channel) & mask
  })

  levels = Set.of(List.filled_by(1024, i => samples.sample_at(picture, 64 + i % 32, i / 32, 2)))
  expected = """
    Region 1: 1 tile within x 64 to 95, y 0 to 31
      blue: no sign of stretched depth
        1 tile, 1024 pixels; {levels.size} levels; the rest of the picture's pattern can't make {levels.count(level => level % 16 != 0 and level != 255)} of them

    """

  text = findings_on(picture)
  expect text.ends_with(expected)
  expect text.contains("  red: the low 3 bits are always 000")
    and text.contains("  green: the low 4 bits")
}

test "a factor that isn't whole is given to one place" {
  picture =
    samples.draw(32, 32, :gray, (x, y, _) => History.untouched.sample(x * 2 / 3, y * 2 / 5, 0))
  text = findings_on(picture)
  expect text.contains("columns: repeated regularly, as if enlarged about 1.5 times")
  expect text.contains("rows: repeated regularly, as if enlarged about 2.5 times")
}

test depth_heading {
  :stretched(:copied(1))      => "the lowest bit copies the highest, as if stretched from 7 bits"
  :stretched(:constant(1, 1)) => "the lowest bit is always 1, as if stretched from 7 bits"
  :stretched(:constant(3, 4)) => "the low 3 bits are always 100, as if stretched from 5 bits"
}

test "a flat picture shows nothing" {
  expect whole_report(collage(" /", :rgb)).count("no tile is informative") == 5
}

const verdicts: List<Text> = ["genuine", "fake", "authentic", "forge", "tamper", "original", "real"]

test "no report gives a verdict" (histories: [History; 4]) {
  text = whole_report(collage(samples.plan_of(histories)))
  expect not verdicts.any(word => text.lower_ascii().contains(word))
  expect text.ends_with(caveat)
}

test "each color has a line on gaps, even if its counts are all 0" {
  expected = """
      rows: no tile is informative
      red gaps: levels used 0, skipped 0, unsettled 0
      green gaps: levels used 0, skipped 0, unsettled 0
      blue gaps: levels used 0, skipped 0, unsettled 0

    No region was found to differ from the rest.

    """

  expect findings_on(collage(" /", each(:rgb, :rgba)), finds_gaps: true).ends_with(expected)
}

test "a region's findings on gaps follow its others" {
  expected = """
    Region 1: 2 tiles within x 192 to 255, y 0 to 31
      columns: repeated regularly, as if enlarged about 2.0 times
        1 tile, 1024 pixels; 16 of 31 neighboring pairs identical; 28 lines in 14 whole runs
      gray gaps: skips levels that the rest uses
        2 tiles, 2048 pixels; 13 levels: 102 105 108 111 114 117 120 123 ...

    """

  expect findings_on(collage("------^w"), finds_gaps: true).ends_with(expected)
}

test "eight levels are listed at most" {
  expect level_list(Levels.where_true(level => level < 4 or level > 251))
    == "8 levels: 0 1 2 3 252 253 254 255"
  expect level_list(Levels.where_true(level => level < 4 or level > 250))
    == "9 levels: 0 1 2 3 251 252 253 254 ..."
}

test "no report on gaps gives a verdict" (format: Format, seed: u64) {
  text = findings_on(samples.patchwork(format, seed), finds_gaps: true)
  expect not verdicts.any(word => text.lower_ascii().contains(word))
}

test "the legend names each reason that a tile is orange for, and gaps only if they're looked for" (
  format: Format,
  seed: u64,
  finds_gaps: Bool,
) {
  picture = samples.patchwork(format, seed)
  surveyed = survey_of(picture, finds_gaps)
  text = write(picture.shape, "ab12", word_body(surveyed, regions.find(surveyed)))
  (_, some(legend)) = text.cut_text("orange\nif they differ in ") else panic("there's a legend")
  reasons = legend.cut(',').0
  for standing in surveyed.standings {
    :odd(ways) = standing else continue
    if ways.in_depth { expect reasons.contains("depth") }
    if ways.in_gaps { expect reasons.contains("gaps") }
  }

  expect reasons.contains("gaps") == finds_gaps
}

// Puts a caution under each line of these that calls for one, going by the line's own number.
fn with_cautions(lines: [Str], not_flat: Int) -> List<Text> {
  var all = List<Text>()
  for line in lines {
    all.push(line)
    [number, "of", _, "informative", ..] = line.words().list() else continue
    if F64(number.to_int() else panic("a count is a number")) < F64(not_flat) / 2.0 {
      all.push("    caution: this rests on only {number} of the {not_flat} tiles that aren't flat")
    }
  }

  all
}

type Histories = List<History> where 1 <= it.size <= 8

test "just the patterns that rest on under half of the tiles that aren't flat get a caution" (
  histories: Histories,
  format: Format,
  finds_gaps: Bool,
) {
  picture = collage(samples.plan_of(histories), format)
  text = findings_on(picture, finds_gaps)
  not_flat = histories.count(each => each is not :blank | :gradient)
  expect text
    == with_cautions(text.lines().filter(line => not line.contains("caution")), not_flat).join("\n")
      + "\n"
}
