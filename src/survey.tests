import random
import ./picture { Format }
import ./plain_gaps
import ./regions
import ./samples { Depth, History, Way, listed, survey_of }

const odd_depth = Standing.odd(Differences { in_depth: true })
const odd_repeats = Standing.odd(Differences { in_repeats: true })
const odd_gaps = Standing.odd(Differences { in_gaps: true })

fn Standing.differs_in_repeats(self) -> Bool { self is :odd(ways) and ways.in_repeats }

// A flagged tile has a letter for each way in which it differs, in brackets if there are several.
fn letters(standing: Standing) -> Text {
  match standing {
    :flat => " "
    :unclear => "?"
    :usual => "."
    :odd(ways) => {
      all = "D".repeat(Int(ways.in_depth))
        + "R".repeat(Int(ways.in_repeats))
        + "G".repeat(Int(ways.in_gaps))
      if all.size == 1 { all } else { "[{all}]" }
    }
  }
}

fn standings(plan: Str, format: Format = :gray, finds_gaps: Bool = false) -> Text {
  surveyed = survey_of(samples.collage(plan, format), finds_gaps)
  surveyed.standings.map(standing => letters(standing)).join("")
}

test "each sign stands out from an untouched picture" {
  expect standings(".....cz23=b /x", each(Format.all)) == ".....DDRRR[DR]  ?"
}

test "a picture that's the same all over has nothing that differs" {
  expect not survey_of(samples.collage("{Char(each(History.all).letter)}".repeat(3))).standings
    .any(standing => standing.is_flagged())
}

test standings {
  "cc."  => "..D"  // It's the untouched part that differs from the rest.
  "22."  => "..R"
  "ccz"  => "..D"
  "223"  => "..R"
  "22="  => "..R"
  "c."   => "D."    // In a tie, it's the part with a sign.
  "///z" => "   ."  // The gradients have even levels and doubled pixels, but no vote.
}

test "a tile with too few levels to judge isn't called like the rest" {
  picture = samples.draw(64, 32, :gray, (x, y, channel) => {
    History.untouched.sample(x, y, channel) & if x < 32 { 0xff } else { 0x08 }
  })

  expect survey_of(picture).standings == [:usual, :unclear]
}

test "nor is one with too few changes to judge its repeats" {
  picture = samples.draw(64, 32, :gray, (x, y, channel) => {
    if x < 32 { History.untouched.sample(x, y, channel) } else { u8(x / 4 + y / 16 * 100) }
  })

  expect survey_of(picture).standings == [:usual, :unclear]
}

test "one stretched color is enough, and alpha isn't a color" {
  odd_channel = each(0..4)
  picture = samples.draw(96, 32, :rgba, (x, y, channel) => {
    history: History = if x >= 64 and channel == odd_channel { :zeroed_bits } else { :untouched }
    history.sample(x, y, channel)
  })

  expect survey_of(picture).standings
    == [:usual, :usual, if odd_channel < 3 { odd_depth } else { :usual }]
}

type Histories = List<History> where 1 <= it.size <= 5

test "adding flat tiles changes nothing about the others" (histories: Histories) {
  plan = samples.plan_of(histories)
  expect standings(plan + "// /") == standings(plan) + "    "
}

fn fits_smaller_depth(levels: [u8], stretched_from: Depth) -> Bool {
  for smaller in 2..stretched_from {
    if not samples.ways_to_make(levels, smaller).is_empty() { return true }
  }

  false
}

// The depth and the count of levels that the report prints for the rest of a gray picture.
fn rest_of(surveyed: Survey) -> (Int, Int) {
  rest = regions.usual_finding(surveyed, surveyed.comparisons[0]) else panic("no tile tells")
  :levels(levels) = rest.counts else panic("a color has levels")
  :stretched(stretch) = rest.pattern else return (8, levels.count())
  (:copied(bits) | :constant(bits, _) | :rounded(bits) | :rounded_down(bits)) = stretch
  (8 - bits, levels.count())
}

test "in one stretch, a flag takes a smaller depth in the tile, or beyond chance in the rest" (
  from: Depth,
  way: Way,
  seed: u64,
) {
  var rng = random.new(seed)
  made = way.levels(from)
  for _ in 0..10 {
    tile_levels = List.filled_by(1 + rng.below(7), _ => samples.some_of(made, edit rng))
    surveyed = survey_of(samples.strip(tile_levels))
    for i, standing in surveyed.standings {
      if not standing.differs_in_depth() { continue }
      (rest_depth, level_count) = rest_of(surveyed)
      expect fits_smaller_depth(tile_levels[i], from)
        or (from - rest_depth) * (level_count - 1) >= 12
    }
  }
}

test "a picture that was stretched in one way isn't patched" (from: Depth, way: Way, seed: u64) {
  var rng = random.new(seed)
  made = way.levels(from)
  tile_levels = List
    .filled_by(6, _ => samples.some_of(made, edit rng))
    .filter(levels => not fits_smaller_depth(levels, from))
  expect not survey_of(samples.strip(tile_levels + [made])).standings.any(each => each.is_flagged())
}

// The depth that a tile's levels tell, which is 8 if no stretch fits them.
fn told_depth(levels: [u8]) -> Int? {
  count = Set.of(levels).size
  if count < 4 { return none }
  for bits in 2..8 {
    if samples.ways_to_make(levels, bits).is_empty() { continue }
    return if (8 - bits) * (count - 1) >= 12 { bits } else { none }
  }

  8
}

// A slow model of which tiles in a strip differ in depth. It takes the flat tiles from the survey,
// and the rest's pattern and levels from what the report prints.
fn plainly_odd(tile_levels: [List<u8>], surveyed: Survey) -> List<Bool> {
  shown = List.filled_by(tile_levels.size, i => {
    if surveyed.standings[i] is :flat { List<u8>() } else { copy tile_levels[i] }
  })

  whole = shown.flat_map(levels => copy levels)
  shown.map(levels => {
    own_depth = told_depth(levels) else return false
    some(:stretched(rest)) = surveyed.comparisons[0].usual else return own_depth < 8
    (rest_depth, level_count) = rest_of(surveyed)
    if own_depth == rest_depth and levels.all(level => rest.allows(level)) { return false }

    could_make_all = own_depth < 8 and not samples.ways_to_make(whole, own_depth).is_empty()
    not could_make_all or (own_depth - rest_depth) * (level_count - 1) >= 12
  })
}

test "a part of any depth is flagged, unless the rest's depth could be chance" (
  rest: Depth,
  way: Way,
  other_way: Way,
  seed: u64,
) {
  var rng = random.new(seed)
  for pasted in 1..8 {
    part_levels = (if rng.below(4) == 0 { other_way } else { way }).levels(pasted)

    // The rest keeps to a few levels, so that their count is often near the limit.
    rest_levels = way.levels(rest).last_items(4 + rng.below(14))
    var tile_levels = List.filled_by(2 + rng.below(4), _ => samples.some_of(rest_levels, edit rng))
    for _ in 0..1 + rng.below(2) { tile_levels.push(samples.some_of(part_levels, edit rng)) }
    tile_levels.push([u8(rng.below(256))])
    rng.shuffle(edit tile_levels)

    surveyed = survey_of(samples.strip(tile_levels))
    expect surveyed.standings.map(each => each.differs_in_depth())
      == plainly_odd(tile_levels, surveyed)

    // A part that's missed mustn't be vouched for.
    for i, standing in surveyed.standings {
      if standing is :usual and surveyed.comparisons[0].usual is some(:stretched(usual)) {
        expect tile_levels[i].all(level => usual.allows(level))
      }
    }
  }
}

test "a tile isn't flagged because the others happen to fit a smaller depth" {
  // All of these are five bits and then zeros, but the first two tiles skip every other level.
  skipping: List<u8> = [32, 48, 64, 80, 96]
  expect survey_of(samples.strip([skipping, skipping, [32, 40, 48, 56, 64]])).standings
    == [:usual, :usual, :unclear]

  // All of these are rounded from six bits. The first tile fits three, and would win the tie.
  expect survey_of(samples.strip([[36, 73, 109, 146], [36, 40, 45, 49, 53, 57, 61]])).standings
    == [:usual, :unclear]
}

test "another depth still differs if it's smaller, or couldn't have made the rest" {
  four_bits: List<u8> = [32, 48, 64, 80, 96]
  five_bits: List<u8> = [32, 40, 48, 56, 64]
  expect survey_of(samples.strip([five_bits, five_bits, four_bits])).standings
    == [:usual, :usual, odd_depth]
  expect survey_of(samples.strip([four_bits, four_bits, Way.rounding.levels(5)])).standings
    == [:usual, :usual, odd_depth]

  // With an untouched tile, the picture has more than one history.
  expect survey_of(samples.strip([four_bits, four_bits, five_bits, [1, 2, 3, 4, 9]])).standings
    == [:usual, :usual, odd_depth, odd_depth]
}

test "a flat tile's level says nothing about how the picture was stretched" {
  four_bits: List<u8> = [32, 48, 64, 80, 96]
  expect survey_of(samples.strip([
    four_bits,
    four_bits,
    [32, 40, 48, 56, 64],
    [u8(each(0..256))],
  ])).standings == [:usual, :usual, :unclear, :flat]
}

test "each color may have been stretched from a depth of its own" {
  // The first two tiles skip every other level. From 13 levels on, that's too many for chance.
  level_count = each(12, 13, 16)
  picture = samples.draw(96, 1, :rgb, (x, _, channel) => {
    step = if channel == 1 { 4 } else { 8 }
    u8(x % level_count * step * if x < 64 { 2 } else { 1 })
  })

  expect survey_of(picture).standings
    == [:usual, :usual, if level_count == 12 { :unclear } else { odd_depth }]
}

test "a picture whose contrast was doubled isn't flagged where its highlights are clipped" {
  picture = samples.draw(640, 480, :gray, (x, y, channel) => {
    level = 20 + x / 6 + Int(History.untouched.sample(x, y, channel)) % 24
    u8(min(2 * level, 255))
  })

  // The last column of tiles has only the 8 levels from 242 up, which are too few to tell.
  expect picture.pixels.has(255)
  expect survey_of(picture).standings
    == List.filled_by(300, i => if i % 20 == 19 { Standing.unclear } else { :usual })
}

// Draws a row of tiles that were enlarged to these percentages, and cuts it off at `width`.
fn enlarged_row(percents: [Int], width: Int) -> Picture {
  samples.draw(width, 4, :gray, (x, y, _) => {
    History.untouched.sample(x * 100 / percents[x / 32], y, 0)
  })
}

test "a narrow tile at the edge doesn't hide a part that was enlarged by another factor" {
  // The last tile has 7 lines in 3 runs, which either factor could have made.
  expect survey_of(enlarged_row([250, 250, 200, 250, 250, 250], 171)).standings
    == [:usual, :usual, odd_repeats, :usual, :usual, :usual]
}

type Percent = Int where 150 <= it <= 500

// The first two tiles are pasted. If they stand out beside each whole tile of the rest, they do so
// in the picture too, wherever its edge falls.
test "a part with another factor is flagged at any width" (usual: Percent, change: u8) {
  pasted = usual * (80 + Int(change) % 45) / 100
  percents = List.filled_by(12, i => if i < 2 { pasted } else { usual })
  measured = tiles.measure(enlarged_row(percents, 12 * 32))
  scales = measured.map(tile => signs.patterns(tile, :columns))
  if scales[..2].any(own => scales[2..].any(other => other[0].explains(own))) { return }

  for width in 11 * 32..=12 * 32 {
    for i, standing in survey_of(enlarged_row(percents, width)).standings {
      expect standing.differs_in_repeats() == (i < 2)
    }
  }
}

test "a picture that was enlarged as a whole has no part that differs in repeats" (
  percent: Percent,
  edge: u8,
) {
  picture = enlarged_row(List.filled(12, percent), 11 * 32 + Int(edge) % 32)
  expect not survey_of(picture).standings.any(each => each.differs_in_repeats())
}

test "a raised contrast only stands out if gaps are looked for" {
  plan = "-------^wzb2 x"
  expect standings(plan, each(Format.all)) == "........RD[DR]R ?"
  expect standings(plan, each(Format.all), finds_gaps: true) == ".......G[RG]D[DR]R ?"
}

test "the tiles vote on which levels are gaps" {
  (plan, expected) = each(
    ("^^^-", "...G"),  // It's the untouched part that differs from the rest.
    ("--^", "..."),    // Two votes against one settle nothing.
    ("^^^^", "...."),
    ("^^^w", "...R"),
    ("--^//", "...  "),
  )

  expect standings(plan, finds_gaps: true) == expected
}

test "a flat tile has no vote on levels, and isn't flagged for its gaps" {
  // The slope has every other level.
  picture = samples.draw(128, 32, :gray, (x, y, channel) => {
    if x < 96 { History.dim.sample(x, y, channel) } else { u8(100 + 2 * (x - 96 + y)) }
  })

  expect gaps.measure(picture)[3][0].skipped.count() >= 4
  surveyed = survey_of(picture, finds_gaps: true)
  expect surveyed.standings == [:usual, :usual, :usual, :flat]
  expect surveyed.gap_votes.map(vote => (vote.used.count(), vote.skipped.count())) == [(40, 0)]
}

test "a flag for depth explains a tile's gaps in that color, and in no other" {
  picture = samples.draw(128, 32, :rgb, (x, y, channel) => {
    level = History.dim.sample(x, y, channel)
    if x < 96 {
      level
    } else {
      [level & 0xfc, History.raised.sample(x, y, channel), level][channel]
    }
  })

  surveyed = survey_of(picture, finds_gaps: true)
  expect surveyed.standings
    == [:usual, :usual, :usual, :odd(Differences { in_depth: true, in_gaps: true })]
  expect surveyed.gap_votes.map(vote => vote.differs(3)) == [false, true, false]
}

test "a tile with too little detail to tell about its depth can be flagged for gaps" {
  // Five even levels are too few to show a stretch from 7 bits.
  picture = samples.draw(128, 32, :gray, (x, y, channel) => {
    if x < 96 { History.dim.sample(x, y, channel) } else { u8(100 + (2 * y + x) % 5 * 2) }
  })

  expect survey_of(picture).standings[3] == :unclear
  expect survey_of(picture, finds_gaps: true).standings[3] == odd_gaps
}

test "a picture that's the same all over has no gaps that differ" {
  plan = "{Char(each(History.all).letter)}".repeat(5)
  expect standings(plan, finds_gaps: true) == standings(plan)
}

test "the rest and the flags for gaps are the slow model's" (format: Format, seed: u64) {
  picture = samples.patchwork(format, seed)
  (without, surveyed) = (survey_of(picture), survey_of(picture, finds_gaps: true))
  plain = plain_gaps.judge(picture, without)
  expect surveyed.gap_votes.map(
    vote => (listed(vote.used), listed(vote.skipped), listed(vote.unsettled))
  ) == plain.map(color => (color.used, color.skipped, color.unsettled))

  for i, earlier in without.standings {
    is_odd = plain.any(color => color.skips_used(i) or color.uses_skipped(i))
    expect surveyed.standings[i] == match earlier {
      :usual | :unclear if is_odd => odd_gaps
      :odd(ways) if is_odd => :odd(Differences { ..ways, in_gaps: true })
      else => earlier
    }
  }
}
