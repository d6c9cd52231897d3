// Compares each tile with what most of the picture shows.
part proofs/survey

import parallel
import ./depth { Stretch }
import ./gap_vote { Vote }
import ./gaps { TileUsage, Usage }
import ./levels { Levels }
import ./picture { Picture, Shape }
import ./signs { Aspect, Pattern, Showings }
import ./tiles { Area, Grid, Tile }

pub data Comparison {
  aspect: Aspect,
  shown: Showings,          // Each tile's patterns.
  usual: Pattern?,          // This is none if no tile can tell.
  all_levels: Levels,       // The color's levels in all tiles that aren't flat. Lines have none.
  usual_level_count: Size,  // How many it has in the tiles that show `usual`, if that's a stretch.
}

// How a tile compares with the usual pattern in one aspect.
type Fit = cannot_tell | fits | let_off | differs

// The ways in which a flagged tile differs from the rest.
pub data Differences { in_depth: Bool = false, in_repeats: Bool = false, in_gaps: Bool = false }
  where in_depth or in_repeats or in_gaps

// A tile that's `unclear` isn't flat and doesn't differ, but has too little detail to tell about
// its depth or about its repeats, or was let off in a color. So it can't be called like the rest.
pub type Standing = flat | unclear | usual | odd(Differences)

pub type Survey {
  pub readonly grid: Grid,
  pub readonly tiles: List<Tile>,
  pub readonly comparisons: List<Comparison>,
  pub readonly gap_votes: List<Vote>,  // One for each color, if gaps were looked for.
  pub readonly standings: List<Standing>,
}
  claim @standings.size == @tiles.size
  // Each color's depth is compared once, and so are the columns and the rows.
  claim @comparisons.size == @grid.shape.format.colors + 2
  claim every k, comparison in @comparisons { comparison.aspect.position(@grid.shape.format) == k }
  claim every comparison in @comparisons { comparison.is_of(@tiles) }
  claim @gap_votes.size == 0 or @gap_votes.size == @grid.shape.format.colors
  claim every vote in @gap_votes { vote.usages.size == @tiles.size }
  // A flat tile uses and skips nothing.
  claim every vote in @gap_votes {
    every i, tile in @tiles {
      if tile.is_flat() { vote.usages[i] == Usage {} }
    }
  }
  // A flat tile is marked. A tile is flagged exactly when it differs in some aspect, or in gaps.
  claim every i, tile in @tiles { (@standings[i] is :flat) == tile.is_flat() }
  claim every i, standing in @standings {
    standing.is_flagged()
      == ((any each in @comparisons { each.finds_odd(i) })
        or any vote in @gap_votes { vote.finds_odd(i) })
  }
  claim every i, standing in @standings {
    standing.differs_in_depth()
      == any each in @comparisons { each.aspect.is_depth() and each.finds_odd(i) }
  }
  claim every i, standing in @standings {
    standing.is_flagged() or (standing is :usual) == is_like_rest(@comparisons, i)
  }

pub spec fn Survey.pixels_in(self, index: Size) -> Int {
  if @tiles.get(index) is some(tile) { tile.columns.count * tile.rows.count } else { 0 }
}

pub fn Standing.is_flagged(self) -> Bool { self is :odd(_) }
pub fn Standing.differs_in_depth(self) -> Bool { self is :odd(ways) and ways.in_depth }

// It has what each of these tiles shows, what most of them do, and the levels that they have.
pub spec fn Comparison.is_of(self, measured: [Tile]) -> Bool {
  @shown.size() == measured.size
    and (every i, tile in measured { signs.are_shown_by(@shown.at(i), tile, @aspect) })
    and @shown.is_commonest(@usual, range_list(0, measured.size))
    and if @aspect is :depth(color) {
      are_all_levels(@all_levels, measured, color)
        and if @usual is some(:stretched(rest)) {
          @usual_level_count == levels_showing(measured, color, rest)
        }
    }
}

// The tile shows something, but not the usual pattern. Each stretch that it shows either misfits
// some tile, or is ruled out by the rest's smaller depth.
pub spec fn Comparison.finds_odd(self, index: Int) -> Bool {
  @can_tell(index)
    and @usual is some(usual)
    and not @shown.is_explained(index, usual)
    and every pattern in @shown.at(index) {
      if pattern is :stretched(stretch) { not stretch.fits(@all_levels) or @rules_out(stretch) }
    }
}

// The tile can tell its depth in some color and its repeats in some direction, and the usual
// pattern explains it wherever it can tell.
pub spec fn is_like_rest(comparisons: [Comparison], index: Int) -> Bool {
  (any each in comparisons { each.aspect.is_depth() and each.can_tell(index) })
    and (any each in comparisons { not each.aspect.is_depth() and each.can_tell(index) })
    and every each in comparisons {
      if each.can_tell(index) {
        each.usual is some(usual) and each.shown.is_explained(index, usual)
      }
    }
}

pub spec fn Comparison.can_tell(self, index: Int) -> Bool {
  0 <= index < @shown.size() and @shown.at(index).size > 0
}

spec fn Comparison.has_usual_if_any_tells(self) -> Bool {
  @usual is not none or every i in 0..@shown.size() { not @can_tell(i) }
}

// The rest shows a smaller depth than this stretch, in too many levels for that to be chance.
pub spec fn Comparison.rules_out(self, stretch: Stretch) -> Bool {
  @usual is some(:stretched(rest))
    and rest.low_bits() > stretch.low_bits()
    and (rest.low_bits() - stretch.low_bits()) * (@usual_level_count - 1) >= 12
}

pub fn Comparison.differs(self, index: Size) -> Bool {
  claim result == @finds_odd(index)

  @fit(index) is :differs
}

fn Comparison.fit(self, index: Size) -> Fit {
  shown = @shown.at(index)
  usual = @usual else return :cannot_tell
  if shown.is_empty() { return :cannot_tell }
  if usual.explains(shown) { return :fits }
  if shown.any(pattern => @lets_off(pattern)) { :let_off } else { :differs }
}

// A stretch that could have made the whole picture is no sign of a different history, so long as
// it could be chance that most tiles fit a smaller depth too.
fn Comparison.lets_off(self, pattern: Pattern) -> Bool {
  :stretched(stretch) = pattern else return false
  if @usual is some(:stretched(rest))
      and not rest.could_fit_by_chance(@usual_level_count, stretch) {
    return false
  }

  stretch.misfits(@all_levels) == 0
}

// `measured` has every tile of a picture with this shape. Gaps are looked for if there's a `usage`,
// which then has every tile's.
pub fn of(shape: Shape, take measured: List<Tile>, usage: [TileUsage]? = none) -> Survey {
  require if usage is some(all) { all.size == measured.size }
  claim result.grid.shape == shape and result.tiles == old measured
  claim identical(result.comparisons, compare_all(shape, old measured))
  claim result.gap_votes.size == if usage is none { 0 } else { shape.format.colors }

  // Every tile votes as it was measured, unless it's flat or flagged for that color's depth.
  claim if usage is some(all) {
    every color, vote in result.gap_votes {
      every i, tile in result.tiles {
        is_left_out = tile.is_flat() or result.comparisons[color].finds_odd(i)
        vote.usages[i] == if is_left_out { Usage {} } else { all[i][color] }
      }
    }
  }

  comparisons = compare_all(shape, measured)
  gap_votes = if usage is some(all) {
    parallel.filled_by(shape.format.colors, color => {
      vote_on_gaps(measured, all, color, comparisons[color])
    })
  } else {
    List<Vote>()
  }

  standings = List.filled_by(measured.size, i => standing(measured[i], i, comparisons, gap_votes))
  Survey { grid: Grid { shape }, tiles: measured, comparisons, gap_votes, standings }
}

fn compare_all(shape: Shape, measured: [Tile]) -> List<Comparison> {
  claim result.size == shape.format.colors + 2
  claim every k, each in result {
    each.aspect.position(shape.format) == k and each.is_of(measured)
  }

  claim every each in result { each.has_usual_if_any_tells() }

  parallel.map(signs.aspects(shape.format), aspect => compare(measured, aspect))
}

fn compare(measured: [Tile], aspect: Aspect) -> Comparison {
  claim result.aspect == aspect and result.is_of(measured) and result.has_usual_if_any_tells()

  // A tile differs in depth only if each stretch that it shows misfits some tile that isn't flat,
  // or is ruled out by the rest.
  claim every i in 0..measured.size {
    every pattern in result.shown.at(i) {
      if aspect is :depth(color) and pattern is :stretched(stretch) and result.finds_odd(i) {
        result.rules_out(stretch)
          or any tile in measured { not tile.is_flat() and not stretch.fits(tile.levels[color]) }
      }
    }
  }

  shown = Showings.of(measured, aspect)
  usual = shown.commonest(List.filled_by(measured.size, i => Size(i)))
  usual_level_count = if aspect is :depth(color) and usual is some(:stretched(rest)) {
    count_levels(measured, color, shown, rest)
  } else {
    0
  }

  Comparison { aspect, shown, usual, all_levels: all_levels(measured, aspect), usual_level_count }
}

// How many levels a color has in all the tiles that show this stretch.
pub spec fn levels_showing(measured: [Tile], color: Size, stretch: Stretch) -> Int {
  range_list(0, 256).count(level => is_level_showing(measured, color, stretch, u8(level)))
}

pub spec fn is_level_showing(measured: [Tile], color: Size, stretch: Stretch, level: u8) -> Bool {
  any tile in measured {
    not tile.is_flat() and tile.has(color, level) and depth.shows(tile.levels[color], stretch)
  }
}

// `shown` is what the tiles show in this color.
fn count_levels(measured: [Tile], color: Size, shown: Showings, stretch: Stretch) -> Size {
  proved require shown.size() == measured.size
  proved require every i, tile in measured { signs.are_shown_by(shown.at(i), tile, :depth(color)) }
  claim result == levels_showing(measured, color, stretch)

  var levels = Levels {}
  for i, tile in measured {
    invariant every level: u8 {
      levels.has(level) == is_level_showing(measured[..i], color, stretch, level)
    }

    if shown.at(i).has(:stretched(stretch)) { levels.add_all(tile.levels[color]) }
  }

  proof counts_levels_showing(levels, measured, color, stretch)
  levels.count()
}

// These are exactly the levels of the tiles that aren't flat.
pub spec fn are_all_levels(all: Levels, measured: [Tile], color: Size) -> Bool {
  every level: u8 {
    all.has(level) == any tile in measured { not tile.is_flat() and tile.has(color, level) }
  }
}

fn all_levels(measured: [Tile], aspect: Aspect) -> Levels {
  claim if aspect is :depth(color) { are_all_levels(result, measured, color) }

  var levels = Levels {}
  :depth(color) = aspect else return levels
  for tile in measured {
    if not tile.is_flat() { levels.add_all(tile.levels[color]) }
  }

  levels
}

// A depth that gets a tile flagged already explains its gaps in that color.
fn vote_on_gaps(all: [Tile], measured: [TileUsage], color: Size, in_depth: Comparison) -> Vote {
  claim every i, tile in all {
    if tile.is_flat() { not result.finds_odd(i) }
  }

  gap_vote.among(List.filled_by(all.size, i => {
    if all[i].is_flat() or in_depth.differs(i) { Usage {} } else { measured[i][color] }
  }))
}

fn standing(tile: Tile, index: Size, comparisons: [Comparison], gap_votes: [Vote]) -> Standing {
  proved require every each in comparisons { each.has_usual_if_any_tells() }
  claim (result is :flat) == tile.is_flat()
  claim if not tile.is_flat() {
    result.is_flagged()
        == ((any each in comparisons { each.finds_odd(index) })
          or any vote in gap_votes { vote.finds_odd(index) })
      and result.differs_in_depth()
        == any each in comparisons { each.aspect.is_depth() and each.finds_odd(index) }
  }

  claim tile.is_flat()
    or result.is_flagged()
    or (result is :usual) == is_like_rest(comparisons, index)

  if tile.is_flat() { return :flat }

  in_depth = comparisons.any(each => each.aspect.is_depth() and each.differs(index))
  in_repeats = comparisons.any(each => not each.aspect.is_depth() and each.differs(index))
  in_gaps = gap_votes.any(vote => vote.differs(index))
  if in_depth or in_repeats or in_gaps {
    return :odd(Differences { in_depth, in_repeats, in_gaps })
  }

  fits_depth = comparisons.any(each => each.aspect.is_depth() and each.fit(index) is :fits)
  fits_repeats = comparisons.any(each => not each.aspect.is_depth() and each.fit(index) is :fits)
  is_let_off = comparisons.any(each => each.fit(index) is :let_off)
  if fits_depth and fits_repeats and not is_let_off { :usual } else { :unclear }
}

// Rule 2 of NOTES.md. A tile is marked as flat exactly when its pixels are. It's then not flagged,
// shows no pattern, and has no vote on the usual one, or on any level.
pub proof fn flat_is_no_evidence(survey: Survey, picture: Picture, index: Size) {
  require tiles.describe(survey.tiles, picture),
    survey.grid.shape == picture.shape,
    index < survey.tiles.size
  claim (survey.standings[index] is :flat) == tiles.is_flat_in(picture, survey.grid.area(index))
  claim if survey.standings[index] is :flat {
    every comparison in survey.comparisons {
      comparison.shown.at(index).size == 0
        and not comparison.finds_odd(index)
        and every pattern: Pattern {
          not comparison.shown.is_explained(index, pattern)
            and not comparison.shown.is_voter(index, pattern)
        }
    }
  }

  claim if survey.standings[index] is :flat {
    every vote in survey.gap_votes { vote.usages[index] == Usage {} and not vote.finds_odd(index) }
  }

  tiles.flatness_is_the_pixels(survey.tiles[index], picture, survey.grid.area(index))
}

// Rule 7 of NOTES.md. If each color of the whole picture was made by a stretch, a tile is flagged
// for depth only if a stretch from a smaller depth could have made one of its colors, or the rest
// shows a smaller depth there in too many levels for chance.
pub proof fn one_stretch_is_no_patch(
  survey: Survey,
  picture: Picture,
  stretches: [Stretch],
  index: Size,
) {
  require tiles.describe(survey.tiles, picture),
    survey.grid.shape == picture.shape,
    index < survey.tiles.size
  require stretches.size == picture.shape.format.colors
  require every color, stretch in stretches { is_made_by(picture, color, stretch) }
  claim if survey.standings[index].differs_in_depth() {
    any color, stretch in stretches {
      fits_smaller_depth(picture, survey.grid.area(index), color, stretch)
        or survey.comparisons[color].rules_out(stretch)
    }
  }

  prove every each in survey.comparisons {
    if each.aspect is :depth(color) and each.finds_odd(index) {
      color < stretches.size
        and (fits_smaller_depth(picture, survey.grid.area(index), color, stretches[color])
          or each.rules_out(stretches[color]))
    }
  } by {
    if each.aspect is :depth(color) {
      fits_every_tile(survey.tiles, picture, color, stretches[color])
      odd_tile_is_outdone(each, survey.tiles, color, stretches[color], index)
    }
  }
}

// Rule 8 of NOTES.md. A tile that tells its depth in a color, and has a level that the rest's
// stretch can't make, is flagged. It's let off only if a stretch that it shows could have made the
// whole picture, and the rest has so few levels that its smaller depth could be chance.
pub proof fn misfit_is_flagged(survey: Survey, color: Size, rest: Stretch, index: Size) {
  require color < survey.grid.shape.format.colors, index < survey.tiles.size
  require survey.comparisons[color].usual == :stretched(rest), not survey.tiles[index].is_flat()

  spec levels = survey.tiles[index].levels[color]

  require depth.has_full_depth(levels) or any own: Stretch { depth.shows(levels, own) }
  require not rest.fits(levels)

  claim survey.standings[index].differs_in_depth() or any own: Stretch {
    depth.shows(levels, own)
      and (every tile in survey.tiles { tile.is_flat() or own.fits(tile.levels[color]) })
      and (rest.low_bits() - own.low_bits()) * (levels_showing(survey.tiles, color, rest) - 1) < 12
  }

  comparison = survey.comparisons[color]
  shown = comparison.shown.at(index)
  prove signs.are_shown_by(shown, survey.tiles[index], :depth(color))
  prove shown.size > 0 and not comparison.shown.is_explained(index, :stretched(rest))
  if not comparison.finds_odd(index) {
    prove every pattern in shown {
      if pattern is :stretched(own) and own.fits(comparison.all_levels) {
        depth.shows(levels, own)
          and every tile in survey.tiles { tile.is_flat() or own.fits(tile.levels[color]) }
      }
    }
  }
}

// Rule 10 of NOTES.md. Looking for gaps changes nothing that's found about depth or repeats, and
// takes no flag away. A tile that it doesn't flag is counted as it was.
pub proof fn gaps_only_add_flags(shape: Shape, measured: List<Tile>, usage: [TileUsage]) {
  require usage.size == measured.size
  claim if of(shape, measured) returns without {
    if of(shape, measured, usage) returns with_gaps {
      with_gaps.grid == without.grid
        and with_gaps.tiles == without.tiles
        and identical(with_gaps.comparisons, without.comparisons)
        and every i, earlier in without.standings {
          with_gaps.standings[i].is_flagged()
            or with_gaps.standings[i] == earlier and not earlier.is_flagged()
        }
    }
  }
}

// Rule 14 of NOTES.md. In each color whose depth it can tell, a tile that's called like the rest
// has only levels that the rest's stretch makes, or has full depth as the rest does.
pub proof fn usual_tile_fits(survey: Survey, color: Size, index: Size) {
  require color < survey.grid.shape.format.colors, index < survey.tiles.size
  require survey.standings[index] is :usual

  spec levels = survey.tiles[index].levels[color]

  require depth.has_full_depth(levels) or any own: Stretch { depth.shows(levels, own) }

  claim match survey.comparisons[color].usual {
    some(:stretched(rest)) => rest.fits(levels)
    some(:no_sign) => depth.has_full_depth(levels)
    else => false
  }

  prove signs.are_shown_by(
    survey.comparisons[color].shown.at(index),
    survey.tiles[index],
    :depth(color),
  )
}

pub spec fn is_made_by(picture: Picture, color: Int, stretch: Stretch) -> Bool {
  every y in 0..picture.shape.height {
    every x in 0..picture.shape.width { stretch.makes(picture.sample(x, y, color)) }
  }
}

pub spec fn fits_smaller_depth(picture: Picture, area: Area, color: Int, than: Stretch) -> Bool {
  any smaller: Stretch {
    smaller.low_bits() > than.low_bits() and every level: u8 {
      if tiles.has_level(picture, area, color, level) { smaller.makes(level) }
    }
  }
}
