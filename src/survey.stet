// Compares each tile with what most of the picture shows.
import parallel
import ./levels { Levels }
import ./picture { Shape }
import ./signs { Aspect, Pattern, Showings }
import ./tiles { Grid, Tile }

pub data Comparison {
  aspect: Aspect,
  shown: Showings,     // Each tile's patterns.
  usual: Pattern?,     // This is none if no tile can tell.
  all_levels: Levels,  // The color's levels in all tiles that aren't flat. Lines have none.
}

// A tile that's `unclear` isn't flat and doesn't differ, but has too little detail to tell about
// its depth or about its repeats. So it can't be called like the rest.
pub type Standing = flat | unclear | usual | odd_depth | odd_repeats | odd_both

pub data Survey {
  grid: Grid,
  tiles: List<Tile>,
  comparisons: List<Comparison>,
  standings: List<Standing>,
}

pub fn Standing.is_flagged(self) -> Bool { self is :odd_depth | :odd_repeats | :odd_both }

pub fn Comparison.is_informative(self, index: Size) -> Bool { not @shown.at(index).is_empty() }

pub fn Comparison.differs(self, index: Size) -> Bool {
  @is_informative(index)
    and @usual is some(usual)
    and not usual.explains(@shown.at(index))
    and not @shown.at(index).any(pattern => @could_make_all(pattern))
}

// A stretch that could have made the whole picture is no sign of a different history, even if most
// tiles happen to fit a smaller depth too.
fn Comparison.could_make_all(self, pattern: Pattern) -> Bool {
  pattern is :stretched(stretch) and stretch.misfits(@all_levels) == 0
}

// `measured` has every tile of a picture with this shape.
pub fn of(shape: Shape, take measured: List<Tile>) -> Survey {
  claim result.standings.size == result.tiles.size

  // A flat tile is marked, and shows no pattern that could be counted.
  claim every i, tile in result.tiles { (result.standings[i] is :flat) == tile.is_flat() }
  claim every comparison in result.comparisons { ignores_flat(comparison, result.tiles) }

  // A tile is flagged exactly when it differs in some aspect.
  claim every i, standing in result.standings {
    standing.is_flagged() == result.comparisons.any(each => each.differs(i))
  }

  comparisons = parallel.map(signs.aspects(shape.format), aspect => compare(measured, aspect))
  standings = List.filled_by(measured.size, i => standing(measured[i], i, comparisons))
  Survey { grid: Grid { shape }, tiles: measured, comparisons, standings }
}

spec fn ignores_flat(comparison: Comparison, measured: [Tile]) -> Bool {
  comparison.shown.size() == measured.size and every i, tile in measured {
    if tile.is_flat() { comparison.shown.at(i).size == 0 }
  }
}

fn compare(measured: [Tile], aspect: Aspect) -> Comparison {
  claim ignores_flat(result, measured)

  // A tile differs in depth only if each stretch that it shows misfits some tile that isn't flat.
  claim every i in 0..measured.size {
    every pattern in result.shown.at(i) {
      if aspect is :depth(color) and pattern is :stretched(stretch) and result.differs(i) {
        any tile in measured {
          not tile.is_flat() and stretch.misfits(tile.levels[color]) > 0
        }
      }
    }
  }

  shown = Showings.of(measured, aspect)
  Comparison {
    aspect,
    usual: shown.commonest(List.filled_by(measured.size, i => Size(i))),
    shown,
    all_levels: all_levels(measured, aspect),
  }
}

spec fn are_within(measured: [Tile], color: Size, bound: Levels) -> Bool {
  every tile in measured {
    tile.is_flat() or tile.levels.get(color) is some(levels) and levels.is_within(bound)
  }
}

fn all_levels(measured: [Tile], aspect: Aspect) -> Levels {
  // These are exactly the levels of the tiles that aren't flat.
  claim if aspect is :depth(color) {
    every bound: Levels {
      result.is_within(bound) == are_within(measured, color, bound)
    }
  }

  var levels = Levels {}
  :depth(color) = aspect else return levels
  for tile in measured {
    if not tile.is_flat() { levels.add_all(tile.levels[color]) }
  }

  levels
}

fn standing(tile: Tile, index: Size, comparisons: [Comparison]) -> Standing {
  if tile.is_flat() { return :flat }

  in_depth = comparisons.any(each => each.aspect.is_depth() and each.differs(index))
  in_repeats = comparisons.any(each => not each.aspect.is_depth() and each.differs(index))
  if in_depth and in_repeats { return :odd_both }
  if in_depth { return :odd_depth }
  if in_repeats { return :odd_repeats }

  tells_depth = comparisons.any(each => each.aspect.is_depth() and each.is_informative(index))
  tells_repeats = comparisons.any(each => not each.aspect.is_depth() and each.is_informative(index))
  if tells_depth and tells_repeats { :usual } else { :unclear }
}
