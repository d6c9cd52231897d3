// Compares each tile with what most of the picture shows.
import parallel
import ./picture { Picture }
import ./signs { Aspect, Pattern }
import ./tiles { Grid, Tile }

// `shown` has each tile's patterns. `usual` is none if no tile can tell.
pub data Comparison { aspect: Aspect, shown: List<List<Pattern>>, usual: Pattern? }

// A tile that's `unclear` isn't flat, but has too little detail to tell in every aspect.
pub type Standing = flat | unclear | usual | odd_depth | odd_repeats | odd_both

pub data Survey {
  grid: Grid,
  tiles: List<Tile>,
  comparisons: List<Comparison>,
  standings: List<Standing>,
}

pub fn Standing.is_flagged(self) -> Bool { self is :odd_depth | :odd_repeats | :odd_both }

pub fn Comparison.is_informative(self, index: Size) -> Bool { not @shown[index].is_empty() }

pub fn Comparison.differs(self, index: Size) -> Bool {
  @is_informative(index) and @usual is some(usual) and not usual.explains(@shown[index])
}

pub fn of(picture: Picture) -> Survey {
  measured = tiles.measure(picture)
  comparisons = signs.aspects(picture.shape.format).map(aspect => compare(measured, aspect))
  standings = List.filled_by(measured.size, i => standing(measured[i], i, comparisons))
  Survey { grid: Grid { shape: picture.shape }, tiles: measured, comparisons, standings }
}

fn compare(measured: [Tile], aspect: Aspect) -> Comparison {
  shown = parallel.map(measured, tile => signs.patterns(tile, aspect))
  Comparison { aspect, usual: signs.commonest(shown), shown }
}

fn standing(tile: Tile, index: Size, comparisons: [Comparison]) -> Standing {
  if tile.is_flat() { return :flat }
  if not comparisons.any(each => each.is_informative(index)) { return :unclear }

  in_depth = comparisons.any(each => each.aspect is :depth(_) and each.differs(index))
  in_repeats = comparisons.any(each => each.aspect is :columns | :rows and each.differs(index))
  match (in_depth, in_repeats) {
    (false, false) => :usual
    (true, false) => :odd_depth
    (false, true) => :odd_repeats
    (true, true) => :odd_both
  }
}
