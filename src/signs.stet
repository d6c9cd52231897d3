// What a tile shows, in a form that's the same for stretched colors and for repeated pixels.
import ./depth { Stretch }
import ./picture { Format }
import ./repeats { Scale }
import ./tiles { Tile }

// The things about a tile that are each compared with the rest of the picture.
pub type Aspect = depth(color: Size) | columns | rows

pub type Pattern = no_sign | stretched(Stretch) | enlarged(Scale)

pub fn Aspect.is_depth(self) -> Bool { self is :depth(_) }

pub fn aspects(format: Format) -> List<Aspect> {
  List.filled_by(format.colors, color => Aspect.depth(color)) + [:columns, :rows]
}

// Returns each pattern that would explain the tile, and none if the tile can't tell.
pub fn patterns(tile: Tile, aspect: Aspect) -> List<Pattern> {
  claim if tile.is_flat() { result.is_empty() }

  if tile.is_flat() { return [] }
  match aspect {
    :depth(color) => depth_patterns(depth.read(tile.levels[color]))
    :columns => repeat_patterns(repeats.read(tile.columns, tile.rows))
    :rows => repeat_patterns(repeats.read(tile.rows, tile.columns))
  }
}

fn depth_patterns(reading: depth.Reading) -> List<Pattern> {
  match reading {
    :unclear => []
    :full_depth => [:no_sign]
    :stretched(stretches) => stretches.map(stretch => Pattern.stretched(stretch))
  }
}

fn repeat_patterns(reading: repeats.Reading) -> List<Pattern> {
  match reading {
    :unclear => []
    :no_repeats => [:no_sign]
    :enlarged(scale) => [:enlarged(scale)]
  }
}

// Whether this pattern could have made a tile that shows those.
pub fn Pattern.explains(self, shown: [Pattern]) -> Bool {
  shown.any(other => match (self, other) {
    (:enlarged(a), :enlarged(b)) => a.agrees_with(b)
    else => self == other
  })
}

// The lowest wins a tie. That's `no_sign`, so that it's the half with a sign that stands out.
table tie_rank(pattern: Pattern) -> Int {
  :no_sign                     => 0
  :enlarged(_)                 => 1
  :stretched(:copied(_))       => 1
  :stretched(:constant(_, _))  => 1
  :stretched(:rounded(_))      => 2
  :stretched(:rounded_down(_)) => 3
}

// Given what each of some tiles shows, returns the pattern that explains the most of them. A tie
// goes by `tie_rank`, and then to the first.
pub fn commonest(shown: [List<Pattern>]) -> Pattern? {
  // There are few different lists, however many tiles there are.
  var tally = Map<List<Pattern>, Int>()
  for each_shown in shown { tally.increment(each_shown) }

  var best: Pattern? = none, best_count = 0
  for candidates, _ in tally {
    for candidate in candidates {
      var count = 0
      for others, tile_count in tally {
        if candidate.explains(others) { count += tile_count }
      }

      wins_tie = best is some(leader) and tie_rank(candidate) < tie_rank(leader)
      if count > best_count or count == best_count and wins_tie {
        (best, best_count) = (candidate, count)
      }
    }
  }

  best
}
