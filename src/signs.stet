// What a tile shows, in a form that's the same for stretched colors and for repeated pixels.
import ./depth { Stretch }
import ./picture { Format }
import ./repeats { Scale }
import ./tiles { Tile }

// The things about a tile that are each compared with the rest of the picture.
pub type Aspect = depth(color: Size) | columns | rows

pub type Pattern = no_sign | stretched(Stretch) | enlarged(Scale)

pub fn Aspect.is_depth(self) -> Bool { self is :depth(_) }

pub fn aspects(format: Format) -> List<Aspect> {
  List.filled_by(format.colors, color => Aspect.depth(color)) + [:columns, :rows]
}

// Returns each pattern that would explain the tile, and none if the tile can't tell.
pub fn patterns(tile: Tile, aspect: Aspect) -> List<Pattern> {
  claim if tile.is_flat() { result.is_empty() }

  if tile.is_flat() { return [] }
  match aspect {
    :depth(color) => depth_patterns(depth.read(tile.levels[color]))
    :columns => repeat_patterns(repeats.read(tile.columns, tile.rows))
    :rows => repeat_patterns(repeats.read(tile.rows, tile.columns))
  }
}

fn depth_patterns(reading: depth.Reading) -> List<Pattern> {
  match reading {
    :unclear => []
    :full_depth => [:no_sign]
    :stretched(stretches) => stretches.map(stretch => Pattern.stretched(stretch))
  }
}

fn repeat_patterns(reading: repeats.Reading) -> List<Pattern> {
  match reading {
    :unclear => []
    :no_repeats => [:no_sign]
    :enlarged(scale) => [:enlarged(scale)]
  }
}

// Whether this pattern could have made a tile that shows those.
pub fn Pattern.explains(self, shown: [Pattern]) -> Bool {
  shown.any(other => match (self, other) {
    (:enlarged(a), :enlarged(b)) => a.agrees_with(b)
    else => self == other
  })
}

// The lowest wins a tie. That's `no_sign`, so that it's the half with a sign that stands out.
table tie_rank(pattern: Pattern) -> Int {
  :no_sign                     => 0
  :enlarged(_)                 => 1
  :stretched(:copied(_))       => 1
  :stretched(:constant(_, _))  => 1
  :stretched(:rounded(_))      => 2
  :stretched(:rounded_down(_)) => 3
}

// What each of many tiles shows. There are few different lists of patterns, however many tiles
// there are, so each list is kept once, in the order that they were met.
pub type Showings { lists: List<List<Pattern>> = [], list_numbers: List<u16> = [] }

pub fn Showings.size(self) -> Size { @list_numbers.size }
pub fn Showings.at(self, index: Size) -> [Pattern] { @lists[@list_numbers[index]] }

pub fn Showings.informative_count(self) -> Size {
  @list_numbers.count(number => not @lists[number].is_empty())
}

// Returns what each of the tiles shows in one aspect.
pub fn Showings.of(measured: [Tile], aspect: Aspect) -> Showings {
  claim result.size() == measured.size
  claim every i, tile in measured {
    if tile.is_flat() { result.at(i).size == 0 }
  }

  var showings = Showings {}, numbers = Map<List<Pattern>, u16>(), number = u16(0)
  showings.list_numbers.reserve(measured.size)
  for index, tile in measured {
    invariant every list: List<Pattern> {
      if numbers.get(list) is some(known) {
        known < showings.lists.size and showings.lists[known].size == list.size
      }
    }

    invariant every i in 0..index {
      showings.list_numbers[i] < showings.lists.size
        and if measured[i].is_flat() { showings.at(i).size == 0 }
    }

    // A tile usually shows the same as the one before.
    shown = patterns(tile, aspect)
    if showings.lists.is_empty() or showings.lists[number] != shown {
      number = numbers.get_or_insert(shown, u16(showings.lists.size))
      if number == showings.lists.size { showings.lists.push(shown) }
    }

    showings.list_numbers.push(number)
  }

  showings
}

// Returns the pattern that explains the most of the tiles in `among`.
pub fn Showings.commonest(self, among: [Size]) -> Pattern? {
  var counts = List.filled(@lists.size, 0), met = List<u16>()
  for index in among {
    number = @list_numbers[index]
    if counts[number] == 0 { met.push(number) }
    counts[number] += 1
  }

  commonest(met.map(number => (@lists[number][..], counts[number])))
}

// Given how many tiles show each list of patterns, returns the pattern that explains the most of
// them. A tie goes by `tie_rank`, and then to the first.
fn commonest(tally: [([Pattern], Int)]) -> Pattern? {
  var best: Pattern? = none, best_count = 0
  for (candidates, _) in tally {
    for candidate in candidates {
      var count = 0
      for (others, tile_count) in tally {
        if candidate.explains(others) { count += tile_count }
      }

      wins_tie = best is some(leader) and tie_rank(candidate) < tie_rank(leader)
      if count > best_count or count == best_count and wins_tie {
        (best, best_count) = (candidate, count)
      }
    }
  }

  best
}
