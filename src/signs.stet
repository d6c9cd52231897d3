// What a tile shows, in a form that's the same for stretched colors and for repeated pixels.
part proofs/signs

import ./depth { Stretch }
import ./picture { Format }
import ./repeats { Scale }
import ./tiles { Tile }

// The things about a tile that are each compared with the rest of the picture.
pub type Aspect = depth(color: Size) | columns | rows

pub type Pattern = no_sign | stretched(Stretch) | enlarged(Scale)

pub fn Aspect.is_depth(self) -> Bool { self is :depth(_) }

// Where it is in `aspects`. A color that the format doesn't have is nowhere.
pub spec fn Aspect.position(self, format: Format) -> Int {
  match self {
    :depth(color) => if color < format.colors { color } else { -1 }
    :columns => format.colors
    :rows => format.colors + 1
  }
}

pub fn aspects(format: Format) -> List<Aspect> {
  claim result.size == format.colors + 2
  claim every k, aspect in result { aspect.position(format) == k }

  List.filled_by(format.colors, color => Aspect.depth(color)) + [:columns, :rows]
}

// A flat tile shows nothing. Any other shows just the stretches that its levels do, and only in
// that color's depth.
pub spec fn are_shown_by(shown: [Pattern], tile: Tile, aspect: Aspect) -> Bool {
  opaque
  if tile.is_flat() { return shown.size == 0 }
  :depth(color) = aspect else return every pattern in shown { pattern is not :stretched(_) }
  levels = tile.levels.get(color) else return false
  (every stretch: Stretch {
    shown.has(:stretched(stretch)) == depth.shows(levels, stretch)
  })
    and shown.has(:no_sign) == depth.has_full_depth(levels)
    and every pattern in shown { pattern is not :enlarged(_) }
}

// Returns each pattern that would explain the tile, and none if the tile can't tell.
pub fn patterns(tile: Tile, aspect: Aspect) -> List<Pattern> {
  claim if tile.is_flat() { result.is_empty() }
  claim are_shown_by(result, tile, aspect)

  if tile.is_flat() { return [] }
  match aspect {
    :depth(color) => depth_patterns(depth.read(tile.levels[color]))
    :columns => repeat_patterns(repeats.read(tile.columns, tile.rows))
    :rows => repeat_patterns(repeats.read(tile.rows, tile.columns))
  }
}

fn depth_patterns(reading: depth.Reading) -> List<Pattern> {
  claim every stretch: Stretch {
    result.has(:stretched(stretch)) == (reading is :stretched(all) and all.has(stretch))
  }

  claim result.has(:no_sign) == (reading is :full_depth)
  claim every pattern in result { pattern is not :enlarged(_) }

  match reading {
    :unclear => []
    :full_depth => [:no_sign]
    :stretched(stretches) => stretches.map(stretch => Pattern.stretched(stretch))
  }
}

fn repeat_patterns(reading: repeats.Reading) -> List<Pattern> {
  match reading {
    :unclear => []
    :no_repeats => [:no_sign]
    :enlarged(scale) => [:enlarged(scale)]
  }
}

// Whether this pattern could have made a tile that shows those.
pub fn Pattern.explains(self, shown: [Pattern]) -> Bool {
  claim if shown.has(self) { result }
  claim if self is not :enlarged(_) { result == shown.has(self) }

  shown.any(other => match (self, other) {
    (:enlarged(a), :enlarged(b)) => a.agrees_with(b)
    else => self == other
  })
}

// In a vote, a scale stands for just one of its factors. Otherwise a vague one would get the votes
// of two parts that differ.
pub fn Pattern.stands_for(self, other: Pattern) -> Bool {
  match (self, other) {
    (:enlarged(a), :enlarged(b)) => a.starts_within(b)
    else => self == other
  }
}

// Whether a tile that shows those votes for this pattern.
pub fn Pattern.has_vote_of(self, shown: [Pattern]) -> Bool {
  claim if shown.has(self) { result }
  claim if self is not :enlarged(_) { result == shown.has(self) }

  shown.any(other => @stands_for(other))
}

// Tiles that vote together don't differ: what one of them shows explains each of the others.
pub proof fn voters_agree(winner: Pattern, chosen: Pattern, shown: [Pattern]) {
  require winner.stands_for(chosen), winner.has_vote_of(shown)
  claim chosen.explains(shown)
}

// The lowest wins a tie. That's `no_sign`, so that it's the half with a sign that stands out.
table tie_rank(pattern: Pattern) -> Int {
  :no_sign                     => 0
  :enlarged(_)                 => 1
  :stretched(:copied(_))       => 1
  :stretched(:constant(_, _))  => 1
  :stretched(:rounded(_))      => 2
  :stretched(:rounded_down(_)) => 3
}

// What each of many tiles shows. There are few different lists of patterns, however many tiles
// there are, so each list is kept once, in the order that they were met.
pub type Showings { lists: List<List<Pattern>> = [], list_numbers: List<u16> = [] }
  claim every number in @list_numbers { number < @lists.size }

pub fn Showings.size(self) -> Size { @list_numbers.size }

pub fn Showings.at(self, index: Size) -> [Pattern] {
  require index < @size()
  claim never panics

  @lists[@list_numbers[index]]
}

pub fn Showings.informative_count(self) -> Size {
  @list_numbers.count(number => not @lists[number].is_empty())
}

// Returns what each of the tiles shows in one aspect.
pub fn Showings.of(measured: [Tile], aspect: Aspect) -> Showings {
  claim result.size() == measured.size
  claim every i, tile in measured {
    if tile.is_flat() { result.at(i).size == 0 }
  }

  claim every i, tile in measured { are_shown_by(result.at(i), tile, aspect) }

  var showings = Showings {}, numbers = Map<List<Pattern>, u16>(), number = u16(0)
  showings.list_numbers.reserve(measured.size)
  for index, tile in measured {
    invariant every list: List<Pattern> {
      if numbers.get(list) is some(known) {
        known < showings.lists.size and identical(showings.lists[known], list)
      }
    }

    invariant every i in 0..index {
      showings.list_numbers[i] < showings.lists.size
        and are_shown_by(showings.at(i), measured[i], aspect)
    }

    // A tile usually shows the same as the one before.
    shown = patterns(tile, aspect)
    if showings.lists.is_empty() or showings.lists[number] != shown {
      number = numbers.get_or_insert(shown, u16(showings.lists.size))
      if number == showings.lists.size { showings.lists.push(shown) }
    }

    showings.list_numbers.push(number)
  }

  showings
}

pub spec fn Showings.shows(self, index: Int, pattern: Pattern) -> Bool {
  0 <= index < @size() and @at(index).has(pattern)
}

pub spec fn Showings.is_explained(self, index: Int, pattern: Pattern) -> Bool {
  0 <= index < @size() and pattern.explains(@at(index))
}

// One of these tiles shows the choice, which has the most votes, or is the scale of a tile that
// voted for the winner. A tile that shows nothing has no part in either.
pub spec fn Showings.is_commonest(self, choice: Pattern?, among: [Int]) -> Bool {
  opaque
  chosen = choice else return every i in among {
    every pattern: Pattern { not @shows(i, pattern) }
  }

  (any i in among { @shows(i, chosen) })
    and any winner: Pattern { winner.stands_for(chosen) and @is_unbeaten(winner, among) }
}

pub spec fn Showings.is_unbeaten(self, winner: Pattern, among: [Int]) -> Bool {
  every i in among {
    every rival: Pattern {
      if @shows(i, rival) { @votes(rival, among) <= @votes(winner, among) }
    }
  }
}

pub spec fn Showings.votes(self, pattern: Pattern, among: [Int]) -> Int {
  among.count(i => @is_voter(i, pattern))
}

pub spec fn Showings.is_voter(self, index: Int, pattern: Pattern) -> Bool {
  0 <= index < @size() and pattern.has_vote_of(@at(index))
}

// Returns the pattern of the most tiles in `among` that could have one history.
pub fn Showings.commonest(self, among: [Size]) -> Pattern? {
  claim @is_commonest(result, among)

  var counts = List.filled(@lists.size, 0), met = List<u16>()
  for done, index in among {
    invariant counts.size == @lists.size and every count in counts { count >= 0 }
    invariant every number: u16 {
      if number < @lists.size { met.count_of(number) == Int(counts[number] > 0) }
    }

    invariant every i in among[..done] { i < @size() and met.has(@list_numbers[i]) }
    invariant every number in met {
      any i in among { i < @size() and @list_numbers[i] == number }
    }

    invariant every pattern: Pattern {
      met_votes(pattern, @lists, met, counts) == @votes(pattern, among[..done])
    }

    number = @list_numbers[index]
    spec (met_before, counts_before) = (met, counts)
    if counts[number] == 0 { met.push(number) }
    counts[number] += 1
    prove every pattern: Pattern {
      met_votes(pattern, @lists, met, counts)
        == met_votes(pattern, @lists, met_before, counts_before)
          + Int(pattern.has_vote_of(@lists[number]))
    } by {
      one_more_vote(pattern, @lists, met_before, counts_before, number)
    }
  }

  tally = met.map(number => (@lists[number][..], counts[number]))
  prove every pattern: Pattern {
    tally_votes(pattern, tally) == met_votes(pattern, @lists, met, counts)
  }

  winner = try most_voted(tally)
  prove @is_unbeaten(winner, among)
  typical(winner, tally)
}

// Tiles that share a factor show slightly different scales, and the winner's may be a rare or a
// vague one. This returns the one with the most runs behind it. Any other pattern stays as it is.
fn typical(winner: Pattern, tally: [([Pattern], Int)]) -> Pattern {
  claim winner.stands_for(result)
  claim result == winner or any entry in tally { entry.0.has(result) }

  var best = winner, most_runs = 0
  for (shown, tile_count) in tally {
    [:enlarged(scale)] = shown else continue
    if winner.has_vote_of(shown) and tile_count * scale.runs > most_runs {
      (best, most_runs) = (:enlarged(scale), tile_count * scale.runs)
    }
  }

  best
}

// Given how many tiles show each list of patterns, returns the pattern with the most votes. A tie
// goes by `tie_rank`, and then to the first.
fn most_voted(tally: [([Pattern], Int)]) -> Pattern? {
  claim if result is some(chosen) {
    any entry in tally { entry.0.has(chosen) }
  }

  claim every entry in tally {
    every rival in entry.0 {
      tally_votes(rival, tally)
        <= if result is some(chosen) { tally_votes(chosen, tally) } else { 0 }
    }
  }

  var best: Pattern? = none, best_count = 0
  for (candidates, _) in tally {
    for candidate in candidates {
      invariant if best is some(chosen) {
        best_count == tally_votes(chosen, tally) and any entry in tally { entry.0.has(chosen) }
      } else {
        best_count == 0
      }

      var count = 0
      for added, (others, tile_count) in tally {
        invariant count == tally_votes(candidate, tally[..added])

        if candidate.has_vote_of(others) { count += tile_count }
      }

      wins_tie = best is some(leader) and tie_rank(candidate) < tie_rank(leader)
      if count > best_count or count == best_count and wins_tie {
        (best, best_count) = (candidate, count)
      }
    }
  }

  best
}
