// Recognizes enlargement by repeated pixels, along one direction of a tile.
//
// A run is a group of identical lines between two changes. Enlarging by a factor f makes any k runs
// in a row less than one line away from k * f lines long, whether or not f is a whole number.
import masks
import ./tiles { LineCount, Lines }

// A tile's whole runs, and the lines in them.
pub data Scale { runs: LineCount, lines: LineCount }

pub type Reading = unclear | no_repeats | enlarged(Scale)

// Fewer runs or repeats than this can look regular by accident.
const min_runs = 3
const min_repeats = 4

// JPEG makes blocks of 8 by 8 equal pixels without enlarging anything, so 8 is left out.
const max_factor = 7

// A picture with the smallest factor that can be found never has this many changes in a row.
const changes_without_repeats = 15

// Whether one factor could have made both.
pub fn Scale.agrees_with(self, other: Scale) -> Bool {
  (@lines - 1) * other.runs < (other.lines + 1) * @runs
    and (other.lines - 1) * @runs < (@lines + 1) * other.runs
}

// Whether the smallest factor that could have made this could have made the other too.
pub fn Scale.starts_within(self, other: Scale) -> Bool {
  (other.lines - 1) * @runs <= (@lines - 1) * other.runs < (other.lines + 1) * @runs
}

// Two scales can each agree with a vague one, and not with each other. That can't happen here.
pub proof fn one_factor_makes_both(start: Scale, a: Scale, b: Scale) {
  require start.starts_within(a), start.starts_within(b)
  claim a.agrees_with(b)
}

// `crossing` is the same tile's lines in the other direction.
pub fn read(lines: Lines, crossing: Lines) -> Reading {
  if has_bits_in_a_row(lines.changes, changes_without_repeats) { return :no_repeats }

  // Plain stripes repeat their lines by nature, and so do gentle slopes, within JPEG's blocks too.
  changes = lines.changes.count_ones()
  if crossing.changes.count_ones() < min_runs { return :unclear }
  if changes <= min_runs or 2 * lines.sharp_changes.count_ones() < changes { return :unclear }

  starts = run_starts(lines)
  scale = Scale { runs: changes - 1, lines: starts[changes - 1] - starts[0] }
  if scale.lines - scale.runs < min_repeats or scale.lines > max_factor * scale.runs {
    return :unclear
  }

  // The tile's edges cut the first and last runs, so those may be shorter, but not longer.
  longest_cut_run = max(starts[0], lines.count - starts[changes - 1])
  if longest_cut_run > scale.lines / scale.runs + 1 or not is_regular(starts) { return :unclear }
  :enlarged(scale)
}

fn has_bits_in_a_row(mask: u32, count: Int) -> Bool {
  var starts = mask
  for _ in 1..count { starts &= starts >> 1 }
  starts != 0
}

// Returns the lines that differ from the one before.
fn run_starts(lines: Lines) -> List<Int> {
  var starts = List<Int>(), left = u64(lines.changes)
  while left != 0 {
    starts.push(masks.first_set_bit(left) + 1)
    left = masks.clear_first_set_bit(left)
  }

  starts
}

// Whether any two stretches with the same number of runs are within one line of the same length.
fn is_regular(starts: [Int]) -> Bool {
  for runs in 1..starts.size {
    var shortest = tiles.side, longest = 0
    for i in runs..starts.size {
      shortest = min(shortest, starts[i] - starts[i - runs])
      longest = max(longest, starts[i] - starts[i - runs])
    }

    if longest - shortest > 1 { return false }
  }

  true
}
