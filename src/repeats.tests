import random

const busy = Lines { count: 32, changes: 0x7fff_ffff, sharp_changes: 0x7fff_ffff }

// Lines are the same where their letters are.
fn lines_like(letters: Str) -> Lines {
  var changes = u32(0)
  for i in 1..letters.size {
    if letters[i] != letters[i - 1] { changes |= u32(1) << (i - 1) }
  }

  Lines { count: letters.size, changes, sharp_changes: changes }
}

fn read_like(letters: Str) -> Reading { read(lines_like(letters), busy) }

// Reads the lines from `first` on, in a busy picture that was enlarged to this percentage.
fn read_enlarged(percent: Int, first: Int, count: Int = 32) -> Reading {
  var letters = ""
  for x in first..first + count {
    letters.add(if x * 100 / percent % 2 == 0 { "a" } else { "b" })
  }

  read_like(letters)
}

test read_like {
  "aabbccddeeff"                     => :enlarged(Scale { runs: 4, lines: 8 })
  "abbbcccdddee"                     => :enlarged(Scale { runs: 3, lines: 9 })
  "abbcddeffghhi"                    => :enlarged(Scale { runs: 7, lines: 11 })
  "abcdefghijklmnop"                 => :no_repeats
  "aaaaaabcdefghijklmnoppp"          => :no_repeats
  "abcdefghijklmno"                  => :unclear
  "aaabbbcccddd"                     => :unclear  // There are too few runs.
  "abcddefghhijkllmnop"              => :unclear  // There are too few repeats.
  "aabbccccddeeff"                   => :unclear  // One run is too long.
  "abbccddeefghijkk"                 => :unclear  // The repeats are bunched.
  "aaaaaabbccddeeff"                 => :unclear  // Part of the tile is blank.
  "aaaabbbbbbbbccccccccddddddddeeee" => :unclear  // These could be JPEG's blocks.
}

test "gradients and stripes aren't enlargements" {
  doubled = lines_like("aabbccddeeff")
  expect read(Lines { ..doubled, sharp_changes: 0b1010 }, busy) == :unclear
  expect read(Lines { ..doubled, sharp_changes: 0b101010 }, busy) is :enlarged(_)
  expect read(doubled, lines_like("aaaabbbbcccc")) == :unclear
  expect read(doubled, doubled) is :enlarged(_)
}

test "every factor from 1.2 to 7 is found, wherever the tile starts" {
  for percent in 120..=700 {
    for first in 0..40 { expect read_enlarged(percent, first) is :enlarged(_) }
  }
}

type Percent = Int where 100 <= it <= 900

test "tiles of a picture that was enlarged as a whole never disagree" (
  percent: Percent,
  first: u16,
  second: u16,
  count: LineCount,
) {
  if read_enlarged(percent, first) is :enlarged(scale) {
    other = read_enlarged(percent, second, count)
    expect other != :no_repeats
    if other is :enlarged(other_scale) { expect scale.agrees_with(other_scale) }
  }
}

test "different factors are told apart" {
  for percent in [150, 200, 300, 400, 500, 600, 700] {
    for other in [125, 150, 200, 300, 400, 500, 600, 700] {
      (:enlarged(a), :enlarged(b)) =
        (read_enlarged(percent, 5), read_enlarged(other, 64)) else panic("both are found")
      expect a.agrees_with(b) == (percent == other)
    }
  }
}

// A slow model of `read`, from NOTES.md and README.md. `runs` has each run's length, with the two
// that the tile's edges cut.
fn plain_reading(runs: [Int], sharp_changes: Int, crossing_changes: Int) -> Reading {
  changes = runs.size - 1

  // Sixteen different lines in a row have 14 runs of one line between their ends.
  for first in 1..runs.size - 14 {
    if runs[first..first + 14].all(run => run == 1) { return :no_repeats }
  }

  if runs.size < 5 or crossing_changes < 3 or 2 * sharp_changes < changes { return :unclear }
  whole = runs[1..changes]
  lines = whole.sum()
  if lines - whole.size < 4 or lines > 7 * whole.size { return :unclear }
  if [runs[0], runs[changes]].any(cut => (cut - 1) * whole.size > lines) { return :unclear }
  for count in 1..whole.size {
    spans = List.filled_by(whole.size - count + 1, i => whole[i..i + count].sum())
    if spans.any(a => spans.any(b => a - b > 1)) { return :unclear }
  }

  :enlarged(Scale { runs: whole.size, lines })
}

// The first `sharp_changes` of the changes are sharp.
fn lines_with(runs: [Int], sharp_changes: Int) -> Lines {
  var lines = Lines { count: runs.sum() }
  for i in 1..runs.size {
    bit = u32(1) << (runs[..i].sum() - 1)
    lines.changes |= bit
    if i <= sharp_changes { lines.sharp_changes |= bit }
  }

  lines
}

fn check_against_model(runs: [Int], sharp_changes: Int, crossing_changes: Int) {
  crossing = lines_with(List.filled(crossing_changes + 1, 1), 0)
  expect read(lines_with(runs, sharp_changes), crossing)
    == plain_reading(runs, sharp_changes, crossing_changes)
}

test "every way to cut 15 lines into runs reads as the model does" {
  for cuts in 0..1 << 14 {
    var runs: List<Int> = [1]
    for i in 0..14 {
      if (cuts >> i) & 1 == 1 { runs.push(1) } else { runs[runs.size - 1] += 1 }
    }

    check_against_model(runs, runs.size - 1, 3)
  }
}

test "runs that are nearly regular read as the model does, at each limit" (seed: u64) {
  var rng = random.new(seed)
  for _ in 0..200 {
    (usual, rarity) = (1 + rng.below(8), 2 + rng.below(12))
    var runs: List<Int> = [1 + rng.below(usual + 2)]
    while runs.sum() < 32 {
      runs.push(min(32 - runs.sum(), usual + Int(rng.below(rarity) == 0) + Int(rng.below(30) == 0)))
    }

    sharp_changes = min(runs.size - 1, (runs.size - 2) / 2 + rng.below(3))
    check_against_model(runs, sharp_changes, 2 + rng.below(3))
  }
}

test "two scales agree if some factor is less than a line away from each" {
  for runs in 3..=6 {
    for lines in runs..=30 {
      for other_runs in 3..=6 {
        for other_lines in other_runs..=30 {
          // Factors are counted in 120ths. The ends of each range are whole 60ths.
          lowest = max((lines - 1) * 120 / runs, (other_lines - 1) * 120 / other_runs) + 1
          fits_both = (lowest * runs - lines * 120).abs() < 120
            and (lowest * other_runs - other_lines * 120).abs() < 120
          expect Scale { runs, lines }.agrees_with(Scale { runs: other_runs, lines: other_lines })
            == fits_both
        }
      }
    }
  }
}
