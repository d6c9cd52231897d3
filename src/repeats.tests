const busy = Lines { count: 32, changes: 0x7fff_ffff, sharp_changes: 0x7fff_ffff }

// Lines are the same where their letters are.
fn lines_like(letters: Str) -> Lines {
  var changes = u32(0)
  for i in 1..letters.size {
    if letters[i] != letters[i - 1] { changes |= u32(1) << (i - 1) }
  }

  Lines { count: letters.size, changes, sharp_changes: changes }
}

fn read_like(letters: Str) -> Reading { read(lines_like(letters), busy) }

// Reads the lines from `first` on, in a busy picture that was enlarged to this percentage.
fn read_enlarged(percent: Int, first: Int, count: Int = 32) -> Reading {
  var letters = ""
  for x in first..first + count {
    letters.add(if x * 100 / percent % 2 == 0 { "a" } else { "b" })
  }

  read_like(letters)
}

test read_like {
  "aabbccddeeff"                     => :enlarged(Scale { runs: 4, lines: 8 })
  "abbbcccdddee"                     => :enlarged(Scale { runs: 3, lines: 9 })
  "abbcddeffghhi"                    => :enlarged(Scale { runs: 7, lines: 11 })
  "abcdefghijklmnop"                 => :no_repeats
  "aaaaaabcdefghijklmnoppp"          => :no_repeats
  "abcdefghijklmno"                  => :unclear
  "aaabbbcccddd"                     => :unclear  // There are too few runs.
  "abcddefghhijkllmnop"              => :unclear  // There are too few repeats.
  "aabbccccddeeff"                   => :unclear  // One run is too long.
  "abbccddeefghijkk"                 => :unclear  // The repeats are bunched.
  "aaaaaabbccddeeff"                 => :unclear  // Part of the tile is blank.
  "aaaabbbbbbbbccccccccddddddddeeee" => :unclear  // These could be JPEG's blocks.
}

test "gradients and stripes aren't enlargements" {
  doubled = lines_like("aabbccddeeff")
  expect read(Lines { ..doubled, sharp_changes: 0b1010 }, busy) == :unclear
  expect read(Lines { ..doubled, sharp_changes: 0b101010 }, busy) is :enlarged(_)
  expect read(doubled, lines_like("aaaabbbbcccc")) == :unclear
  expect read(doubled, doubled) is :enlarged(_)
}

test "every factor from 1.2 to 7 is found, wherever the tile starts" {
  for percent in 120..=700 {
    for first in 0..40 { expect read_enlarged(percent, first) is :enlarged(_) }
  }
}

type Percent = Int where 100 <= it <= 900

test "tiles of a picture that was enlarged as a whole never disagree" (
  percent: Percent,
  first: u16,
  second: u16,
  count: LineCount,
) {
  if read_enlarged(percent, first) is :enlarged(scale) {
    other = read_enlarged(percent, second, count)
    expect other != :no_repeats
    if other is :enlarged(other_scale) { expect scale.agrees_with(other_scale) }
  }
}

test "different factors are told apart" {
  for percent in [150, 200, 300, 400, 500, 600, 700] {
    for other in [125, 150, 200, 300, 400, 500, 600, 700] {
      (:enlarged(a), :enlarged(b)) =
        (read_enlarged(percent, 5), read_enlarged(other, 64)) else panic("both are found")
      expect a.agrees_with(b) == (percent == other)
    }
  }
}
