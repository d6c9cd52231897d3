import random
import ./picture { Format }
import ./plain_gaps
import ./samples { SmallSide, listed }

// Measures a gray tile with this many pixels of each level, all of them counted. The rest of the
// tile is 200 and 201, which keep those pixels apart.
fn usage_with(pixel_counts: [(u8, Int)]) -> Usage {
  specks = pixel_counts.flat_map(((level, count)) => List.filled(count, level))
  picture = samples.draw(32, 32, :gray, (x, y, _) => {
    filler = u8(200 + y % 2)
    if (x + y) % 2 == 0 { specks.get(y * 16 + x / 2) else filler } else { filler }
  })

  measure(picture)[0][0]
}

fn skipped_among(used: List<u8>) -> List<u8> {
  listed(usage_with(used.map(level => (level, 8))).skipped)
}

test "a level is used from 8 pixels on" {
  expect listed(usage_with([(10, 7), (20, 8)]).used) == [20, 200, 201]
}

test "a tile skips levels from 4 gaps on, at either end of the range" {
  expect skipped_among([10, 12, 14, 17]) == []
  expect skipped_among([10, 12, 14, 17, 19]) == [11, 13, 15, 16, 18]
  expect skipped_among([0, 2, 4, 251, 253, 255]) == [1, 3, 252, 254]
  expect skipped_among([1, 3, 5, 250, 252, 254]) == [2, 4, 251, 253]
}

test "a gap has at most 15 levels" {
  expect skipped_among([10, 12, 14, 16, 32]).size == 3 + 15
  expect skipped_among([10, 12, 14, 16, 33]) == []
}

test "one pixel spoils a gap, and leaves none on either side of it" {
  comb: List<(u8, Int)> = [(10, 8), (12, 8), (14, 8), (16, 8), (18, 8), (22, 8)]
  expect listed(usage_with(comb + [(20, 1)]).skipped) == [11, 13, 15, 17]
}

test "enlargement doesn't multiply the evidence" (format: Format, seed: u64) {
  (across, down) = (each(1, 2, 4), each(1, 3))
  noise = samples.noise(8, 10, format, seed)
  small = samples.draw(8, 10, format, (x, y, c) => samples.sample_at(noise, x, y, c) % 6 * 3)
  large = samples.draw(8 * across, 10 * down, format, (x, y, channel) => {
    samples.sample_at(small, x / across, y / down, channel)
  })

  expect measure(large) == measure(small)
}

test "a pixel is counted if any color changes, but not if only alpha does" {
  changing = each(0..4)
  picture =
    samples.draw(8, 1, :rgba, (x, _, channel) => if channel == changing { u8(x) } else { 9 })
  expect measure(picture)[0].map(usage => usage.used.count())
    == [0, 1, 2].map(color => if changing == 3 or changing == color { 0 } else { 1 })
}

test "a pixel isn't compared with one in another tile" {
  // Each tile has 8 counted pixels of 7, and the second's first comes straight after a 7.
  sample =
    List.filled_by(64, at => if at % 32 < 16 and at % 2 == 0 or at == 31 { u8(7) } else { 0 })
  picture = if each(true, false) {
    samples.draw(64, 1, :gray, (x, _, _) => sample[x])
  } else {
    samples.draw(1, 64, :gray, (_, y, _) => sample[y])
  }

  expect measure(picture)[1][0].used.contains(7)
}

test "each tile uses and skips what the slow model says" (
  width: SmallSide,
  height: SmallSide,
  format: Format,
  seed: u64,
) {
  var rng = random.new(seed)

  // The levels are unevenly spaced, and may wrap around. The later ones are rare.
  var palette: List<u8> = [u8(rng.below(256))]
  widest = [2, 4, 18][rng.below(3)]
  for i in 0..rng.below(40) { palette.push(palette[i] +% u8(1 + rng.below(widest))) }
  picture = samples.draw(width, height, format, (_, _, _) => {
    palette[min(rng.below(palette.size), rng.below(palette.size))]
  })

  measured = measure(picture)
  for color in 0..format.colors {
    expect measured.map(tile => (listed(tile[color].used), listed(tile[color].skipped)))
      == plain_gaps.usages(picture, color).map(plain => (plain.used, plain.skipped()))
  }
}
