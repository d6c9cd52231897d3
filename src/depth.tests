import random
import ./samples { Depth, Way }

fn read_list(values: [u8]) -> Reading { read(Levels.where_true(level => values.has(level))) }

// Stretches every value of `depth` bits by writing it again and again, as decoders do.
fn replicated(depth: Depth) -> List<u8> { Way.copying.levels(depth) }

test "replicated bits are found at every depth" {
  // At some depths, scaling makes just the same levels.
  expect read_list(replicated(2)) == :stretched([:copied(6), :rounded(6), :rounded_down(6)])
  expect read_list(replicated(3)) == :stretched([:copied(5), :rounded(5)])
  expect read_list(replicated(4)) == :stretched([:copied(4), :rounded(4), :rounded_down(4)])
  expect read_list(replicated(5)) == :stretched([:copied(3)])
  expect read_list(replicated(6)) == :stretched([:copied(2)])
  expect read_list(replicated(7)) == :stretched([:copied(1), :rounded(1)])
}

test "constant low bits are found, whatever their value" {
  bits = each(1..=6)
  fill = each(0, 1, (1 << bits) - 1)
  values = List.filled_by(256 >> bits, value => u8((value << bits) + fill))
  expect read_list(values) == :stretched([:constant(bits, u8(fill))])
}

test "a tile whose high bits don't vary fits several kinds" {
  expect read_list(replicated(6)[16..32]) == :stretched([:copied(2), :constant(2, 1), :rounded(2)])
}

test "one level that doesn't fit rules a stretch out" {
  expect read_list(replicated(5) + [1]) == :full_depth
  expect read_list([100, 101, 102, 103]) == :full_depth
}

test "no stretch makes two levels that differ only in their lowest bit, unless one is clipped" {
  for _, levels in allowed_levels.by_stretch { expect not levels.without_ends().has_twins() }
}

test "too few levels say nothing" {
  expect read_list([]) == :unclear and read_list([64]) == :unclear
  expect read_list([0, 255]) == :unclear and read_list([0, 64, 128]) == :unclear
  expect read_list([100, 101, 102]) == :unclear
  expect read_list([40, 48, 56, 64]) == :unclear
  expect read_list([40, 48, 56, 64, 72]) == :stretched([:constant(3, 0)])
}

test "clipping hides no constant low bits" {
  bits = each(1..=6)
  fill = u8(each(0..1 << bits))
  expect read_list(Way.filling(fill).levels(8 - bits) + [0, 255])
    == :stretched([:constant(bits, fill)])
}

test "0 and 255 count as levels, but never toward a depth of 1 bit" {
  expect read_list([0, 44, 52, 60, 255]) == :stretched([:constant(3, 4)])
  expect read_list([0, 5, 133, 255]) == :stretched([:constant(6, 5)])
}

test "no part of a stretched picture reads as full depth" (picks: List<u8>, depth: Depth) {
  (all, bits) = (replicated(depth), 8 - depth)
  expect read_list(picks.map(pick => all[Int(pick) % all.size])) != :full_depth
  expect read_list(picks.map(pick => pick >> bits << bits)) != :full_depth
}

test "no way of stretching reads as full depth" (depth: Depth, way: Way, picks: List<u8>) {
  made = way.levels(depth)
  expect read_list(made) != :full_depth
  expect read_list(picks.map(pick => made[Int(pick) % made.size])) != :full_depth
}

table stretch_of(way: Way, bits: LowBits) -> Stretch {
  :copying       | _ => :copied(bits)
  :filling(fill) | _ => :constant(bits, fill)
  :rounding      | _ => :rounded(bits)
  :rounding_down | _ => :rounded_down(bits)
}

test "each stretch allows just the levels that its way makes, and 0 and 255" {
  (depth, way) = (each(2..8), each(Way.copying, :filling(1), :rounding, :rounding_down))
  expect List.filled_by(256, i => u8(i)).filter(level => stretch_of(way, 8 - depth).allows(level))
    == Set.of(way.levels(depth) + [0, 255]).keys().sorted()
}

// A slow model of `read`, for levels that are all different.
fn plain_reading(values: [u8]) -> Reading {
  if values.size < 4 { return :unclear }
  for depth in 2..8 {
    ways = samples.ways_to_make(values, depth)
    if ways.is_empty() { continue }
    if (8 - depth) * (values.size - 1) < 12 { return :unclear }
    return :stretched(ways.map(way => stretch_of(way, 8 - depth)))
  }

  :full_depth
}

test "the smallest depth is shown, in every way that fits" (depth: Depth, way: Way, seed: u64) {
  var rng = random.new(seed)
  values = samples.some_of(way.levels(depth), edit rng)
  stray = values + [u8(rng.below(256))]
  expect read_list(values) == plain_reading(Set.of(values).keys())
  expect read_list(stray) == plain_reading(Set.of(stray).keys())
}
