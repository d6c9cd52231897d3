import ./samples { Depth, Way }

fn read_list(values: [u8]) -> Reading { read(Levels.where_true(level => values.has(level))) }

// Stretches every value of `depth` bits by writing it again and again, as decoders do.
fn replicated(depth: Depth) -> List<u8> { Way.copying.levels(depth) }

test "replicated bits are found at every depth" {
  depth = each(2..8)
  expect read_list(replicated(depth)) == :stretched([:copied(8 - depth)])
}

test "constant low bits are found, whatever their value" {
  bits = each(1..7)
  fill = each(0, 1, (1 << bits) - 1)
  values = List.filled_by(256 >> bits, value => u8((value << bits) + fill))
  expect read_list(values) == :stretched([:constant(bits, u8(fill))])
}

test "a tile whose high bits don't vary fits both kinds" {
  expect read_list(replicated(6)[16..32]) == :stretched([:copied(2), :constant(2, 1)])
}

test "one level that doesn't fit rules a stretch out" {
  expect read_list(replicated(5) + [1]) == :full_depth
  expect read_list([100, 101, 102, 103]) == :full_depth
}

test "too few levels say nothing" {
  expect read_list([]) == :unclear and read_list([64]) == :unclear
  expect read_list([0, 255]) == :unclear and read_list([0, 64, 128]) == :unclear
  expect read_list([100, 101, 102]) == :unclear
  expect read_list([40, 48, 56, 64]) == :unclear
  expect read_list([40, 48, 56, 64, 72]) == :stretched([:constant(3, 0)])
}

test "no part of a stretched picture reads as full depth" (picks: List<u8>, bits: LowBits) {
  all = replicated(8 - bits)
  expect read_list(picks.map(pick => all[Int(pick) % all.size])) != :full_depth
  expect read_list(picks.map(pick => pick >> bits << bits)) != :full_depth
}

test "no way of stretching reads as full depth" (depth: Depth, way: Way, picks: List<u8>) {
  made = way.levels(depth)
  expect read_list(made) != :full_depth
  expect read_list(picks.map(pick => made[Int(pick) % made.size])) != :full_depth
}
