import ./samples { listed }

fn tile(used: List<u8>, skipped: List<u8> = []) -> Usage {
  Usage {
    used: Levels.where_true(level => used.has(level)),
    skipped: Levels.where_true(level => skipped.has(level)),
  }
}

// Returns what the rest does with a level that so many tiles use, and so many skip.
fn outcome(using: Size, skipping: Size) -> Text {
  vote = among(List.filled(using, tile([255])) + List.filled(skipping, tile([], [255])))
  "used".repeat(vote.used.count())
    + "skipped".repeat(vote.skipped.count())
    + "unsettled".repeat(vote.unsettled.count())
}

test outcome {
  0, 0 => ""
  1, 0 => "used"
  3, 1 => "used"
  6, 2 => "used"
  5, 2 => "unsettled"
  1, 1 => "unsettled"
  2, 5 => "unsettled"
  1, 3 => "skipped"
  0, 1 => "skipped"
}

// Returns the ways in which a tile is flagged, among three others that are alike.
fn clashes(odd: Usage, rest: Usage) -> List<Clash> {
  vote = among([odd, rest, rest, rest])
  Clash.all.filter(clash => vote.flags(0, clash))
}

test "it takes 4 gaps with a level that the rest uses, however many such levels they have" {
  combed = tile([], [1, 2, 3, 5, 6, 8, 9, 253, 254])
  expect clashes(combed, tile([1, 2, 3, 5, 6, 8, 9])) == []
  expect clashes(combed, tile([1, 3, 5, 8])) == []
  expect clashes(combed, tile([2, 6, 8, 254])) == [:skips_used]
}

test "it takes 4 used levels that the rest skips, even if they're in one gap" {
  expect clashes(tile([1, 2, 3, 9]), tile([], [1, 2, 3, 4])) == []
  expect clashes(tile([1, 2, 3, 4]), tile([], [1, 2, 3, 4])) == [:uses_skipped]
}

test "a tile can go against the rest in both ways, each with its own levels" {
  (odd, rest) = (tile([2, 4, 6, 8, 10], [3, 5, 7, 9]), tile([1, 3, 5, 7, 9], [2, 4, 6, 8]))
  expect clashes(odd, rest) == [:skips_used, :uses_skipped]

  vote = among([odd, rest, rest, rest])
  expect Clash.all.map(clash => listed(vote.clashing_levels(0, clash)))
    == [[3, 5, 7, 9], [2, 4, 6, 8]]
}

test "a tile's own vote can leave its levels unsettled" {
  vote = among([tile([], [1, 3, 5, 7]), tile([1, 3, 5, 7]), tile([1, 3, 5, 7])])
  expect vote.unsettled.count() == 4 and not vote.differs(each(0..3))
}
