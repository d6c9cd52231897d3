import ./samples { History }

const copied = Pattern.stretched(:copied(2))
const zeros = Pattern.stretched(:constant(2, 0))
const ones = Pattern.stretched(:constant(2, 1))
const rounded = Pattern.stretched(:rounded(2))
const rounded_down = Pattern.stretched(:rounded_down(2))

fn commonest_of(shown: [List<Pattern>]) -> Pattern? {
  winner = try most_voted(shown.map(patterns => (patterns[..], 1)))
  typical(winner, shown.map(patterns => (patterns[..], shown.count(each => each == patterns))))
}

test commonest_of {
  []                             => none
  [[], []]                       => none
  [[], [], [zeros]]              => zeros
  [[zeros], [:no_sign]]          => :no_sign
  [[:no_sign], [zeros]]          => :no_sign
  [[zeros], [zeros], [:no_sign]] => zeros
  [[copied, zeros], [copied, ones], [ones], [copied]] => copied
}

test "a tie goes to no sign, then to copied or constant bits, then to rounding to the nearest" {
  order = [Pattern.no_sign, each(copied, zeros), rounded, rounded_down]
  (a, b) = (each(0..4), each(0..4))
  expect commonest_of([[order[a]], [order[b]]]) == order[min(a, b)]
  expect commonest_of([[order[a]], [order[b]], [order[b]]]) == order[b]
}

test "a tie between copied and constant bits goes to the first" {
  expect commonest_of([[rounded], [copied], [zeros]]) == copied
  expect commonest_of([[rounded], [zeros], [copied]]) == zeros
}

test "scales that one factor could make are counted together" {
  a = Pattern.enlarged(Scale { runs: 19, lines: 28 })
  b = Pattern.enlarged(Scale { runs: 20, lines: 30 })
  expect commonest_of([[:no_sign], [a], [b]]) == b
}

test "a scale is taken from the bulk of the winner's tiles, and not from a few or from vague ones" {
  [low, middle, high] = [25, 26, 27].map(lines => Pattern.enlarged(Scale { runs: 5, lines }))
    else panic("there are three")

  // `high` has the most votes, and would flag `low`, though one factor made that and `middle`.
  expect commonest_of([[low], [high], [high], [middle], [middle], [middle]]) == middle

  vague = Pattern.enlarged(Scale { runs: 3, lines: 7 })
  precise = Pattern.enlarged(Scale { runs: 12, lines: 30 })
  expect commonest_of([[vague], [vague], [precise]]) == precise
}

test "keeping each list once changes nothing" (histories: [History; 6], picks: List<u8>) {
  measured = tiles.measure(samples.collage(samples.plan_of(histories)))
  among = picks.map(pick => Size(pick % 6))
  for aspect in aspects(:gray) {
    showings = Showings.of(measured, aspect)
    shown = measured.map(tile => patterns(tile, aspect))
    expect List.filled_by(showings.size(), i => copy showings.at(i)) == shown
    expect showings.commonest(among) == commonest_of(among.map(i => shown[i]))
  }
}

test "stripes aren't an enlargement, whichever way they run" {
  is_upright = each(true, false)
  stripes = samples.draw(32, 32, :gray, (x, y, _) => u8((if is_upright { x } else { y }) / 2 * 10))
  tile = tiles.measure(stripes)[0]
  expect patterns(tile, :columns).is_empty() and patterns(tile, :rows).is_empty()
}
