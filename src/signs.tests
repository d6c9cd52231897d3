const copied = Pattern.stretched(:copied(2))
const zeros = Pattern.stretched(:constant(2, 0))
const ones = Pattern.stretched(:constant(2, 1))

test commonest {
  []                             => none
  [[], []]                       => none
  [[], [], [zeros]]              => zeros
  [[zeros], [:no_sign]]          => :no_sign
  [[:no_sign], [zeros]]          => :no_sign
  [[zeros], [zeros], [:no_sign]] => zeros
  [[copied, zeros], [copied, ones], [ones], [copied]] => copied
}

test "scales that one factor could make are counted together" {
  a = Pattern.enlarged(Scale { runs: 19, lines: 28 })
  b = Pattern.enlarged(Scale { runs: 20, lines: 30 })
  expect commonest([[:no_sign], [a], [b]]) == a
}
