// The code counts votes by each different list of patterns, and the claims count them by tile.
part of signs

spec fn met_votes(pattern: Pattern, lists: [List<Pattern>], met: [u16], counts: [Int]) -> Int {
  met.sum(
    number => if number < lists.size
        and number < counts.size
        and pattern.has_vote_of(lists[number]) {
      counts[number]
    } else {
      0
    }
  )
}

proof fn one_more_vote(
  pattern: Pattern,
  lists: [List<Pattern>],
  met: [u16],
  counts: [Int],
  number: u16,
) {
  require number < lists.size, counts.size == lists.size
  claim met_votes(pattern, lists, met, counts.with_item_at(number, counts[number] + 1))
    == met_votes(pattern, lists, met, counts)
      + if pattern.has_vote_of(lists[number]) { met.count_of(number) } else { 0 }

  if met.size > 0 {
    one_more_vote(pattern, lists, met[..met.size - 1], counts, number)
  }
}

spec fn tally_votes(pattern: Pattern, tally: [([Pattern], Int)]) -> Int {
  (shown, count) = tally.last() else return 0
  tally_votes(pattern, tally[..tally.size - 1]) + if pattern.has_vote_of(shown) { count } else { 0 }
}
