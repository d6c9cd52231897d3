// The tiles vote on which levels of one color the rest uses and skips, and each is compared with
// the outcome.
import ./gaps { Usage }
import ./levels { Levels }

// A level is settled if one side has this many times the other's votes.
const majority = 3

// It takes this many gaps, or this many levels, to flag a tile.
const min_clashes = 4

// The ways for a tile to go against the rest, in the report's order.
pub type Clash = skips_used | uses_skipped

// `usages` has each tile's vote. The levels are the rest's.
pub type Vote {
  pub readonly usages: List<Usage>,
  pub readonly used: Levels,
  pub readonly skipped: Levels,
  pub readonly unsettled: Levels,
}
  claim every level: u8 {
    @used.has(level) == outvotes(users(@usages, level), skippers(@usages, level))
  }
  claim every level: u8 {
    @skipped.has(level) == outvotes(skippers(@usages, level), users(@usages, level))
  }
  claim every level: u8 {
    @unsettled.has(level)
      == (users(@usages, level) + skippers(@usages, level) > 0
        and not @used.has(level)
        and not @skipped.has(level))
  }

// The spec functions are the rules in README.md, with their own copies of its numbers.
pub spec fn users(usages: [Usage], level: u8) -> Int { usages.count(each => each.used.has(level)) }

pub spec fn skippers(usages: [Usage], level: u8) -> Int {
  usages.count(each => each.skipped.has(level))
}

pub spec fn outvotes(votes: Int, against: Int) -> Bool {
  votes + against > 0 and votes >= 3 * against
}

// The tile goes against the rest in this level.
pub spec fn Vote.clashes_at(self, index: Int, clash: Clash, level: u8) -> Bool {
  @usages.get(index) is some(usage) and match clash {
    :skips_used => usage.skipped.has(level) and @used.has(level)
    :uses_skipped => usage.used.has(level) and @skipped.has(level)
  }
}

pub spec fn Vote.finds_clash(self, index: Int, clash: Clash) -> Bool {
  @usages.get(index) is some(usage) and match clash {
    :skips_used => gaps_with(usage.skipped, @used, 256) >= 4
    :uses_skipped => range_list(0, 256).count(level => @clashes_at(index, clash, u8(level))) >= 4
  }
}

pub spec fn Vote.finds_odd(self, index: Int) -> Bool {
  @finds_clash(index, :skips_used) or @finds_clash(index, :uses_skipped)
}

// How many gaps have a wanted level under `end`. Each is counted at its lowest such level.
pub spec fn gaps_with(skipped: Levels, wanted: Levels, end: Int) -> Int {
  range_list(0, end).count(level => {
    skipped.has(u8(level)) and wanted.has(u8(level)) and not follows_wanted(skipped, wanted, level)
  })
}

// The skipped levels that lead up to this one include a wanted one.
pub spec fn follows_wanted(skipped: Levels, wanted: Levels, level: Int) -> Bool {
  any lower in 0..level {
    wanted.has(u8(lower)) and every between in lower..level { skipped.has(u8(between)) }
  }
}

pub fn among(take usages: List<Usage>) -> Vote {
  claim result.usages == old usages

  var using = [0; 256], skipping = [0; 256]
  for done, usage in usages {
    invariant every level: u8 {
      using[Int(level)] == users(usages[..done], level)
        and skipping[Int(level)] == skippers(usages[..done], level)
    }

    add_votes(usage.used, edit using)
    add_votes(usage.skipped, edit skipping)
  }

  used = Levels.where_true(level => wins(using[Int(level)], skipping[Int(level)]))
  skipped = Levels.where_true(level => wins(skipping[Int(level)], using[Int(level)]))
  unsettled = Levels.where_true(level => {
    using[Int(level)] + skipping[Int(level)] > 0
      and not used.contains(level)
      and not skipped.contains(level)
  })

  Vote { usages, used, skipped, unsettled }
}

fn add_votes(levels: Levels, edit votes: [Int; 256]) {
  claim every level: u8 {
    votes[Int(level)] == (old votes)[Int(level)] + Int(levels.has(level))
  }

  for level in 0..256 { votes[level] += Int(levels.contains(u8(level))) }
}

fn wins(votes: Int, against: Int) -> Bool { votes > 0 and votes >= majority * against }

// Returns the levels in which a tile goes against the rest in this way.
pub fn Vote.clashing_levels(self, index: Size, clash: Clash) -> Levels {
  claim every level: u8 { result.has(level) == @clashes_at(index, clash, level) }

  match clash {
    :skips_used => @usages[index].skipped.shared_with(@used)
    :uses_skipped => @usages[index].used.shared_with(@skipped)
  }
}

pub fn Vote.flags(self, index: Size, clash: Clash) -> Bool {
  claim result == @finds_clash(index, clash)

  count = match clash {
    :skips_used => count_gaps_with(@usages[index].skipped, @used)
    :uses_skipped => @clashing_levels(index, clash).count()
  }

  count >= min_clashes
}

pub fn Vote.differs(self, index: Size) -> Bool {
  claim result == @finds_odd(index)

  @flags(index, :skips_used) or @flags(index, :uses_skipped)
}

// Gaps never touch, so each run of skipped levels is one of them.
fn count_gaps_with(skipped: Levels, wanted: Levels) -> Int {
  claim result == gaps_with(skipped, wanted, 256)

  var count = 0, is_counted = false
  for level in 0..256 {
    invariant count == gaps_with(skipped, wanted, level)
    invariant is_counted == follows_wanted(skipped, wanted, level)

    if not skipped.contains(u8(level)) {
      is_counted = false
    } else if wanted.contains(u8(level)) and not is_counted {
      count += 1
      is_counted = true
    }
  }

  count
}

// Rule 9 of NOTES.md. A tile is only flagged if it uses a level that another skips, or the reverse.
pub proof fn shared_gaps_flag_nothing(vote: Vote, index: Size) {
  require every i, one in vote.usages {
    every j, other in vote.usages {
      every level: u8 {
        i == j or not (one.used.has(level) and other.skipped.has(level))
      }
    }
  }

  claim not vote.finds_odd(index)
}
