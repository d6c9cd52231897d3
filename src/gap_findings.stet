// Adds up the counts behind a region's flags for gaps.
import ./gap_vote { Clash }
import ./levels { Levels }
import ./survey { Survey }

// The counts for the tiles that are flagged in one way and color. `levels` has each level in which
// any of them goes against the rest in that way.
pub data GapFinding { color: Size, clash: Clash, tiles: Size, pixels: Size, levels: Levels }

// Its numbers are the totals of just those members that are flagged in its way and color.
pub spec fn GapFinding.adds_up(self, survey: Survey, members: [Size]) -> Bool {
  opaque
  vote = survey.gap_votes.get(@color) else return false
  @tiles == members.count(i => vote.finds_clash(i, @clash))
    and @pixels
      == members.sum(i => if vote.finds_clash(i, @clash) { survey.pixels_in(i) } else { 0 })
    and every level: u8 {
      @levels.has(level) == any i in members {
        vote.finds_clash(i, @clash) and vote.clashes_at(i, @clash, level)
      }
    }
}

// There's one finding for each way and color in which a member is flagged, and no other.
pub spec fn cover(findings: [GapFinding], survey: Survey, members: [Size]) -> Bool {
  (every finding in findings { finding.tiles > 0 and finding.adds_up(survey, members) })
    and every color, vote in survey.gap_votes {
      every clash: Clash {
        times_found(findings, color, clash) == Int(any i in members { vote.finds_clash(i, clash) })
      }
    }
}

// The same, for the first ways and colors in the report's order.
spec fn cover_first(findings: [GapFinding], survey: Survey, members: [Size], done: Int) -> Bool {
  (every finding in findings { finding.tiles > 0 and finding.adds_up(survey, members) })
    and every color, vote in survey.gap_votes {
      every clash: Clash {
        times_found(findings, color, clash)
          == Int(2 * color + Int(clash) < done and any i in members { vote.finds_clash(i, clash) })
      }
    }
}

pub spec fn times_found(findings: [GapFinding], color: Int, clash: Clash) -> Int {
  findings.count(finding => finding.color == color and finding.clash == clash)
}

// Returns them in the report's order.
pub fn among(survey: Survey, members: [Size]) -> List<GapFinding> {
  claim cover(result, survey, members)

  var findings = List<GapFinding>()
  for color in 0..survey.gap_votes.size {
    invariant cover_first(findings, survey, members, 2 * color)

    for done, clash in Clash.all {
      invariant cover_first(findings, survey, members, 2 * color + done)

      finding = count(survey, color, clash, members)
      if finding.tiles > 0 { findings.push(finding) }
    }
  }

  findings
}

fn count(survey: Survey, color: Size, clash: Clash, members: [Size]) -> GapFinding {
  claim result.color == color and result.clash == clash and result.adds_up(survey, members)

  vote = survey.gap_votes[color]
  var finding = GapFinding { color, clash, tiles: 0, pixels: 0, levels: Levels {} }
  for done, index in members {
    invariant finding.adds_up(survey, members[..done])

    if not vote.flags(index, clash) { continue }
    finding.tiles += 1
    finding.pixels += survey.tiles[index].pixel_count()
    finding.levels.add_all(vote.clashing_levels(index, clash))
  }

  finding
}
