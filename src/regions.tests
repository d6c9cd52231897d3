import ./picture { Format }
import ./plain_gaps
import ./repeats { Scale }
import ./samples { History, listed, survey_of }

fn regions_in(plan: Str) -> List<Region> { find(survey_of(samples.collage(plan))) }

// All of each finding but the field that only proofs have, which `==` refuses.
fn compared(findings: [Finding]) -> List<(Aspect, Pattern, Size, Size, Counts)> {
  findings.map(each => (each.aspect, each.pattern, each.tiles, each.pixels, each.counts))
}

test "tiles join at corners but not around an edge, and the largest region is first" {
  found = regions_in("...z|z...|.z..")
  expect found.map(region => region.members) == [[4, 9], [3]]
  expect found[0].bounds == Area { left: 0, top: 32, width: 64, height: 64 }
}

test "a region's counts, worked by hand" {
  [region] = regions_in("...|zb.") else panic("there's one region")
  sixteenths = Levels.where_true(level => level % 16 == 0)
  doubled = Finding {
    aspect: :columns,
    pattern: :enlarged(Scale { runs: 14, lines: 28 }),
    tiles: 1,
    pixels: 1024,
    counts: :lines(LineCounts { pairs: 31, identical: 16, runs: 14, lines_in_runs: 28 }),
  }

  zeroed = Finding {
    aspect: :depth(0),
    pattern: :stretched(:constant(4, 0)),
    tiles: 2,
    pixels: 2048,
    counts: :levels(sixteenths),
  }

  expect compared(region.findings)
    == compared([zeroed, doubled, Finding { ..doubled, aspect: :rows }])
}

test "a region at the picture's edge has only the pixels that are there" {
  picture = samples.draw(84, 20, :gray, (x, y, channel) => {
    (if x < 64 { History.untouched } else { :zeroed_bits }).sample(x, y, channel)
  })

  [region] = find(survey_of(picture)) else panic("there's one region")
  expect region.bounds == Area { left: 64, top: 0, width: 20, height: 20 }
  expect region.findings.map(finding => finding.pixels) == [400]
}

test "a vague tile doesn't merge the counts of two factors in a region" {
  percents = [100, 100, 100, 100, 200, 250, 250]
  picture = samples.draw(6 * 32 + 10, 4, :gray, (x, y, _) => {
    History.untouched.sample(x * 100 / percents[x / 32], y, 0)
  })

  [region] = find(survey_of(picture)) else panic("there's one region")
  expect region.findings.map(finding => finding.tiles).sorted() == [1, 2]
}

test "the groups in every grid of 4 by 3 are the largest that touch" {
  for bits in 0..1 << 12 {
    is_flagged = List.filled_by(12, i => (bits >> i) & 1 == 1)

    // Each tile takes the lowest label beside it, for long enough to cross the grid.
    var labels = List.filled_by(12, i => i)
    for _ in 0..6 {
      for a in 0..12 {
        for b in 0..12 {
          is_near = (a % 4 - b % 4).abs() <= 1 and (a / 4 - b / 4).abs() <= 1
          if is_flagged[a] and is_flagged[b] and is_near { labels[a] = min(labels[a], labels[b]) }
        }
      }
    }

    tiles_here = List.filled_by(12, i => Size(i)).filter(i => is_flagged[i])
    expected =
      tiles_here.filter(i => labels[i] == i).map(i => tiles_here.filter(j => labels[j] == i))
    expect touching_groups(is_flagged, 4).map(members => members.sorted()) == expected
  }
}

test "a region's findings count each of its differing tiles once" (histories: [History; 6]) {
  found = survey_of(samples.collage(histories.map(each => "{Char(each.letter)}").join("")))
  for region in find(found) {
    expect not region.findings.is_empty()
    for comparison in found.comparisons {
      counted =
        region.findings.sum(each => if each.aspect == comparison.aspect { each.tiles } else { 0 })
      expect counted == region.members.count(index => comparison.differs(index))
    }
  }
}

test "tiles with gaps join a region like any others, and only they are in its counts of gaps" {
  [region] = find(survey_of(samples.collage("--z^-|----^"), finds_gaps: true))
    else panic("there's one region")
  expect region.members == [2, 3, 9] and region.findings.map(finding => finding.tiles) == [1]

  thirds = Levels.where_true(level => 100 < level < 140 and level % 3 == 0)
  expect region.gaps
    == [GapFinding { color: 0, clash: :skips_used, tiles: 2, pixels: 2048, levels: thirds }]
}

test "each region has counts, and those for gaps are the slow model's" (format: Format, seed: u64) {
  picture = samples.patchwork(format, seed)
  plain = plain_gaps.judge(picture, survey_of(picture))
  for region in find(survey_of(picture, finds_gaps: true)) {
    var expected = List<(Size, Str, Size, Size, List<u8>)>()
    for color, rest in plain {
      skipping = region.members.filter(i => rest.skips_used(i))
      using = region.members.filter(i => rest.uses_skipped(i))
      for (name, flagged, levels) in [
        (
          "skips_used",
          skipping,
          rest.used.filter(l => skipping.any(i => rest.tiles[i].skipped().has(l))),
        ),
        (
          "uses_skipped",
          using,
          rest.skipped.filter(l => using.any(i => rest.tiles[i].used.has(l))),
        ),
      ] {
        pixels = flagged.sum(i => min(32, picture.shape.width - 32 * i) * picture.shape.height)
        if not flagged.is_empty() { expected.push((color, name, flagged.size, pixels, levels)) }
      }
    }

    expect region.findings.size + region.gaps.size > 0
    expect region.gaps.map(
      each => (each.color, each.clash.name, each.tiles, each.pixels, listed(each.levels))
    ) == expected
  }
}
