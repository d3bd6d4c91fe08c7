import server/saved_state
import ./samples { day }

const cohort = Cohort { year: 2010, field: "H04L" }

// Families that are cited this many times, beside more cited ones of another year and field.
fn rankings_of(counts: [Size]) -> Rankings {
  var rankings = Rankings()
  for i, cited_by in counts {
    rankings.scores.put(("anyone", "EP{i}"), Score { cohort, cited_by })
  }

  for i, other in [Cohort { ..cohort, year: 2011 }, Cohort { ..cohort, field: "H04LX" }] {
    rankings.scores.put(("anyone", "US{i}"), Score { cohort: other, cited_by: 99 })
  }

  rankings
}

fn standings_of(counts: [Size]) -> List<Text> {
  rankings_of(counts).page(:anyone, cohort, "", 10).items.map(((family, it)) => {
    multiple = it.times_average?.text() else "-"
    "{family} {it.rank}/{it.out_of} {it.percentile} {multiple}"
  })
}

expect standings_of([1, 4, 0, 1])
  == ["EP1 1/4 75.0 2.67", "EP0 2/4 25.0 0.67", "EP3 2/4 25.0 0.67", "EP2 4/4 0.0 0.00"]

expect standings_of([2, 1, 0]).first() == "EP0 1/3 66.6 2.00"
expect standings_of([15, 1]) == ["EP0 1/2 50.0 1.88", "EP1 2/2 0.0 0.13"]  // A half rounds up.
expect standings_of([0, 0]) == ["EP0 1/2 0.0 -", "EP1 1/2 0.0 -"]
expect standings_of([7]) == ["EP0 1/1 0.0 1.00"]
expect standings_of([]).is_empty()

test "a family is never placed below one that's cited less" (counts: List<u8>) {
  rankings = rankings_of(counts.map(count => Size(count)))
  standings = rankings.page(:anyone, cohort, "", counts.size).items.map(((_, standing)) => standing)
  expect standings.size == counts.size
  for i in 1..standings.size {
    (above, below) = (standings[i - 1], standings[i])
    expect above.cited_by >= below.cited_by
    if above.cited_by == below.cited_by {
      expect above == below
    } else {
      // In a cohort of over a thousand, rounding can make two percentiles equal.
      expect above.rank < below.rank and above.percentile >= below.percentile
    }
  }
}

test "a family's score is the number of families that cite it" {
  var families = Families(), pairs = Pairs(), rankings = Rankings()
  _ = families.put_filings([("EP1", day("2010-01-01"))])
  is_scored = each(true, false)
  if is_scored { rankings.rescore("EP1", cohort, pairs) }
  is_cited_later = each(true, false)
  if is_cited_later { pairs.set(("anyone", "EP1", "EP2"), day("2020-01-01")) }

  var tx = saved_state.fake_tx("EP", Moment.epoch())
  rankings.guard_rules(Rankings(), families, pairs, families.changed_since(Families()), edit tx)
  expect (tx.broken_rule is none) == (is_scored and not is_cited_later)
}
