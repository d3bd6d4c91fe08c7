// These tests break each rule on purpose. The routes never do, so nothing else would notice if a
// rule were weakened or removed.
import tasks
import time { Date }
import ./ownership { Transfer }
import ./samples { day, sample_filing }

// The name of the rule that's broken if EP makes this edit, or "" if there's none.
fn broken_by(before: State, make_edit: fn(edit State)) -> Text {
  var after = copy before, tx = saved_state.fake_tx("EP", Moment.epoch())
  make_edit(edit after)
  saved_state.run_rules(before, after, edit tx)
  tx.broken_rule?.text() else ""
}

fn State.post_filing(edit self, id: FilingId, filing: Filing) {
  @post_filings(office.for_test(id.first_bytes(2)), Map.of_pairs([(id, filing)]))
}

test "an office changes only its own records" {
  expect broken_by(State {}, state => state.post_filing("EP1", sample_filing())) == ""
  expect broken_by(State {}, state => state.post_filing("US1", sample_filing())).contains("its own")

  var before = State {}
  before.post_filing("US1", sample_filing())
  link = Link { filing: "US1", other: "EP1" }
  expect broken_by(before, state => state.post_links(office.for_test("US"), [link]))
    .contains("its own")

  citation = Citation { citing: "US1", cited: "EP1", date: day("2020-01-01"), source: :examiner }
  expect broken_by(before, state => state.post_citations(office.for_test("US"), [citation]))
    .contains("its own")
}

test "no citation is accepted with a date before its filing" {
  var before = State {}
  before.post_filing("EP1", Filing { ..sample_filing(), filed: day("2010-01-01") })
  (date, is_early) = each(("2009-12-31", true), ("2010-01-01", false))
  citation = Citation { citing: "EP1", cited: "US1", date: day(date), source: :examiner }
  broken = broken_by(before, state => state.register.add_citation(office.for_test("EP"), citation))
  expect if is_early { broken.contains("before its filing") } else { broken == "" }
}

test "the catalog has just the published filings" {
  filing = sample_filing()
  expect broken_by(State {}, state => state.catalog.publish([("EP1", filing)]))
    .contains("just the published")
  expect broken_by(
    State {},
    state => state.register.put_filing(office.for_test("EP"), "EP1", filing),
  ).contains("just the published")
}

// A post that touches each citation of EP1 by US1.
type Step = cite | correct | merge | split | take_back | publish | withdraw

// A post may go through a large filing a few times, but not once for each citation. A test counts
// CPU time in steps, so the machine's speed doesn't matter.
test "a post's work doesn't grow as its citations times their filings' transfers" {
  (ep, us) = (office.for_test("EP"), office.for_test("US"))
  dates = List.filled_by(10_000, n => Date.from_day_number(n + 15_000))
  transfers = dates.map(date => Transfer { date, owners: ["Bolt"] })
  (cited, citing) = each(
    (Filing { ..sample_filing(), transfers }, sample_filing(owner: "Cog")),
    (sample_filing(), Filing { ..sample_filing(), transfers }),
  )

  citations =
    dates[..1_000].map(date => Citation { citing: "US1", cited: "EP1", date, source: :examiner })
  link = Link { filing: "EP1", other: "EP0" }

  var state = State {}
  state.post_filing("EP0", sample_filing())
  state.post_filing("EP1", cited)
  state.post_filing("US1", citing)
  for step in Step.all {
    state = tasks.isolated(limits: tasks.Limits { cpu: :total(200ms) }, () => {
      var after = copy state
      match step {
        :cite => after.post_citations(us, citations)
        :correct => after.post_filing("EP1", Filing { ..cited, title: "A gadget" })
        :merge => after.post_links(ep, [link])
        :split => after.withdraw_links(ep, [link])
        :take_back => after.post_filing("EP1", Filing { ..cited, published: none })
        :publish => after.post_filing("EP1", cited)
        :withdraw => after.withdraw_citations(us, citations)
      }

      after
    })

    is_counted = step is not (:take_back | :withdraw)
    family = if step is :merge { "EP0" } else { "EP1" }
    expect (state.catalog.tally.pairs.count_citing(:anyone, family) == 1) == is_counted
  }
}
