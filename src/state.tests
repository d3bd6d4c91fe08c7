// These tests break each rule on purpose. The routes never do, so nothing else would notice if a
// rule were weakened or removed.
import tasks
import time { Date }
import ./ownership { Owners, Transfer }
import ./samples { day, sample_filing }

// The name of the rule that's broken if EP makes this edit, or "" if there's none.
fn broken_by(before: State, make_edit: fn(edit State)) -> Text {
  var after = copy before, tx = saved_state.fake_tx("EP", Moment.epoch())
  make_edit(edit after)
  saved_state.run_rules(before, after, edit tx)
  tx.broken_rule?.text() else ""
}

fn State.post_filing(edit self, id: FilingId, filing: Filing) {
  @post_filings(office.for_test(id.first_bytes(2)), Map.of_pairs([(id, filing)]))
}

test "an office changes only its own records" {
  expect broken_by(State {}, state => state.post_filing("EP1", sample_filing())) == ""
  expect broken_by(State {}, state => state.post_filing("US1", sample_filing())).contains("its own")

  var before = State {}
  before.post_filing("US1", sample_filing())
  link = Link { filing: "US1", other: "EP1" }
  expect broken_by(before, state => state.post_links(office.for_test("US"), [link]))
    .contains("its own")

  citation = Citation { citing: "US1", cited: "EP1", date: day("2020-01-01"), source: :examiner }
  expect broken_by(before, state => state.post_citations(office.for_test("US"), [citation]))
    .contains("its own")
}

test "no citation is accepted with a date before its filing" {
  var before = State {}
  before.post_filing("EP1", Filing { ..sample_filing(), filed: day("2010-01-01") })
  (date, is_early) = each(("2009-12-31", true), ("2010-01-01", false))
  citation = Citation { citing: "EP1", cited: "US1", date: day(date), source: :examiner }
  broken = broken_by(before, state => state.register.add_citation(office.for_test("EP"), citation))
  expect if is_early { broken.contains("before its filing") } else { broken == "" }
}

test "the catalog has just the published filings" {
  filing = sample_filing()
  expect broken_by(State {}, state => state.catalog.publish([("EP1", filing)]))
    .contains("just the published")
  expect broken_by(
    State {},
    state => state.register.put_filing(office.for_test("EP"), "EP1", filing),
  ).contains("just the published")
}

// A post or a start that touches each citation of EP1 by US1.
type Step = cite | restart | rejudge | correct | merge | split | take_back | publish | withdraw

fn days(count: Size) -> List<Date> { List.filled_by(count, n => Date.from_day_number(n + 15_000)) }

// A step may go through a large filing a few times, but not once for each of 1,000 citations. A
// test counts CPU time in steps, so the machine's speed doesn't matter.
fn expect_quick_steps(cited: Filing, citing: Filing, limit: Duration) {
  (ep, us) = (office.for_test("EP"), office.for_test("US"))
  citations =
    days(1_000).map(date => Citation { citing: "US1", cited: "EP1", date, source: :examiner })
  link = Link { filing: "EP1", other: "EP0" }

  var state = State {}
  state.post_filing("EP0", sample_filing())
  state.post_filing("EP1", cited)
  state.post_filing("US1", citing)
  for step in Step.all {
    state = tasks.isolated(limits: tasks.Limits { cpu: :total(limit) }, () => {
      var after = copy state
      match step {
        :cite => after.post_citations(us, citations)
        :restart => expect after.catalog.misjudged(OwnerMatcher()).is_empty()
        :rejudge => after.rejudge(["EP1", "US1"])
        :correct => after.post_filing("EP1", Filing { ..cited, title: "A gadget" })
        :merge => after.post_links(ep, [link])
        :split => after.withdraw_links(ep, [link])
        :take_back => after.post_filing("EP1", Filing { ..cited, published: none })
        :publish => after.post_filing("EP1", cited)
        :withdraw => after.withdraw_citations(us, citations)
      }

      after
    })

    is_counted = step is not (:take_back | :withdraw)
    family = if step is :merge { "EP0" } else { "EP1" }
    expect (state.catalog.tally.pairs.count_citing(:anyone, family) == 1) == is_counted
  }
}

test "a post's work doesn't grow as its citations times their filings' transfers" {
  transfers = days(10_000).map(date => Transfer { date, owners: ["Bolt"] })
  (cited, citing) = each(
    (Filing { ..sample_filing(), transfers }, sample_filing(owner: "Cog")),
    (sample_filing(), Filing { ..sample_filing(), transfers }),
  )

  expect_quick_steps(cited, citing, limit: 200ms)
}

// It has as many owners as it may, whose names are about as long as they may be.
fn owned_by_many(prefix: Str, letter: Str, by_sale: Bool) -> Filing {
  owners: Owners = List.filled_by(100, n => "{prefix}{n}{letter.repeat(290 / letter.size)}")
  if not by_sale { return Filing { ..sample_filing(), owners } }
  Filing { ..sample_filing(), transfers: [Transfer { date: day("2010-06-01"), owners }] }
}

test "a long name's key isn't worked out again for each citation" {
  set_time_limit(120s)
  (letter, by_sale) = (each("ά", "É", "й", "각", "ﾊﾞ", "株", "’"), each(false, true))
  (cited, citing) = each(
    (owned_by_many("a", letter, by_sale), sample_filing(owner: "Cog")),
    (sample_filing(), owned_by_many("b", letter, by_sale)),
    (owned_by_many("a", letter, by_sale), owned_by_many("b", letter, by_sale)),
  )

  // Looking each name up takes under half of this.
  expect_quick_steps(cited, citing, limit: 1s)
}
