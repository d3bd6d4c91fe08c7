// These tests break each rule on purpose. The routes never do, so nothing else would notice if a
// rule were weakened or removed.
import ./samples { day, sample_filing }

// The name of the rule that's broken if EP makes this edit, or "" if there's none.
fn broken_by(before: State, make_edit: fn(edit State)) -> Text {
  var after = copy before, tx = saved_state.fake_tx("EP", Moment.epoch())
  make_edit(edit after)
  saved_state.run_rules(before, after, edit tx)
  tx.broken_rule?.text() else ""
}

fn State.post_filing(edit self, id: FilingId, filing: Filing) {
  @post_filings(office.for_test(id.first_bytes(2)), Map.of_pairs([(id, filing)]))
}

test "an office changes only its own records" {
  expect broken_by(State {}, state => state.post_filing("EP1", sample_filing())) == ""
  expect broken_by(State {}, state => state.post_filing("US1", sample_filing())).contains("its own")

  var before = State {}
  before.post_filing("US1", sample_filing())
  link = Link { filing: "US1", other: "EP1" }
  expect broken_by(before, state => state.post_links(office.for_test("US"), [link]))
    .contains("its own")

  citation = Citation { citing: "US1", cited: "EP1", date: day("2020-01-01"), source: :examiner }
  expect broken_by(before, state => state.post_citations(office.for_test("US"), [citation]))
    .contains("its own")
}

test "the catalog has just the published filings" {
  filing = sample_filing()
  expect broken_by(State {}, state => state.catalog.publish([("EP1", filing)]))
    .contains("just the published")
  expect broken_by(
    State {},
    state => state.register.put_filing(office.for_test("EP"), "EP1", filing),
  ).contains("just the published")
}
