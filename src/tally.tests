import server/saved_state
import ./samples { day }

test "a citation is shown only between published filings" {
  date = day("2020-01-01")
  var both = Families(), tally = Tally(), tx = saved_state.fake_tx("EP", Moment.epoch())
  _ = both.put_filings([("EP1", date), ("EP2", date)])
  _ = tally.record([
    (Citation { citing: "EP1", cited: "EP2", date, source: :examiner }, some(:same_owner)),
  ])
  tally.guard_rules(Tally(), both, Set(), edit tx)
  expect tx.broken_rule is none

  var one = copy both
  _ = one.remove_filings([each("EP1", "EP2")])
  is_new = each(true, false)
  if is_new {
    tally.guard_rules(Tally(), one, Set(), edit tx)
  } else {
    tally.guard_rules(tally, one, one.changed_since(both), edit tx)
  }

  expect tx.broken_rule is not none
}
