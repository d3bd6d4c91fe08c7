import server/saved_state
import ./link { Link }
import ./samples { day }

const date = day("2020-01-01")

fn three_families() -> Families {
  var families = Families()
  _ = families.put_filings([("EP1", date), ("EP2", date), ("EP3", date)])
  families
}

test "a pair is two different families" {
  (citing, is_allowed) = each(("EP2", true), ("EP1", false), ("EP9", false))
  (before, families) = (Pairs(), three_families())
  var after = copy before, tx = saved_state.fake_tx("EP", Moment.epoch())
  after.set(("anyone", "EP1", citing), date)
  after.guard_rules(before, families, Set(), edit tx)
  expect (tx.broken_rule is none) == is_allowed
}

test "a merge can't leave a pair under an old name" {
  var pairs = Pairs(), tx = saved_state.fake_tx("EP", Moment.epoch())
  pairs.set(each(("anyone", "EP2", "EP3"), ("examiners", "EP3", "EP2")), date)
  before = three_families()
  var merged = copy before
  _ = merged.add_links([Link { filing: "EP1", other: "EP2" }])
  pairs.guard_rules(pairs, merged, merged.changed_since(before), edit tx)
  expect tx.broken_rule is not none
}
