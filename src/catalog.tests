import server/saved_state
import ./samples { day, sample_filing }

test "a filing is in a family just if it's published" {
  var catalog = Catalog(), tx = saved_state.fake_tx("EP", Moment.epoch())
  if each(true, false) {
    catalog.filings.put("EP1", sample_filing())
  } else {
    _ = catalog.families.put_filings([("EP1", day("2010-01-01"))])
  }

  catalog.guard_rules(Catalog(), edit tx)
  expect (tx.broken_rule?.text() else "").contains("just if it's published")
}
