import server/saved_state
import ./samples { day }

fn link_of(filing: FilingId, other: FilingId) -> Link { Link { filing, other } }

// EP1 to EP4, which were filed in that order and have no links.
fn four_filings() -> Families {
  var families = Families()
  _ = families.put_filings([1, 2, 3, 4].map(n => (FilingId("EP{n}"), day("200{n}-01-01"))))
  families
}

fn Families.names(self) -> Text {
  @members.all().values().map(member => member.family).join(" ")
}

test "a chain of links makes one family, named for its earliest filing" {
  var families = four_filings()
  expect families.add_links([link_of("EP4", "EP3"), link_of("EP1", "EP2")]).sorted()
    == ["EP2", "EP4"]
  expect families.names() == "EP1 EP1 EP3 EP3"
  expect families.add_links([link_of("EP2", "EP4")]).sorted() == ["EP3", "EP4"]
  expect families.filings_in("EP1") == ["EP1", "EP2", "EP3", "EP4"]
}

test "a corrected date renames a family, and a tie goes to the lowest id" {
  var families = four_filings()
  _ = families.add_links([link_of("EP1", "EP2"), link_of("EP2", "EP3")])
  _ = families.put_filings([("EP3", day("1999-01-01"))])
  expect families.names() == "EP3 EP3 EP3 EP4"
  _ = families.put_filings([("EP2", day("1999-01-01"))])
  expect families.names() == "EP2 EP2 EP2 EP4"
}

test "a family splits only when nothing else holds it together" {
  var families = four_filings()
  _ = families.add_links([link_of("EP1", "EP2"), link_of("EP2", "EP3"), link_of("EP3", "EP1")])
  expect families.remove_links([link_of("EP3", "EP1")]).is_empty()
  expect families.remove_filings(["EP2"]) == ["EP3"]
  expect families.names() == "EP1 EP3 EP4"
}

test "linked filings are published, and in one family" {
  before = four_filings()
  var after = copy before, tx = saved_state.fake_tx("EP", Moment.epoch())
  after.links.put(("EP1", each("EP2", "EP9")), ())
  after.guard_rules(before, edit tx)
  expect tx.broken_rule is not none
}
