// The citations between published filings, and the ruling on each.
import server/saved_state { Tx }
import server/store
import ./citation { Citation, CitationKey }
import ./families { Families }
import ./filing { FilingId }
import ./ruling { Ruling }

data RulingIndexes { cited: store.Index<FilingId> }

RulingIndexes is store.Indexes<CitationKey, Ruling> {
  fn add_keys(edit self, key: CitationKey, _ruling: Ruling) { @cited.add(key.1) }
}

pub type Tally {
  rulings: store.Table<CitationKey, Ruling, store.InMemory, RulingIndexes> = store.Table(),
}

pub Tally is store.Tables

pub fn Tally.new() -> Tally { Tally {} }

// Gives each citation its ruling, or removes it if it has none.
pub fn Tally.record(edit self, rulings: [(Citation, Ruling?)]) {
  for (citation, ruling) in rulings {
    key = citation.key()
    if @rulings.get(key) == ruling { continue }
    if ruling is some(new) { @rulings.put(key, new) } else { @rulings.remove(key) }
  }
}

// The citations that have one of these filings at either end.
pub fn Tally.citations_at(self, ids: [FilingId]) -> List<Citation> {
  var keys = Set<CitationKey>()
  for id in ids {
    keys.extend(@rulings.all().under(id).keys())
    keys.extend(@rulings.all_with_key(it => it.cited, id).keys())
  }

  keys.map(key => Citation.from_key(key))
}

// A page of the citations that a filing has received.
pub fn Tally.citations_of(
  self,
  id: FilingId,
  cursor: Str,
  limit: Int,
) -> store.Page<(Citation, Ruling)> {
  @rulings
    .all_with_key(it => it.cited, id)
    .page(cursor, limit, (key, ruling) => (Citation.from_key(key), ruling))
}

pub fn Tally.guard_rules(self, before: Tally, families: Families, edit tx: Tx) {
  Tally { rulings } = self  // A new table won't compile until it's listed here.

  is_public = rulings.all_changes(before.rulings, ((citing, cited, _, _), _, ruling) => {
    ruling is none or (families.has(citing) and families.has(cited))
  })

  tx.guard_rule("a citation is shown only between published filings", is_public)
}
