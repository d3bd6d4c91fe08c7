// The citations between published filings, the ruling on each, and the pairs of families that
// they add up to.
import time { Date }
import server/saved_state { Tx }
import server/store
import ./citation { Citation, CitationKey }
import ./families { Families, FamilyId }
import ./filing { FilingId }
import ./pairs { Basis, PairKey, Pairs, is_counted_by, key_of }
import ./ruling { Ruling }

// The pairs that a citation with this ruling is evidence for, which is one for each basis.
fn pairs_shown_by(citation: Citation, ruling: Ruling?) -> List<PairKey> {
  some(:counts(pair)) = ruling else return []
  Basis.all.filter(basis => is_counted_by(basis, citation.source)).map(basis => key_of(basis, pair))
}

data RulingIndexes {
  cited: store.Index<FilingId>,
  evidence: store.Index<(Text, FamilyId, FamilyId, Date)>,
}

RulingIndexes is store.Indexes<CitationKey, Ruling> {
  fn add_keys(edit self, key: CitationKey, ruling: Ruling) {
    citation = Citation.from_key(key)
    @cited.add(citation.cited)
    for (basis, cited, citing) in pairs_shown_by(citation, ruling) {
      @evidence.add((basis, cited, citing, citation.date))
    }
  }
}

pub type Tally {
  rulings: store.Table<CitationKey, Ruling, store.InMemory, RulingIndexes> = store.Table(),
  pub readonly pairs: Pairs = Pairs(),
}

pub Tally is store.Tables

pub fn Tally.new() -> Tally { Tally {} }

// Gives each citation its ruling, or removes it if it has none. Returns the families whose totals
// may have changed.
pub fn Tally.record(edit self, rulings: [(Citation, Ruling?)]) -> List<FamilyId> {
  var stale = Set<PairKey>()
  for (citation, ruling) in rulings {
    key = citation.key()
    former = @rulings.get(key)
    if former == ruling { continue }
    if ruling is some(new) { @rulings.put(key, new) } else { @rulings.remove(key) }
    stale.extend(pairs_shown_by(citation, former) + pairs_shown_by(citation, ruling))
  }

  for pair in stale { @pairs.set(pair, @first_evidence(pair)) }
  stale.map(((_, cited, _)) => cited)
}

// The date of the earliest citation that counts toward this pair.
fn Tally.first_evidence(self, pair: PairKey) -> Date? {
  earliest = @rulings.all_by(it => it.evidence).under(pair).limit(1).keys()
  Citation.from_key(try earliest.first()).date
}

// The citations that have one of these filings at either end.
pub fn Tally.citations_at(self, ids: [FilingId]) -> List<Citation> {
  var keys = Set<CitationKey>()
  for id in ids {
    keys.extend(@rulings.all().under(id).keys())
    keys.extend(@rulings.all_with_key(it => it.cited, id).keys())
  }

  keys.map(key => Citation.from_key(key))
}

// A page of the citations that a filing has received.
pub fn Tally.citations_of(
  self,
  id: FilingId,
  cursor: Str,
  limit: Int,
) -> store.Page<(Citation, Ruling)> {
  @rulings
    .all_with_key(it => it.cited, id)
    .page(cursor, limit, (key, ruling) => (Citation.from_key(key), ruling))
}

pub fn Tally.guard_rules(
  self,
  before: Tally,
  families: Families,
  regrouped: Set<FilingId>,
  edit tx: Tx,
) {
  Tally { rulings, pairs } = self  // A new table won't compile until it's listed here.

  is_public = rulings.all_changes(before.rulings, ((citing, cited, _, _), _, ruling) => {
    ruling is none or (families.has(citing) and families.has(cited))
  })

  none_left_over = regrouped.all(id => families.has(id) or @citations_at([id]).is_empty())
  tx.guard_rule("a citation is shown only between published filings", is_public and none_left_over)
  pairs.guard_rules(before.pairs, families, regrouped, edit tx)
}
