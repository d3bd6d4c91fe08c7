// The citations between published filings, the ruling on each, and the pairs of families that
// they add up to.
import time { Date }
import server/saved_state { Tx }
import server/store
import ./citation { Citation, CitationKey, Source }
import ./families { Families, FamilyId }
import ./filing { FilingId }
import ./pairs { Basis, PairKey, Pairs, is_counted_by, key_of }
import ./ruling { Ruling }

// Whether a citation with this ruling counts toward this pair.
pub spec fn is_evidence(citation: Citation, ruling: Ruling?, key: PairKey) -> Bool {
  (basis, cited, citing) = key
  ruling is some(:counts(pair))
    and pair.cited == cited
    and pair.citing == citing
    and (basis == "anyone" or (basis == "examiners" and citation.source is :examiner))
}

// The pairs that a citation with this ruling is evidence for, which is one for each basis.
fn pairs_shown_by(citation: Citation, ruling: Ruling?) -> List<PairKey> {
  claim every key: PairKey { result.has(key) == is_evidence(citation, ruling, key) }

  some(:counts(pair)) = ruling else return []
  Basis.all.filter(basis => is_counted_by(basis, citation.source)).map(basis => key_of(basis, pair))
}

data RulingIndexes {
  cited: store.Index<FilingId>,
  evidence: store.Index<(Text, FamilyId, FamilyId, Date)>,
}

RulingIndexes is store.Indexes<CitationKey, Ruling> {
  // This doesn't loop over `pairs_shown_by`, since a proof can't follow an index that a loop fills.
  fn add_keys(edit self, key: CitationKey, ruling: Ruling) {
    (_, cited, date, source) = key
    @cited.add(cited)
    :counts(pair) = ruling else return
    @evidence.add((Basis.anyone.name, pair.cited, pair.citing, date))
    if source == Source.examiner.name {
      @evidence.add((Basis.examiners.name, pair.cited, pair.citing, date))
    }
  }
}

pub type Tally {
  rulings: store.Table<CitationKey, Ruling, store.InMemory, RulingIndexes> = store.Table(),
  pub readonly pairs: Pairs = Pairs(),
}

pub Tally is store.Tables

pub fn Tally.new() -> Tally { Tally {} }

pub spec fn Tally.ruling(self, citation: Citation) -> Ruling? { @rulings.row(citation.key()) }

pub spec fn Tally.shows(self, citation: Citation, pair: PairKey) -> Bool {
  is_evidence(citation, @ruling(citation), pair)
}

// Whether this is the date of a citation that counts toward the pair, or is none and there's no
// such citation. That it's the earliest depends on the order of an index, and is only tested.
spec fn Tally.supports(self, pair: PairKey, date: Date?) -> Bool {
  if date is none {
    every citation: Citation { not @shows(citation, pair) }
  } else {
    any citation: Citation { @shows(citation, pair) and date == citation.date }
  }
}

// A pair is here exactly when one of its citations counts.
pub spec fn Tally.is_valid(self) -> Bool {
  opaque
  every pair: PairKey { @supports(pair, @pairs.date_of(pair)) }
}

// Gives each citation its ruling, or removes it if it has none. Returns the families whose totals
// may have changed.
pub fn Tally.record(edit self, rulings: [(Citation, Ruling?)]) -> List<FamilyId> {
  claim if (old self).is_valid() { @is_valid() }
  claim @has_recorded(old self, rulings)

  stale = @put_rulings(rulings).keys()
  spec ruled = self
  for done, pair in stale {
    invariant identical(@rulings, ruled.rulings)
    invariant every other: PairKey {
      if stale[..done].has(other) {
        ruled.supports(other, @pairs.date_of(other))
      } else {
        @pairs.date_of(other) == (old @pairs).date_of(other)
      }
    }

    @pairs.set(pair, @first_evidence(pair))
  }

  prove every pair: PairKey {
    if (old self).is_valid() and not stale.has(pair) {
      ruled.supports(pair, (old @pairs).date_of(pair))
    }
  }

  stale.map(((_, cited, _)) => cited)
}

// Whether each of these citations has a ruling that it was given, and the others have kept theirs.
pub spec fn Tally.has_recorded(self, before: Tally, rulings: [(Citation, Ruling?)]) -> Bool {
  every citation: Citation {
    if any given in rulings { given.0 == citation } {
      rulings.has((citation, @ruling(citation)))
    } else {
      @ruling(citation) == before.ruling(citation)
    }
  }
}

// Returns the pairs that have gained or lost a citation.
fn Tally.put_rulings(edit self, rulings: [(Citation, Ruling?)]) -> Set<PairKey> {
  claim identical(@pairs, old @pairs) and @has_recorded(old self, rulings)
  claim @has_same_evidence(old self, result)

  var stale = Set<PairKey>()
  for done, (citation, ruling) in rulings {
    invariant @has_recorded(old self, rulings[..done])

    // A pair that isn't stale still has just the citations that it had.
    invariant @has_same_evidence(old self, stale)

    key = citation.key()
    former = @rulings.get(key)
    if former == ruling { continue }
    if ruling is some(new) { @rulings.put(key, new) } else { @rulings.remove(key) }
    stale.extend(pairs_shown_by(citation, former) + pairs_shown_by(citation, ruling))
  }

  stale
}

spec fn Tally.has_same_evidence(self, before: Tally, apart_from: Set<PairKey>) -> Bool {
  every pair: PairKey {
    every citation: Citation {
      apart_from.has(pair) or @shows(citation, pair) == before.shows(citation, pair)
    }
  }
}

// The date of the earliest citation that counts toward this pair.
fn Tally.first_evidence(self, pair: PairKey) -> Date? {
  claim @supports(pair, result)

  earliest = @rulings.all_by(it => it.evidence).under(pair).limit(1).keys()
  Citation.from_key(try earliest.first()).date
}

// The citations that have one of these filings at either end.
pub fn Tally.citations_at(self, ids: [FilingId]) -> List<Citation> {
  claim every citation: Citation {
    result.has(citation)
      == (@ruling(citation) is not none and (ids.has(citation.citing) or ids.has(citation.cited)))
  }

  var keys = Set<CitationKey>()
  for done, id in ids {
    invariant every key: CitationKey {
      keys.has(key)
        == (@rulings.row(key) is not none and (ids[..done].has(key.0) or ids[..done].has(key.1)))
    }

    keys.extend(@rulings.all().under(id).keys())
    keys.extend(@rulings.all_with_key(it => it.cited, id).keys())
  }

  keys.map(key => Citation.from_key(key))
}

// The citations that a filing makes, each with its ruling.
pub fn Tally.rulings_from(self, id: FilingId) -> List<(Citation, Ruling)> {
  claim every citation: Citation {
    if citation.citing == id and @ruling(citation) is some(ruling) {
      result.has((citation, ruling))
    }
  }

  @rulings.all().under(id).to_list().map(((key, ruling)) => (Citation.from_key(key), ruling))
}

// A page of the citations that a filing has received.
pub fn Tally.citations_of(
  self,
  id: FilingId,
  cursor: Str,
  limit: Int,
) -> store.Page<(Citation, Ruling)> {
  @rulings
    .all_with_key(it => it.cited, id)
    .page(cursor, limit, (key, ruling) => (Citation.from_key(key), ruling))
}

pub fn Tally.guard_rules(
  self,
  before: Tally,
  families: Families,
  regrouped: Set<FilingId>,
  edit tx: Tx,
) {
  Tally { rulings, pairs } = self  // A new table won't compile until it's listed here.

  is_public = rulings.all_changes(before.rulings, ((citing, cited, _, _), _, ruling) => {
    ruling is none or (families.has(citing) and families.has(cited))
  })

  none_left_over = regrouped.all(id => families.has(id) or @citations_at([id]).is_empty())
  tx.guard_rule("a citation is shown only between published filings", is_public and none_left_over)
  pairs.guard_rules(before.pairs, families, regrouped, edit tx)
}
