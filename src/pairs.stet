// Which families cite which. A pair of families is a row's key, so it can't be counted twice.
import time { Date }
import server/saved_state { Tx }
import server/store
import ./citation { Source }
import ./families { Families, FamilyId }
import ./filing { FilingId }
import ./ruling { Pair }

// Whose citations a reader wants to go by.
pub type Basis = examiners | anyone

pub table is_counted_by(basis: Basis, source: Source) -> Bool {
  :anyone    | _          => true
  :examiners | :examiner  => true
  :examiners | :applicant => false
}

// The name of a basis, the cited family and the citing one.
pub type PairKey = (Text, FamilyId, FamilyId)

pub fn key_of(basis: Basis, pair: Pair) -> PairKey { (basis.name, pair.cited, pair.citing) }

data PairIndexes { citing: store.Index<(Text, FamilyId)>, date: store.Index<(Text, Date)> }

PairIndexes is store.Indexes<PairKey, Date> {
  fn add_keys(edit self, key: PairKey, first_cited: Date) {
    (basis, _, citing) = key
    @citing.add((basis, citing))
    @date.add((basis, first_cited))
  }
}

pub type Pairs {
  // The date of the earliest citation that counts.
  first_cited: store.Table<PairKey, Date, store.InMemory, PairIndexes> = store.Table(),
}

pub Pairs is store.Tables

pub fn Pairs.new() -> Pairs { Pairs {} }

pub fn Pairs.date_of(self, key: PairKey) -> Date? { @first_cited.get(key) }

pub spec fn Pairs.cites(self, basis: Basis, citing: FamilyId, cited: FamilyId) -> Bool {
  @first_cited.row((basis.name, cited, citing)) is not none
}

// A pair has no date once none of its citations counts.
pub fn Pairs.set(edit self, key: PairKey, first_cited: Date?) {
  claim every other: PairKey {
    @date_of(other) == if other == key { first_cited } else { (old self).date_of(other) }
  }

  if @date_of(key) == first_cited { return }
  if first_cited is some(date) { @first_cited.put(key, date) } else { @first_cited.remove(key) }
}

// How many families cite this one.
pub fn Pairs.count_citing(self, basis: Basis, cited: FamilyId) -> Size {
  @first_cited.count_under((basis.name, cited))
}

pub fn Pairs.families_citing(self, basis: Basis, cited: FamilyId) -> List<FamilyId> {
  claim every citing: FamilyId { result.has(citing) == @cites(basis, citing, cited) }

  @first_cited.all().under((basis.name, cited)).keys().map(key => key.2)
}

// A walk's `map` would look up each row, and its `keys` reads only the index.
pub fn Pairs.families_cited_by(self, basis: Basis, citing: FamilyId) -> List<FamilyId> {
  claim every cited: FamilyId { result.has(cited) == @cites(basis, citing, cited) }
  claim every i in 0..result.size {
    every j in 0..i { result[i] != result[j] }
  }

  @first_cited.all_with_key(it => it.citing, (basis.name, citing)).keys().map(key => key.1)
}

// How many families first cited this one in a period.
pub fn Pairs.count_new(self, basis: Basis, cited: FamilyId, after: Date, through: Date) -> Size {
  @first_cited.all().under((basis.name, cited)).values().count(date => after < date <= through)
}

// The same for every family that has any. It reads only that period's pairs.
pub fn Pairs.count_new_by_family(
  self,
  basis: Basis,
  after: Date,
  through: Date,
) -> Map<FamilyId, Int> {
  var counts = Map<FamilyId, Int>()
  in_period =
    @first_cited.all_by(it => it.date).after((basis.name, after)).through((basis.name, through))
  for row in in_period { counts.increment(row.key().1) }
  counts
}

// A page of the families that cite this one, each with the date on which it first did.
pub fn Pairs.page_citing(
  self,
  basis: Basis,
  cited: FamilyId,
  cursor: Str,
  limit: Int,
) -> store.Page<(FamilyId, Date)> {
  @first_cited.all()
    .under((basis.name, cited))
    .page(cursor, limit, ((_, _, citing), date) => (citing, date))
}

// The families that this change has given a pair or taken one from, as the cited one.
pub fn Pairs.cited_since(self, before: Pairs) -> Set<FamilyId> {
  var changed = Set<FamilyId>()
  _ = @first_cited.all_changes(before.first_cited, ((_, cited, _), _, _) => {
    changed.add(cited)
    true
  })

  changed
}

// If a merged family's old name were left in a pair, that pair would be counted under both names.
// `regrouped` has the filings that this change has added, moved or removed.
pub fn Pairs.guard_rules(
  self,
  before: Pairs,
  families: Families,
  regrouped: Set<FilingId>,
  edit tx: Tx,
) {
  Pairs { first_cited } = self  // A new table won't compile until it's listed here.

  new_pairs_fit = first_cited.all_changes(before.first_cited, ((_, cited, citing), _, date) => {
    date is none or (cited != citing and families.is_family(cited) and families.is_family(citing))
  })

  none_left_over = regrouped.all(id => families.is_family(id) or not @mentions(id))
  tx.guard_rule(
    "a pair is two different families, by their present names",
    new_pairs_fit and none_left_over,
  )
}

fn Pairs.mentions(self, family: FamilyId) -> Bool {
  Basis.all.any(basis => {
    @count_citing(basis, family) > 0
      or @first_cited.count_by(it => it.citing, (basis.name, family)) > 0
  })
}
