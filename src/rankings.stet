// Compares each family with the others of its year and field, which are its cohort.
import json { Json }
import server/saved_state { Tx }
import server/store
import ./families { Families, FamilyId }
import ./filing { Field }
import ./pairs { Basis, Pairs }

pub data Cohort { year: Int, field: Field }

// `cited_by` is the number of families that cite this one.
pub data Score { cohort: Cohort, cited_by: Size }

// The name of a basis, and a family.
type ScoreKey = (Text, FamilyId)

data ScoreIndexes {
  // By basis, field and year, and then the most cited first.
  order: store.Index<(Text, Field, Int, Int)>,
  cohort: store.Index<(Text, Field, Int)>,
}

ScoreIndexes is store.Indexes<ScoreKey, Score> {
  fn add_keys(edit self, key: ScoreKey, score: Score) {
    @order.add((key.0, score.cohort.field, score.cohort.year, -score.cited_by))
    @cohort.add_amount((key.0, score.cohort.field, score.cohort.year), score.cited_by)
  }
}

// Every family has a score on each basis, even if nobody cites it.
pub type Rankings {
  scores: store.Table<ScoreKey, Score, store.InMemory, ScoreIndexes> = store.Table(),
}

pub Rankings is store.Tables

pub fn Rankings.new() -> Rankings { Rankings {} }

// The cohort that a family is ranked in, or none if it isn't ranked.
pub spec fn Rankings.cohort_of(self, basis: Basis, family: FamilyId) -> Cohort? {
  @scores.row((basis.name, family))?.cohort
}

// `cohort` is none if no family goes by this id any longer.
pub fn Rankings.rescore(edit self, family: FamilyId, cohort: Cohort?, pairs: Pairs) {
  claim every basis: Basis {
    every id: FamilyId {
      @cohort_of(basis, id) == if id == family { cohort } else { (old self).cohort_of(basis, id) }
    }
  }

  for done, basis in Basis.all {
    invariant every by: Basis {
      every id: FamilyId {
        @cohort_of(by, id)
          == if id == family and Int(by) < done { cohort } else { (old self).cohort_of(by, id) }
      }
    }

    key: ScoreKey = (basis.name, family)
    score =
      cohort.map(found => Score { cohort: found, cited_by: pairs.count_citing(basis, family) })
    if @scores.get(key) == score { continue }
    if score is some(new) { @scores.put(key, new) } else { @scores.remove(key) }
  }
}

pub type Percent = Decimal(1)
pub type Multiple = Decimal(2)

pub data Standing {
  cited_by: Int,
  rank: Int,  // Families that tie share a rank, and the next rank skips as many.
  out_of: Int,
  percentile: Percent,       // The share of the cohort that's cited less, rounded down.
  times_average: Multiple?,  // This is none if nobody in the cohort is cited.
}

pub Standing is Json { writes_null = true }

pub fn Rankings.score_of(self, basis: Basis, family: FamilyId) -> Score {
  @scores.get((basis.name, family)) else panic("every family has a score")
}

pub fn Rankings.standing_of(self, basis: Basis, family: FamilyId) -> Standing {
  @standing(basis, @score_of(basis, family))
}

// Just this part of a standing, which takes half as long as the whole.
pub fn Rankings.percentile(self, basis: Basis, score: Score) -> Percent {
  Cohort { year, field } = score.cohort
  @percentile_among(@scores.count_by(it => it.cohort, (basis.name, field, year)), basis, score)
}

// `size` is that of the score's cohort.
fn Rankings.percentile_among(self, size: Int, basis: Basis, score: Score) -> Percent {
  Score { cohort: Cohort { year, field }, cited_by } = score
  place = (basis.name, field, year, -cited_by)
  behind = @scores.all_by(it => it.order).under((basis.name, field, year)).after(place).count()
  Percent.from_ratio(100 * behind, size, :down) else panic("a score is in its cohort")
}

// Counts what's on each side of the score in an index, and so takes no longer in a large cohort.
fn Rankings.standing(self, basis: Basis, score: Score) -> Standing {
  Score { cohort: Cohort { year, field }, cited_by } = score
  cohort = (basis.name, field, year)
  place = (basis.name, field, year, -cited_by)
  ahead = @scores.all_by(it => it.order).under(cohort).before(place).count()
  size = @scores.count_by(it => it.cohort, cohort)
  total = @scores.sum_by(it => it.cohort, cohort)
  Standing {
    cited_by,
    rank: ahead + 1,
    out_of: size,
    percentile: @percentile_among(size, basis, score),
    times_average: Multiple.from_ratio(cited_by * size, total, :half_up),
  }
}

// A page of a cohort, with the most cited first, and ties in order of id.
pub fn Rankings.page(
  self,
  basis: Basis,
  cohort: Cohort,
  cursor: Str,
  limit: Int,
) -> store.Page<(FamilyId, Standing)> {
  in_order = @scores.all_by(it => it.order).under((basis.name, cohort.field, cohort.year))
  in_order.page(cursor, limit, ((_, family), score) => (family, @standing(basis, score)))
}

// Whether the family has a score just if it exists, which is the number of its pairs.
fn Rankings.is_current(self, family: FamilyId, families: Families, pairs: Pairs) -> Bool {
  Basis.all.all(basis => match @scores.get((basis.name, family)) {
    some(score) =>
      families.is_family(family) and score.cited_by == pairs.count_citing(basis, family)
    none => not families.is_family(family)
  })
}

// `affected` has the families whose filings or pairs this change has edited. Each is checked once,
// because a count takes as long as the change has edits in its range.
pub fn Rankings.guard_rules(
  self,
  before: Rankings,
  families: Families,
  pairs: Pairs,
  affected: Set<FamilyId>,
  edit tx: Tx,
) {
  Rankings { scores } = self  // A new table won't compile until it's listed here.

  is_current = affected.all(id => @is_current(id, families, pairs))
    and scores.all_changes(
      before.scores,
      ((_, id), _, _) => affected.has(id) or @is_current(id, families, pairs),
    )
  tx.guard_rule("a family's score is the number of families that cite it", is_current)
}
