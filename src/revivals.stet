// Finds old inventions that are suddenly being cited again.
import time { Date }
import ./catalog { Catalog }
import ./families { FamilyId }
import ./filing { Field, sort_key }
import ./pairs { Basis }

const min_age_years = 10
const recent_years = 2
const earlier_years = 5  // These come just before the recent ones.
const min_recent = 3
const min_speedup = 3

// Each period begins the day after its date here. The recent one ends with `as_of`.
pub type Periods { filed_by: Date, earlier_after: Date, recent_after: Date, as_of: Date }

// Returns none if the calendar doesn't go back far enough.
pub fn Periods.ending(as_of: Date) -> Periods? {
  Periods {
    filed_by: try as_of.plus_months(-12 * min_age_years),
    earlier_after: try as_of.plus_months(-12 * (earlier_years + recent_years)),
    recent_after: try as_of.plus_months(-12 * recent_years),
    as_of,
  }
}

// The counts are of the families that first cited this one in each period. So a family that has
// cited it for years adds nothing by citing it again.
pub data Revival { family: FamilyId, recent: Size, earlier: Size }

fn is_sudden(recent: Size, earlier: Size) -> Bool {
  // A family whose yearly rate is steady or falling is never called a revival.
  claim if result { recent * earlier_years > earlier * recent_years }

  recent >= min_recent and recent * earlier_years >= min_speedup * earlier * recent_years
}

// In proportion to how many more citations it has had than its earlier rate would have brought.
fn Revival.surplus(self) -> Int { @recent * earlier_years - @earlier * recent_years }

// The largest surplus comes first, and ties are in order of id.
pub fn find(catalog: Catalog, basis: Basis, periods: Periods, field: Field?) -> List<Revival> {
  pairs = catalog.tally.pairs
  var found = List<Revival>()
  for family, recent in pairs.count_new_by_family(basis, periods.recent_after, periods.as_of) {
    if recent < min_recent { continue }  // Most stop here, before anything more is read.
    earliest = catalog.earliest_filing(family)
    if earliest.filed > periods.filed_by { continue }
    if field is some(wanted) and earliest.field != wanted { continue }
    earlier = pairs.count_new(basis, family, periods.earlier_after, periods.recent_after)
    if is_sudden(recent, earlier) { found.push(Revival { family, recent, earlier }) }
  }

  found.sorted_by(revival => (-revival.surplus(), sort_key(revival.family)))
}
