// Decides whether a citation counts.
import time { Date }
import ./families { FamilyId }
import ./owner_matcher { OwnerMatcher }
import ./ownership { Ownership, share_an_owner }

// One family citing another.
pub data Pair { citing: FamilyId, cited: FamilyId } where citing != cited

pub type Ruling = counts(Pair) | same_family | same_owner

// The filing at one end of a citation.
pub data Party { family: FamilyId, ownership: Ownership }

pub fn judge(citing: Party, cited: Party, date: Date, edit matcher: OwnerMatcher) -> Ruling {
  claim (result is :same_family) == (citing.family == cited.family)
  claim (result is :counts(_))
    == (citing.family != cited.family
      and not share_an_owner(citing.ownership, cited.ownership, date))

  claim if result is :counts(pair) { pair.citing == citing.family and pair.cited == cited.family }

  if citing.family == cited.family { return :same_family }
  (owners, cited_owners) = (citing.ownership.owners_on(date), cited.ownership.owners_on(date))
  if matcher.have_one_in_common(owners, cited_owners) { return :same_owner }
  :counts(Pair { citing: citing.family, cited: cited.family })
}
