// Finds the families that are often cited together.
import ./families { FamilyId }
import ./pairs { Basis, Pairs }

// `together` is the number of families that cite both this one and the one that was asked about.
pub data Companion { family: FamilyId, together: Int }

// The most often cited together come first, and ties are in order of id.
pub fn companions(pairs: Pairs, basis: Basis, family: FamilyId, at_least: Int) -> List<Companion> {
  var counts = Map<FamilyId, Int>()
  for citing in pairs.families_citing(basis, family) {
    for other in pairs.families_cited_by(basis, citing) {
      if other != family { counts.increment(other) }
    }
  }

  var found = List<Companion>()
  for other, together in counts {
    if together >= at_least { found.push(Companion { family: other, together }) }
  }

  found.sorted_by(companion => (-companion.together, companion.family[..]))
}
