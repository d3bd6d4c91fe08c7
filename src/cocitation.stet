// Finds the families that are often cited together.
import ./families { FamilyId }
import ./pairs { Basis, Pairs }

// `together` is the number of families that cite both this one and the one that was asked about.
pub data Companion { family: FamilyId, together: Int }

// The most often cited together come first, and ties are in order of id.
pub fn companions(pairs: Pairs, basis: Basis, family: FamilyId, at_least: Int) -> List<Companion> {
  var found = List<Companion>()
  for other, together in count_together(pairs, basis, Set.of([family])) {
    if together >= at_least { found.push(Companion { family: other, together }) }
  }

  found.sorted_by(companion => (-companion.together, companion.family[..]))
}

// For each other family, how many cite both it and at least one of `known`, if any do.
pub fn count_together(pairs: Pairs, basis: Basis, known: Set<FamilyId>) -> Map<FamilyId, Int> {
  var citers = Set<FamilyId>()
  for family in known { citers.extend(pairs.families_citing(basis, family)) }

  var counts = Map<FamilyId, Int>()
  for citing in citers.keys().sorted() {  // Lookups are faster in order.
    for other in pairs.families_cited_by(basis, citing) {
      if not known.has(other) { counts.increment(other) }
    }
  }

  counts
}
