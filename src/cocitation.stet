// Finds the families that are often cited together.
import ./families { FamilyId }
import ./filing { sort_key }
import ./pairs { Basis, Pairs }

// `together` is the number of families that cite both this one and the one that was asked about.
pub data Companion { family: FamilyId, together: Int }

// The most often cited together come first, and ties are in order of id.
pub fn companions(pairs: Pairs, basis: Basis, family: FamilyId, at_least: Int) -> List<Companion> {
  var found = List<Companion>()
  for other, together in count_cited(pairs, basis, pairs.families_citing(basis, family)) {
    if other != family and together >= at_least {
      found.push(Companion { family: other, together })
    }
  }

  found.sorted_by(companion => (-companion.together, sort_key(companion.family)))
}

pub spec fn cites_any(pairs: Pairs, basis: Basis, citing: FamilyId, known: Set<FamilyId>) -> Bool {
  any family in known { pairs.cites(basis, citing, family) }
}

// The families that cite any of `known`, once each. They're in order, which makes lookups faster.
pub fn families_citing_any(pairs: Pairs, basis: Basis, known: Set<FamilyId>) -> List<FamilyId> {
  claim every citing: FamilyId { result.has(citing) == cites_any(pairs, basis, citing, known) }
  claim every i in 0..result.size {
    every j in 0..i { result[i] != result[j] }
  }

  var citers = Set<FamilyId>()
  for family in known {
    invariant every citing: FamilyId {
      citers.has(citing) == any it in known { not _rest.has(it) and pairs.cites(basis, citing, it) }
    }

    citers.extend(pairs.families_citing(basis, family))
  }

  citers.keys().sorted()
}

// For each family that any of `citers` cite, how many of them do.
pub fn count_cited(pairs: Pairs, basis: Basis, citers: [FamilyId]) -> Map<FamilyId, Int> {
  claim every family: FamilyId {
    (result.get(family) else 0) == citers.count(citing => pairs.cites(basis, citing, family))
  }

  claim every _, count in result { count >= 1 }

  var counts = Map<FamilyId, Int>()
  for done, citing in citers {
    invariant every family: FamilyId {
      (counts.get(family) else 0) == citers[..done].count(it => pairs.cites(basis, it, family))
    }

    spec earlier = counts
    cited = pairs.families_cited_by(basis, citing)
    for at, family in cited {
      invariant every other: FamilyId {
        (counts.get(other) else 0) == (earlier.get(other) else 0) + Int(cited[..at].has(other))
      }

      counts.increment(family)
    }
  }

  counts
}
