// Finds the families that an examiner can cite against an application.
part proofs/prior_art

import time { Date }
import ./catalog { Catalog }
import ./cocitation { cites_any, count_cited, families_citing_any }
import ./families { FamilyId }
import ./filing { Field, FilingId, sort_key }
import ./pairs { Basis, Pairs }
import ./rankings { Percent, Rankings, Score }

// An empty list or set is a term that wasn't given.
pub data Terms {
  basis: Basis,
  before: Date,
  fields: List<Field>,  // Each covers all the fields that begin with it.
  known: Set<FamilyId>,
  examined: Set<FamilyId>,  // These have a filing for the invention that's being examined.
} where not fields.is_empty() or not known.is_empty()

// All that a search needs of a published filing.
pub data Document { id: FilingId, field: Field, published: Date }

// `document` is the family's first published filing, or the lowest id of those that share that day.
pub data Match { family: FamilyId, document: Document, together: Int? }

pub fn search(catalog: Catalog, terms: Terms) -> List<Match> {
  // It never offers a document that was published on or after its date.
  claim every it in result {
    it.document.is_first_of(catalog, it.family) and it.document.published < terms.before
  }

  // It lists just the families that meet its terms, and each of them once.
  claim result.all_distinct(it => it.family)
  claim every it in result { terms.are_met_by(catalog, it.family) }
  claim every family: FamilyId {
    if terms.are_met_by(catalog, family) {
      any it in result { it.family == family }
    }
  }

  // `together` goes through each family that cites a known one just once.
  claim every it in result {
    if terms.known.is_empty() {
      it.together is none
    } else {
      it.together == families_citing_any(catalog.tally.pairs, terms.basis, terms.known)
        .count(citing => catalog.tally.pairs.cites(terms.basis, citing, it.family))
    }
  }

  // Lookups are much faster in order of id.
  in_order = candidates(catalog, terms).sorted_by(((family, _)) => sort_key(family))
  prove in_order.all_distinct(it => it.0)
  found = in_order.filter_map(((family, together)) => {
    Match { family, document: try document_to_cite(catalog, terms, family), together }
  })

  prove found.all_distinct(it => it.family)
  best_first(found, catalog.rankings, terms.basis)
}

// The families that are worth a closer look, each with its `together`.
fn candidates(catalog: Catalog, terms: Terms) -> List<(FamilyId, Int?)> {
  claim every it in result { terms.tie_to_known(catalog.tally.pairs, it.0) }
  claim every family: FamilyId {
    if terms.are_met_by(catalog, family) {
      any it in result { it.0 == family }
    }
  }

  claim result.all_distinct(it => it.0)

  claim every it in result {
    if terms.known.is_empty() {
      it.1 is none
    } else {
      it.1 == families_citing_any(catalog.tally.pairs, terms.basis, terms.known)
        .count(citing => catalog.tally.pairs.cites(terms.basis, citing, it.0))
    }
  }

  if terms.known.is_empty() {
    families_in(catalog, terms.fields).map(family => (family, none))
  } else {
    citers = families_citing_any(catalog.tally.pairs, terms.basis, terms.known)
    counts = count_cited(catalog.tally.pairs, terms.basis, citers)
    counts.map((family, together) => (family, some(together)))
  }
}

// The families that have a filing whose field begins with one of these.
fn families_in(catalog: Catalog, fields: [Field]) -> Set<FamilyId> {
  claim every family: FamilyId {
    if is_in_fields(catalog, family, fields) { result.has(family) }
  }

  ids = widest(fields).flat_map(field => catalog.filings_under(field))
  prove every id: FilingId {
    if catalog.filings.row(id) is some(filing)
        and any field in fields { filing.field.starts_with(field) } {
      ids.has(id)
    }
  }

  Set.of(
    ids.map(id => catalog.families.family_of(id) else panic("each published filing is in a family"))
  )
}

// Leaves out each field that another covers, so that no filing is read twice.
fn widest(fields: [Field]) -> List<Field> {
  claim every field in fields {
    any wider in result { field.starts_with(wider) }
  }

  var kept = List<Field>()
  for field in fields.sorted() {
    if not kept.any(wider => field.starts_with(wider)) { kept.push(field) }
  }

  kept
}

// Returns none if the family is examined or known, is outside the fields, or came too late.
fn document_to_cite(catalog: Catalog, terms: Terms, family: FamilyId) -> Document? {
  claim (result is not none) == terms.allow(catalog, family)
  claim if result is some(it) {
    it.is_first_of(catalog, family) and it.published < terms.before
  }

  if terms.examined.has(family) or terms.known.has(family) { return none }
  documents = catalog.families.filings_in(family).map(id => document_of(catalog, id))
  prove every id: FilingId {
    if catalog.families.family_of(id) == family {
      any it in documents { it.id == id and it.is_of(catalog, family) }
    }
  }

  is_covered = documents.any(it => terms.fields.any(field => it.field.starts_with(field)))
  if not terms.fields.is_empty() and not is_covered { return none }

  first = try documents.min_by(it => (it.published, sort_key(it.id)))
  if first.published < terms.before { first } else { none }
}

fn document_of(catalog: Catalog, id: FilingId) -> Document {
  document = catalog.filings.read(id, filing => Document {
    id,
    field: filing.field,
    published: filing.published else panic("the catalog has only published filings"),
  })

  document else panic("a family has only published filings")
}

// The most often cited together come first, then the highest percentile, then the most cited, and
// ties are in order of id.
fn best_first(take found: List<Match>, rankings: Rankings, basis: Basis) -> List<Match> {
  claim is_permutation(result, found)

  var percentiles = Map<Score, Percent>()  // Many families share a score.
  var ranked = List<((Int, Percent, Int), Match)>()
  for it in take found {
    score = rankings.score_of(basis, it.family)
    percentile = percentiles.get_or_insert_by(score, () => rankings.percentile(basis, score))
    place = (-(it.together else 0), -percentile, -score.cited_by)
    ranked.push((place, it))
  }

  ranked.sorted_by(((place, it)) => (place, sort_key(it.family))).map(((_, it)) => it)
}
