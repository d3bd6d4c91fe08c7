// Finds the families that an examiner can cite against an application.
import time { Date }
import ./catalog { Catalog }
import ./cocitation { count_together }
import ./families { FamilyId }
import ./filing { Field, FilingId }
import ./pairs { Basis }
import ./rankings { Percent, Rankings, Score }

// An empty list or set is a term that wasn't given.
pub data Terms {
  basis: Basis,
  before: Date,
  fields: List<Field>,  // Each covers all the fields that begin with it.
  known: Set<FamilyId>,
  examined: FamilyId?,
} where not fields.is_empty() or not known.is_empty()

// All that a search needs of a published filing.
pub data Document { id: FilingId, field: Field, published: Date }

// `document` is the family's first published filing, or the lowest id of those that share that day.
pub data Match { family: FamilyId, document: Document, together: Int? }

pub fn search(catalog: Catalog, terms: Terms) -> List<Match> {
  // Lookups are much faster in order of id.
  in_order = candidates(catalog, terms).sorted_by(((family, _)) => family[..])
  found = in_order.filter_map(((family, together)) => {
    Match { family, document: try document_to_cite(catalog, terms, family), together }
  })

  best_first(found, catalog.rankings, terms.basis)
}

// The families that are worth a closer look, each with its `together`.
fn candidates(catalog: Catalog, terms: Terms) -> List<(FamilyId, Int?)> {
  if terms.known.is_empty() {
    families_in(catalog, terms.fields).map(family => (family, none))
  } else {
    counts = count_together(catalog.tally.pairs, terms.basis, terms.known)
    counts.map((family, together) => (family, some(together)))
  }
}

// The families that have a filing whose field begins with one of these.
fn families_in(catalog: Catalog, fields: [Field]) -> Set<FamilyId> {
  var found = Set<FamilyId>()
  for field in widest(fields) {
    for id in catalog.filings_under(field) {
      found.add(catalog.families.family_of(id) else panic("each published filing is in a family"))
    }
  }

  found
}

// Leaves out each field that another covers, so that no filing is read twice.
fn widest(fields: [Field]) -> List<Field> {
  var kept = List<Field>()
  for field in fields.sorted() {
    if not kept.any(wider => field.starts_with(wider)) { kept.push(field) }
  }

  kept
}

// Returns none if the family is the examined one, is outside the fields, or came too late.
fn document_to_cite(catalog: Catalog, terms: Terms, family: FamilyId) -> Document? {
  if family == terms.examined { return none }
  documents = catalog.families.filings_in(family).map(id => document_of(catalog, id))
  is_in_fields = documents.any(it => terms.fields.any(field => it.field.starts_with(field)))
  if not terms.fields.is_empty() and not is_in_fields { return none }

  first = try documents.min_by(it => (it.published, it.id[..]))
  if first.published < terms.before { first } else { none }
}

fn document_of(catalog: Catalog, id: FilingId) -> Document {
  document = catalog.filings.read(id, filing => Document {
    id,
    field: filing.field,
    published: filing.published else panic("the catalog has only published filings"),
  })

  document else panic("a family has only published filings")
}

// The most often cited together come first, then the highest percentile, then the most cited, and
// ties are in order of id.
fn best_first(take found: List<Match>, rankings: Rankings, basis: Basis) -> List<Match> {
  var percentiles = Map<Score, Percent>()  // Many families share a score.
  var ranked = List<((Int, Percent, Int), Match)>()
  for it in take found {
    score = rankings.score_of(basis, it.family)
    percentile = percentiles.get_or_insert_by(score, () => rankings.percentile(basis, score))
    place = (-(it.together else 0), -percentile, -score.cited_by)
    ranked.push((place, it))
  }

  ranked.sorted_by(((place, it)) => (place, it.family[..])).map(((_, it)) => it)
}
