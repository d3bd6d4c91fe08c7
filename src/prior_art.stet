// Finds the families that an examiner can cite against an application.
import time { Date }
import ./catalog { Catalog }
import ./cocitation { count_together }
import ./families { FamilyId }
import ./filing { Field, FilingId }
import ./pairs { Basis }
import ./rankings { Standing }

// An empty list or set is a term that wasn't given.
pub data Terms {
  basis: Basis,
  before: Date,
  fields: List<Field>,  // Each covers all the fields that begin with it.
  known: Set<FamilyId>,
  examined: FamilyId?,
} where not fields.is_empty() or not known.is_empty()

// A family's first published filing, which is the one to cite.
pub data Document { id: FilingId, published: Date }

pub data Match { family: FamilyId, document: Document, standing: Standing, together: Int? }

// The most often cited together come first, then the highest percentile, then the most cited, and
// ties are in order of id.
pub fn search(catalog: Catalog, terms: Terms) -> List<Match> {
  var found = List<Match>()
  for (family, together) in candidates(catalog, terms) {
    if family == terms.examined { continue }
    document = first_published(catalog, family)
    if document.published >= terms.before { continue }
    standing = catalog.rankings.standing_of(terms.basis, family)
    found.push(Match { family, document, standing, together })
  }

  found.sorted_by(it => {
    (-(it.together else 0), -it.standing.percentile, -it.standing.cited_by, it.family[..])
  })
}

// The families that meet the terms about fields and known families, each with its `together`.
fn candidates(catalog: Catalog, terms: Terms) -> List<(FamilyId, Int?)> {
  in_fields = families_in(catalog, terms.fields)
  if terms.known.is_empty() { return in_fields.map(family => (family, none)) }

  count_together(catalog.tally.pairs, terms.basis, terms.known).filter_map((family, together) => {
    if terms.fields.is_empty() or in_fields.has(family) { (family, some(together)) } else { none }
  })
}

// The families that have a filing whose field begins with one of these.
fn families_in(catalog: Catalog, fields: [Field]) -> Set<FamilyId> {
  var found = Set<FamilyId>()
  for field in fields {
    for id in catalog.filings_under(field) {
      found.add(catalog.families.family_of(id) else panic("each published filing is in a family"))
    }
  }

  found
}

// Of those that share the first day, it's the one with the lowest id.
fn first_published(catalog: Catalog, family: FamilyId) -> Document {
  documents = catalog.families.filings_in(family).map(id => Document {
    id,
    published: catalog.published_on(id) else panic("a family has only published filings"),
  })

  documents.min_by(it => (it.published, it.id[..])) else panic("a family has a filing")
}
