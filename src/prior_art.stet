// Finds the families that an examiner can cite against an application.
import time { Date }
import ./catalog { Catalog }
import ./families { FamilyId }
import ./filing { Field, FilingId }
import ./pairs { Basis }
import ./rankings { Standing }

// Each of `fields` covers all the fields that begin with it.
pub data Terms { basis: Basis, before: Date, fields: List<Field> }

// A family's first published filing, which is the one to cite.
pub data Document { id: FilingId, published: Date }

pub data Match { family: FamilyId, document: Document, standing: Standing }

// The highest percentile comes first, then the most cited, and ties are in order of id.
pub fn search(catalog: Catalog, terms: Terms) -> List<Match> {
  var found = List<Match>()
  for family in families_in(catalog, terms.fields) {
    document = first_published(catalog, family)
    if document.published >= terms.before { continue }
    standing = catalog.rankings.standing_of(terms.basis, family)
    found.push(Match { family, document, standing })
  }

  found.sorted_by(it => (-it.standing.percentile, -it.standing.cited_by, it.family[..]))
}

// The families that have a filing whose field begins with one of these.
fn families_in(catalog: Catalog, fields: [Field]) -> Set<FamilyId> {
  var found = Set<FamilyId>()
  for field in fields {
    for id in catalog.filings_under(field) {
      found.add(catalog.families.family_of(id) else panic("each published filing is in a family"))
    }
  }

  found
}

// Of those that share the first day, it's the one with the lowest id.
fn first_published(catalog: Catalog, family: FamilyId) -> Document {
  documents = catalog.families.filings_in(family).map(id => Document {
    id,
    published: catalog.published_on(id) else panic("a family has only published filings"),
  })

  documents.min_by(it => (it.published, it.id[..])) else panic("a family has a filing")
}
