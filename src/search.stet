// Reads the query of a search for prior art, and makes its reply.
import error
import format
import json { Json }
import time { Date }
import server/http
import ./catalog { Catalog }
import ./families { FamilyId }
import ./filing { Field, FilingId, Invention }
import ./labels { FamilyLabel, label }
import ./paging { Page, Pager }
import ./pairs { Basis }
import ./prior_art { Terms }
import ./rankings { Standing }

pub data SearchQuery {
  by: Basis = :examiners,
  before: Date?,
  examined: FilingId?,
  field: Text?,
  known: Text?,
}

// An empty value is refused. If it were taken as left out, the search would offer too much.
pub SearchQuery is http.Query {
  null_is_none = false
  examined as "for"
}

// A well-formed query, apart from its `for`, which the route looks up.
pub type Search { by: Basis, before: Date?, fields: List<Field>, known: List<FilingId> }

pub fn Search.new(query: SearchQuery) -> Search {
  if query.field is none and query.known is none {
    fail error.with_field(error.bad_request("is needed unless `known` is given"), "field")
  }

  Search { by: query.by, before: query.before, fields: query.fields(), known: query.known_ids() }
}

const max_entries = 20

// Reads a list with commas between its entries. Returns none if it's too long, or has a bad one.
fn read_entries<T: Owned>(text: Str, read: fn(Str) -> T?) -> List<T>? {
  var entries = List<T>()
  for entry in text.split(',') {
    if entries.size == max_entries { return none }
    entries.push(try read(entry))
  }

  entries
}

fn SearchQuery.fields(self) -> List<Field> {
  fields = read_entries(@field else return [], entry => Field.of(entry))
  error.check_field("field", fields, "must be 1 to 20 fields, with commas between")
}

fn SearchQuery.known_ids(self) -> List<FilingId> {
  ids = read_entries(@known else return [], entry => FilingId.of(entry))
  error.check_field("known", ids, "must be 1 to 20 ids of filings, with commas between")
}

// The family of the filing that this part of a query names.
pub fn family_named_in(catalog: Catalog, name: Str, id: FilingId) -> FamilyId {
  catalog.families.family_of(id) else fail error.with_field(error.not_found(), name)
}

data MatchReply {
  label: format.Flat<FamilyLabel>,
  standing: format.Flat<Standing>,
  document: FilingId,
  published: Date,
  together: Int?,
}

MatchReply is Json { writes_null = true }

pub data SearchReply is Json { page: format.Flat<Page<MatchReply>>, before: Date }

pub fn Search.answer(self, catalog: Catalog, examined: Invention?, pager: Pager) -> SearchReply {
  claim if succeeds { result.before == (@before else examined?.priority_date) }

  // Each document in the reply was published before the date that the reply gives.
  claim if succeeds {
    every it in result.page.value.items {
      catalog.filings.row(it.document)?.published == it.published and it.published < result.before
    }
  }

  // No family that has one of the examined filings is listed.
  claim if succeeds and examined is some(invention) {
    every it in result.page.value.items {
      every id in invention.filings { catalog.families.family_of(id) != it.label.value.family }
    }
  }

  known = List.filled_by(@known.size, at => family_named_in(catalog, "known[{at}]", @known[at]))
  before = @before else examined?.priority_date else panic("a search has `before` or `for`")
  own_families = (examined?.filings else []).filter_map(id => catalog.families.family_of(id))
  terms = Terms {
    basis: @by,
    before,
    fields: @fields,
    known: Set.of(known),
    examined: Set.of(own_families),
  }

  page = pager.select(prior_art.search(catalog, terms), it => MatchReply {
    label: label(catalog, it.family),
    standing: format.Flat(catalog.rankings.standing_of(@by, it.family)),
    document: it.document.id,
    published: it.document.published,
    together: it.together,
  })

  SearchReply { page: format.Flat(page), before }
}
