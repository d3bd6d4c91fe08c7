// The two searches for prior art: reads each one's query, and makes its reply. They differ only in
// how `for` leads to a date, and to the examined families that are left out.
part proofs/search

import error
import format
import json { Json }
import time { Date }
import server/http
import ./catalog { Catalog }
import ./families { FamilyId }
import ./filing { Field, FilingId }
import ./labels { FamilyLabel, label }
import ./paging { Page, Pager }
import ./pairs { Basis }
import ./prior_art { Terms }
import ./rankings { Standing }
import ./register { Relatives }

pub data SearchQuery {
  by: Basis = :examiners,
  before: Date?,
  for_filing: FilingId?,
  field: Text?,
  known: Text?,
}

// An empty value is refused. If it were taken as left out, the search would offer too much.
pub SearchQuery is http.Query {
  null_is_none = false
  for_filing as "for"
}

// The checked terms that both searches use in the same way.
type Criteria { by: Basis, fields: List<Field>, known: List<FilingId> }

fn Criteria.new(query: SearchQuery) -> Criteria {
  if query.field is none and query.known is none {
    fail error.with_field(error.bad_request("is needed unless `known` is given"), "field")
  }

  Criteria { by: query.by, fields: query.fields(), known: query.known_ids() }
}

const max_entries = 20

// Reads a list with commas between its entries. Returns none if it's too long, or has a bad one.
fn read_entries<T: Owned>(text: Str, read: fn(Str) -> T?) -> List<T>? {
  var entries = List<T>()
  for entry in text.split(',') {
    if entries.size == max_entries { return none }
    entries.push(try read(entry))
  }

  entries
}

fn SearchQuery.fields(self) -> List<Field> {
  fields = read_entries(@field else return [], entry => Field.of(entry))
  error.check_field("field", fields, "must be 1 to 20 fields, with commas between")
}

fn SearchQuery.known_ids(self) -> List<FilingId> {
  ids = read_entries(@known else return [], entry => FilingId.of(entry))
  error.check_field("known", ids, "must be 1 to 20 ids of filings, with commas between")
}

// The family of the filing that this part of a query names.
fn family_named_in(catalog: Catalog, name: Str, id: FilingId) -> FamilyId {
  catalog.families.family_of(id) else fail error.with_field(error.not_found(), name)
}

data MatchReply {
  label: format.Flat<FamilyLabel>,
  standing: format.Flat<Standing>,
  document: FilingId,
  published: Date,
  together: Int?,
}

MatchReply is Json { writes_null = true }

pub data SearchReply is Json { page: format.Flat<Page<MatchReply>>, before: Date }

fn Criteria.answer(
  self,
  catalog: Catalog,
  before: Date,
  examined: Set<FamilyId>,
  pager: Pager,
) -> SearchReply {
  claim if succeeds { result.before == before and result.is_in_time(catalog) }
  claim if succeeds {
    every it in result.page.value.items { not examined.has(it.label.value.family) }
  }

  known = List.filled_by(@known.size, at => family_named_in(catalog, "known[{at}]", @known[at]))
  terms = Terms { basis: @by, before, fields: @fields, known: Set.of(known), examined }
  page = pager.select(prior_art.search(catalog, terms), it => MatchReply {
    label: label(catalog, it.family),
    standing: format.Flat(catalog.rankings.standing_of(@by, it.family)),
    document: it.document.id,
    published: it.document.published,
    together: it.together,
  })

  SearchReply { page: format.Flat(page), before }
}

// A public search has `before`, `for` or both, so it always has a date.
type Subject = date(before: Date) | filing(id: FilingId, before: Date?)

pub type PublicSearch { subject: Subject, criteria: Criteria }

pub fn PublicSearch.new(query: SearchQuery) -> PublicSearch {
  subject: Subject = match (query.for_filing, query.before) {
    (some(id), before) => :filing(id, before)
    (none, some(before)) => :date(before)
    (none, none) =>
      fail error.with_field(error.bad_request("is needed unless `for` is given"), "before")
  }

  PublicSearch { subject, criteria: Criteria(query) }
}

pub fn PublicSearch.answer(self, catalog: Catalog, pager: Pager) -> SearchReply {
  claim if succeeds { result.is_in_time(catalog) }
  claim if succeeds and @subject is :date(before) { result.before == before }

  // The filing's family isn't listed. It's named for its earliest filing, which gives the date.
  claim if succeeds and @subject is :filing(id, before) {
    result.leaves_out(catalog, id)
      and catalog.families.family_of(id) is some(family)
      and result.before == (before else catalog.filings.row(family)?.filed)
  }

  match @subject {
    :date(before) => @criteria.answer(catalog, before, Set(), pager)
    :filing(id, given) => {
      family = family_named_in(catalog, "for", id)
      before = given else catalog.earliest_filing(family).filed
      @criteria.answer(catalog, before, Set.of([family]), pager)
    }
  }
}

pub type OfficeSearch { pub readonly for_filing: FilingId, before: Date?, criteria: Criteria }

pub fn OfficeSearch.new(query: SearchQuery) -> OfficeSearch {
  claim if succeeds { query.for_filing == result.for_filing }

  for_filing = error.check_field("for", query.for_filing, "is needed")
  OfficeSearch { for_filing, before: query.before, criteria: Criteria(query) }
}

// `dated_by` is none if the office gave the date itself.
pub data OfficeSearchReply {
  found: format.Flat<SearchReply>,
  dated_by: FilingId?,
  not_followed: List<FilingId>,
}

pub OfficeSearchReply is Json { writes_null = true }

// `relatives` are those of `for_filing`. The route finds them, since this module can't read the
// register.
pub fn OfficeSearch.answer(
  self,
  catalog: Catalog,
  relatives: Relatives,
  pager: Pager,
) -> OfficeSearchReply {
  claim if succeeds { result.found.value.is_in_time(catalog) }
  claim if succeeds {
    result.found.value.before == (@before else relatives.first_filed.filed)
  }

  claim if succeeds {
    every id in relatives.filings { result.found.value.leaves_out(catalog, id) }
  }

  before = @before else relatives.first_filed.filed
  examined = Set.of(relatives.filings.filter_map(id => catalog.families.family_of(id)))
  OfficeSearchReply {
    found: format.Flat(@criteria.answer(catalog, before, examined, pager)),
    dated_by: if @before is none { relatives.first_filed.id } else { none },
    not_followed: relatives.not_followed,
  }
}
