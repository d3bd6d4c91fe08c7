// The query and the reply of a search for prior art.
import error
import format
import json { Json }
import time { Date }
import server/http
import ./catalog { Catalog }
import ./families { FamilyId }
import ./filing { Field, FilingId }
import ./labels { FamilyLabel }
import ./paging { Page }
import ./pairs { Basis }
import ./rankings { Standing }

pub data SearchWanted {
  by: Basis = :examiners,
  before: Date?,
  examined: FilingId?,
  field: Text?,
  known: Text?,
}

// An empty value is refused. If it were taken as left out, the search would offer too much.
pub SearchWanted is http.Query {
  null_is_none = false
  examined as "for"
}

pub fn SearchWanted.refuse_if_incomplete(self) {
  if @before is none and @examined is none {
    fail error.with_field(error.bad_request("is needed unless `for` is given"), "before")
  }

  if @field is none and @known is none {
    fail error.with_field(error.bad_request("is needed unless `known` is given"), "field")
  }
}

const max_entries = 20

// Reads a list with commas between its entries. Returns none if it's too long, or has a bad one.
fn read_entries<T: Owned>(text: Str, read: fn(Str) -> T?) -> List<T>? {
  var entries = List<T>()
  for entry in text.split(',') {
    if entries.size == max_entries { return none }
    entries.push(try read(entry))
  }

  entries
}

pub fn SearchWanted.fields(self) -> List<Field> {
  fields = read_entries(@field else return [], entry => Field.of(entry))
  error.check_field("field", fields, "must be 1 to 20 fields, with commas between")
}

pub fn SearchWanted.known_ids(self) -> List<FilingId> {
  ids = read_entries(@known else return [], entry => FilingId.of(entry))
  error.check_field("known", ids, "must be 1 to 20 ids of filings, with commas between")
}

// The family of the filing that this part of a query names.
pub fn family_named_in(catalog: Catalog, name: Str, id: FilingId) -> FamilyId {
  catalog.families.family_of(id) else fail error.with_field(error.not_found(), name)
}

pub data MatchReply {
  label: format.Flat<FamilyLabel>,
  standing: format.Flat<Standing>,
  document: FilingId,
  published: Date,
  together: Int?,
}

MatchReply is Json { writes_null = true }

pub data SearchReply is Json { page: format.Flat<Page<MatchReply>>, before: Date }
