// One filing's citation of another.
import json { Json }
import time { Date }
import server/store
import ./filing { FilingId }

pub type Source = examiner | applicant

// It's posted by `citing`'s office. Posting the same one again adds nothing.
pub data Citation is Json { citing: FilingId, cited: FilingId, date: Date, source: Source }

// A case can't be part of a key, so the source is there by its name.
pub type CitationKey = (FilingId, FilingId, Date, Text)

pub fn Citation.key(self) -> CitationKey { (@citing, @cited, @date, @source.name) }

pub fn Citation.from_key(key: CitationKey) -> Citation {
  claim result.key() == key

  (citing, cited, date, name) = key
  Citation {
    citing,
    cited,
    date,
    source: Source.from_name(name) else panic("a key names a source"),
  }
}

pub data CitationIndexes { cited: store.Index<FilingId> }

pub CitationIndexes is store.Indexes<CitationKey, ()> {
  fn add_keys(edit self, key: CitationKey, _row: ()) { @cited.add(key.1) }
}

pub type CitationTable = store.Table<CitationKey, (), store.InMemory, CitationIndexes>

// The citations that have this filing at either end.
pub fn citations_at(citations: CitationTable, id: FilingId) -> List<Citation> {
  claim every citation: Citation {
    result.has(citation)
      == (citations.row(citation.key()) is not none
        and (citation.citing == id or citation.cited == id))
  }

  keys = citations.all().under(id).keys() + citations.all_with_key(it => it.cited, id).keys()
  keys.map(key => Citation.from_key(key))
}
