// All that the offices have posted, whether it's published or not.
part register/publishing, register/relatives, proofs/register, proofs/relatives

import error
import time { Date }
import server/saved_state { Tx }
import server/store
import ./catalog { Catalog }
import ./chains { are_linked }
import ./citation { Citation, CitationKey, CitationTable, citations_at }
import ./filing { Filing, FilingId, PublishedFiling }
import ./link { Link, LinkKey, LinkTable, links_at, neighbors }
import ./office { Office, is_filed_at }

// The tables are private. Each way to read or change them takes an Office, or only feeds the
// catalog.
//
// A link or a citation may name another office's filing that's unpublished or was never posted.
// Nothing here treats those two differently, so an office can't use one to probe for such a filing.
pub type Register {
  filings: store.Table<FilingId, Filing> = store.Table(),
  links: LinkTable = store.Table(),
  citations: CitationTable = store.Table(),
}

pub Register is store.Tables

pub fn Register.new() -> Register { Register {} }

// Adds a filing, or replaces all that was posted about it before.
pub fn Register.put_filing(edit self, by: Office, id: FilingId, filing: Filing) {
  by.permit(id)
  @filings.put(id, filing)
}

pub fn Register.filing(self, by: Office, id: FilingId) -> Filing? {
  claim succeeds == is_filed_at(id, by.code)

  by.permit(id)
  @filings.get(id)
}

// Fails unless this office has posted this filing.
fn Register.permit_posted(self, by: Office, id: FilingId) {
  by.permit(id)
  if not @filings.has(id) {
    fail error.conflict("post a filing before its links and citations", code: "unknown_filing")
  }
}

pub fn Register.add_link(edit self, by: Office, link: Link) {
  @permit_posted(by, link.filing)
  @links.put(link.key(), ())
}

pub fn Register.remove_link(edit self, by: Office, link: Link) {
  by.permit(link.filing)
  @links.remove(link.key())
}

// A page of the links that the office posted for its filing.
pub fn Register.links_from(
  self,
  by: Office,
  id: FilingId,
  cursor: Str,
  limit: Int,
) -> store.Page<Link> {
  claim succeeds == is_filed_at(id, by.code)

  by.permit(id)
  @links.all().under(id).page(cursor, limit, (key, _) => Link.from_key(key))
}

// Fails unless each citation is from a filing that this office has posted, and isn't dated before
// it. The dates come last, so a refusal can't depend on another office's filing.
pub fn Register.permit_citations(self, by: Office, citations: [Citation]) {
  claim succeeds == every citation in citations {
    is_filed_at(citation.citing, by.code)
      and @posted(citation.citing) is some(filing)
      and filing.filed <= citation.date
  }

  for citation in citations { @permit_posted(by, citation.citing) }
  if citations.find_where(it => not @was_filed_by(it.citing, it.date)) is some(index) {
    refusal = error.bad_request("a citation is dated before its filing", code: "before_filing")
    fail error.with_field(refusal, "citations[{index}]")
  }
}

// `get` would copy the filing, with all its transfers, for each citation.
fn Register.was_filed_by(self, id: FilingId, date: Date) -> Bool {
  @filings.read(id, filing => filing.filed <= date) == true
}

pub fn Register.add_citation(edit self, by: Office, citation: Citation) {
  @permit_posted(by, citation.citing)
  @citations.put(citation.key(), ())
}

pub fn Register.remove_citation(edit self, by: Office, citation: Citation) {
  by.permit(citation.citing)
  @citations.remove(citation.key())
}

// A page of the citations that the office's filing makes.
pub fn Register.citations_from(
  self,
  by: Office,
  id: FilingId,
  cursor: Str,
  limit: Int,
) -> store.Page<Citation> {
  claim succeeds == is_filed_at(id, by.code)

  by.permit(id)
  @citations.all().under(id).page(cursor, limit, (key, _) => Citation.from_key(key))
}

// Whether all the records that have changed belong to the office with this code.
pub fn Register.has_changed_only_for(self, before: Register, code: Str) -> Bool {
  // A new table won't compile until it's listed here.
  Register { filings, links, citations } = self

  filings.all_changes(before.filings, (id, _, _) => is_filed_at(id, code))
    and links.all_changes(before.links, ((id, _), _, _) => is_filed_at(id, code))
    and citations.all_changes(before.citations, (key, _, _) => is_filed_at(key.0, code))
}

// Whether each citation that has been added is dated on or after its citing filing's `filed`.
pub fn Register.has_added_no_early_citation(self, before: Register) -> Bool {
  @citations.all_changes(before.citations, ((citing, _, date, _), _, row) => {
    row is none or @was_filed_by(citing, date)
  })
}
