// All that the offices have posted, whether it's published or not.
part proofs/register

import error
import time { Date }
import server/saved_state { Tx }
import server/store
import ./catalog { Catalog }
import ./chains { are_linked }
import ./citation { Citation, CitationKey, CitationTable, citations_at }
import ./filing { Filing, FilingId, PublishedFiling }
import ./link { Link, LinkKey, LinkTable, links_at, neighbors }
import ./office { Office, is_filed_at }

// The tables are private. Each way to read or change them takes an Office, or only feeds the
// catalog.
//
// A link or a citation may name another office's filing that's unpublished or was never posted.
// Nothing here treats those two differently, so an office can't use one to probe for such a filing.
pub type Register {
  filings: store.Table<FilingId, Filing> = store.Table(),
  links: LinkTable = store.Table(),
  citations: CitationTable = store.Table(),
}

pub Register is store.Tables

pub fn Register.new() -> Register { Register {} }

// Adds a filing, or replaces all that was posted about it before.
pub fn Register.put_filing(edit self, by: Office, id: FilingId, filing: Filing) {
  by.permit(id)
  @filings.put(id, filing)
}

pub fn Register.filing(self, by: Office, id: FilingId) -> Filing? {
  claim succeeds == is_filed_at(id, by.code)

  by.permit(id)
  @filings.get(id)
}

// Fails unless this office has posted this filing.
fn Register.permit_posted(self, by: Office, id: FilingId) {
  by.permit(id)
  if not @filings.has(id) {
    fail error.conflict("post a filing before its links and citations", code: "unknown_filing")
  }
}

pub fn Register.add_link(edit self, by: Office, link: Link) {
  @permit_posted(by, link.filing)
  @links.put(link.key(), ())
}

pub fn Register.remove_link(edit self, by: Office, link: Link) {
  by.permit(link.filing)
  @links.remove(link.key())
}

// A page of the links that the office posted for its filing.
pub fn Register.links_from(
  self,
  by: Office,
  id: FilingId,
  cursor: Str,
  limit: Int,
) -> store.Page<Link> {
  claim succeeds == is_filed_at(id, by.code)

  by.permit(id)
  @links.all().under(id).page(cursor, limit, (key, _) => Link.from_key(key))
}

pub data Relatives {
  filings: List<FilingId>,
  first_filed: FilingId,         // the earliest of them, or the lowest id of a tie
  priority_date: Date,           // the day on which that one was filed
  not_followed: List<FilingId>,  // the other ids that the office has linked any of them to
}

// A filing and its relatives, or none if it hasn't been posted. The chains of links go only through
// filings that the office may know of, or their dates and families would give the others away.
pub fn Register.relatives(self, by: Office, id: FilingId) -> Relatives? {
  claim succeeds == is_filed_at(id, by.code)
  claim if succeeds { (result is none) == (@posted(id) is none) }
  claim if succeeds
      and result is some(Relatives { filings, first_filed, priority_date, not_followed }) {
    @are_relatives(by, id, filings)
      and @is_first_filed(first_filed, priority_date, filings)
      and @are_loose_ends(by, filings, not_followed)
  }

  by.permit(id)
  if not @filings.has(id) { return none }
  filings = @linked_to(by, id)
  (priority_date, first_filed) = @first_filed(filings)
  not_followed = @loose_ends(by, filings)
  Relatives { filings, first_filed, priority_date, not_followed }
}

// This isn't `graph.reachable`, for the same reason as `Families.connected_to`.
fn Register.linked_to(self, by: Office, start: FilingId) -> List<FilingId> {
  claim @are_relatives(by, start, result)

  var found: List<FilingId> = [start], seen = Set.of([start]), done = 0
  while done < found.size {
    invariant 0 <= done <= found.size and found.has(start) and @is_traced(by, start, found)
    invariant every at in 0..done {
      every id: FilingId {
        if @leads(by, found[at], id) { seen.has(id) }
      }
    }

    spec seen_before = seen
    others = @visible_neighbors(by, found[done])
    for at, other in others {
      invariant @is_traced(by, start, found)
      invariant every id: FilingId { seen.has(id) == found.has(id) }
      invariant every id: FilingId {
        seen.has(id) == (seen_before.has(id) or others[..at].has(id))
      }

      if seen.add(other) { found.push(other) }
    }

    done += 1
  }

  found
}

fn Register.visible_neighbors(self, by: Office, id: FilingId) -> List<FilingId> {
  claim every other: FilingId { result.has(other) == @leads(by, id, other) }

  neighbors(@links, id).filter(other => @is_visible_to(by, other))
}

fn Register.first_filed(self, ids: [FilingId]) -> (Date, FilingId) {
  claim @is_first_filed(result.1, result.0, ids)

  dated = ids.map(id => {
    (@filings.read(id, filing => filing.filed) else panic("each relative has been posted"), id)
  })

  dated.min() else panic("a filing is its own relative")
}

fn Register.loose_ends(self, by: Office, relatives: [FilingId]) -> List<FilingId> {
  claim @are_loose_ends(by, relatives, result)

  followed = Set.of(relatives)
  ends = relatives.flat_map(id => @own_links_from(by, id))
  prove every end: FilingId {
    ends.has(end) == any id in relatives { @has_own_link(by, id, end) }
  }

  Set.of(ends.filter(id => not followed.has(id))).keys().sorted()
}

// Another office's link could name a filing that this one mustn't know of.
fn Register.own_links_from(self, by: Office, id: FilingId) -> List<FilingId> {
  claim every other: FilingId { result.has(other) == @has_own_link(by, id, other) }

  if not is_filed_at(id, by.code) { return [] }
  @links.all().under(id).keys().map(key => key.1)
}

// Whether the filing has been posted, and is either published or the office's own.
fn Register.is_visible_to(self, by: Office, id: FilingId) -> Bool {
  @filings.read(id, filing => filing.published is not none or is_filed_at(id, by.code)) == true
}

// Fails unless each citation is from a filing that this office has posted, and isn't dated before
// it. The dates come last, so a refusal can't depend on another office's filing.
pub fn Register.permit_citations(self, by: Office, citations: [Citation]) {
  claim succeeds == every citation in citations {
    is_filed_at(citation.citing, by.code)
      and @posted(citation.citing) is some(filing)
      and filing.filed <= citation.date
  }

  for citation in citations { @permit_posted(by, citation.citing) }
  if citations.find_where(it => not @was_filed_by(it.citing, it.date)) is some(index) {
    refusal = error.bad_request("a citation is dated before its filing", code: "before_filing")
    fail error.with_field(refusal, "citations[{index}]")
  }
}

// `get` would copy the filing, with all its transfers, for each citation.
fn Register.was_filed_by(self, id: FilingId, date: Date) -> Bool {
  @filings.read(id, filing => filing.filed <= date) == true
}

pub fn Register.add_citation(edit self, by: Office, citation: Citation) {
  @permit_posted(by, citation.citing)
  @citations.put(citation.key(), ())
}

pub fn Register.remove_citation(edit self, by: Office, citation: Citation) {
  by.permit(citation.citing)
  @citations.remove(citation.key())
}

// A page of the citations that the office's filing makes.
pub fn Register.citations_from(
  self,
  by: Office,
  id: FilingId,
  cursor: Str,
  limit: Int,
) -> store.Page<Citation> {
  claim succeeds == is_filed_at(id, by.code)

  by.permit(id)
  @citations.all().under(id).page(cursor, limit, (key, _) => Citation.from_key(key))
}

pub spec fn Register.has_link(self, link: Link) -> Bool { @links.row(link.key()) is not none }

pub spec fn Register.has_citation(self, citation: Citation) -> Bool {
  @citations.row(citation.key()) is not none
}

// Whether the filings are as they were, and each citation that's new is one of these.
pub spec fn Register.has_added_only(self, citations: [Citation], before: Register) -> Bool {
  identical(@filings, before.filings) and every key: CitationKey {
    @citations.row(key) == before.citations.row(key) or any it in citations { it.key() == key }
  }
}

pub spec fn Register.posted(self, id: FilingId) -> Filing? { @filings.row(id) }

// Whether the catalog has exactly the published filings, each as it was last posted.
pub spec fn Register.has_filings_shown_by(self, catalog: Catalog) -> Bool {
  every id: FilingId {
    if @posted(id) is some(filing) and filing.published is not none {
      catalog.filings.row(id) is some(shown) and shown == filing
    } else {
      not catalog.is_published(id)
    }
  }
}

// Whether the catalog has exactly the posted links and citations whose two ends are published,
// apart from those that have one of `ids` at either end.
pub spec fn Register.is_offered_apart_from(self, ids: [FilingId], catalog: Catalog) -> Bool {
  has_links = every link: Link {
    catalog.has_link(link)
      == (@has_link(link)
        and not catalog.hides_link(link)
        and not ids.has(link.filing)
        and not ids.has(link.other))
  }

  has_links and every citation: Citation {
    catalog.has_citation(citation)
      == (@has_citation(citation)
        and not catalog.hides_citation(citation)
        and not ids.has(citation.citing)
        and not ids.has(citation.cited))
  }
}

// Offers the catalog all that was posted about these filings before they were published.
pub fn Register.offer_waiting(self, ids: [FilingId], edit catalog: Catalog) {
  claim identical(catalog.filings, old catalog.filings)
  claim if (old catalog).is_valid() and @is_offered_apart_from(ids, old catalog) {
    catalog.is_valid() and @is_offered_apart_from([], catalog)
  }

  links = ids.flat_map(id => links_at(@links, id))
  prove every link: Link {
    links.has(link) == (@has_link(link) and (ids.has(link.filing) or ids.has(link.other)))
  }

  catalog.add_links(links)

  citations = ids.flat_map(id => citations_at(@citations, id))
  prove every citation: Citation {
    citations.has(citation)
      == (@has_citation(citation) and (ids.has(citation.citing) or ids.has(citation.cited)))
  }

  catalog.add_citations(citations)
}

// Whether every other office's records are as they were.
pub spec fn Register.is_same_for_others(self, before: Register, by: Office) -> Bool {
  (every id: FilingId {
    is_filed_at(id, by.code) or identical(@filings.row(id), before.filings.row(id))
  })
    and (every key: LinkKey {
      is_filed_at(key.0, by.code) or @links.row(key) == before.links.row(key)
    })
    and (every key: CitationKey {
      is_filed_at(key.0, by.code) or @citations.row(key) == before.citations.row(key)
    })
}

// Whether all the records that have changed belong to the office with this code.
pub fn Register.has_changed_only_for(self, before: Register, code: Str) -> Bool {
  // A new table won't compile until it's listed here.
  Register { filings, links, citations } = self

  filings.all_changes(before.filings, (id, _, _) => is_filed_at(id, code))
    and links.all_changes(before.links, ((id, _), _, _) => is_filed_at(id, code))
    and citations.all_changes(before.citations, (key, _, _) => is_filed_at(key.0, code))
}

// Whether each citation that has been added is dated on or after its citing filing's `filed`.
pub fn Register.has_added_no_early_citation(self, before: Register) -> Bool {
  @citations.all_changes(before.citations, ((citing, _, date, _), _, row) => {
    row is none or @was_filed_by(citing, date)
  })
}

// The rules that tie the catalog to what was posted.
pub fn Register.guard_catalog(
  self,
  before: Register,
  catalog: Catalog,
  catalog_before: Catalog,
  edit tx: Tx,
) {
  same_filings = @filings.all_changes(before.filings, (id, _, _) => @agrees_on(id, catalog))
    and catalog.filings.all_changes(catalog_before.filings, (id, _, _) => @agrees_on(id, catalog))
  tx.guard_rule("the catalog has just the published filings", same_filings)
}

fn Register.agrees_on(self, id: FilingId, catalog: Catalog) -> Bool {
  catalog.filings.get(id)
    == if @filings.get(id) is some(filing) { PublishedFiling.of(filing) } else { none }
}
