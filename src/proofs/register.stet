// What the claims about the offices' records, and about the catalog's share of them, mean.
part of register

pub spec fn Register.posted(self, id: FilingId) -> Filing? { @filings.row(id) }

pub spec fn Register.has_link(self, link: Link) -> Bool { @links.row(link.key()) is not none }

pub spec fn Register.has_citation(self, citation: Citation) -> Bool {
  @citations.row(citation.key()) is not none
}

// Whether the filings are as they were, and each citation that's new is one of these.
pub spec fn Register.has_added_only(self, citations: [Citation], before: Register) -> Bool {
  identical(@filings, before.filings) and every key: CitationKey {
    @citations.row(key) == before.citations.row(key) or any it in citations { it.key() == key }
  }
}

// Whether every other office's records are as they were.
pub spec fn Register.is_same_for_others(self, before: Register, by: Office) -> Bool {
  (every id: FilingId {
    is_filed_at(id, by.code) or identical(@filings.row(id), before.filings.row(id))
  })
    and (every key: LinkKey {
      is_filed_at(key.0, by.code) or @links.row(key) == before.links.row(key)
    })
    and (every key: CitationKey {
      is_filed_at(key.0, by.code) or @citations.row(key) == before.citations.row(key)
    })
}

// Whether the catalog has exactly the published filings, each as it was last posted.
pub spec fn Register.has_filings_shown_by(self, catalog: Catalog) -> Bool {
  every id: FilingId {
    if @posted(id) is some(filing) and filing.published is not none {
      catalog.filings.row(id) is some(shown) and shown == filing
    } else {
      not catalog.is_published(id)
    }
  }
}

// Whether the catalog has exactly the posted links and citations whose two ends are published,
// apart from those that have one of `ids` at either end.
pub spec fn Register.is_offered_apart_from(self, ids: [FilingId], catalog: Catalog) -> Bool {
  has_links = every link: Link {
    catalog.has_link(link)
      == (@has_link(link)
        and not catalog.hides_link(link)
        and not ids.has(link.filing)
        and not ids.has(link.other))
  }

  has_links and every citation: Citation {
    catalog.has_citation(citation)
      == (@has_citation(citation)
        and not catalog.hides_citation(citation)
        and not ids.has(citation.citing)
        and not ids.has(citation.cited))
  }
}
