// Feeds the catalog with what has been published, and checks that the two agree.
part of register

// Offers the catalog all that was posted about these filings before they were published.
pub fn Register.offer_waiting(self, ids: [FilingId], edit catalog: Catalog) {
  claim identical(catalog.filings, old catalog.filings)
  claim if (old catalog).is_valid() and @is_offered_apart_from(ids, old catalog) {
    catalog.is_valid() and @is_offered_apart_from([], catalog)
  }

  links = ids.flat_map(id => links_at(@links, id))
  prove every link: Link {
    links.has(link) == (@has_link(link) and (ids.has(link.filing) or ids.has(link.other)))
  }

  catalog.add_links(links)

  citations = ids.flat_map(id => citations_at(@citations, id))
  prove every citation: Citation {
    citations.has(citation)
      == (@has_citation(citation) and (ids.has(citation.citing) or ids.has(citation.cited)))
  }

  catalog.add_citations(citations)
}

// The rules that tie the catalog to what was posted.
pub fn Register.guard_catalog(
  self,
  before: Register,
  catalog: Catalog,
  catalog_before: Catalog,
  edit tx: Tx,
) {
  same_filings = @filings.all_changes(before.filings, (id, _, _) => @agrees_on(id, catalog))
    and catalog.filings.all_changes(catalog_before.filings, (id, _, _) => @agrees_on(id, catalog))
  tx.guard_rule("the catalog has just the published filings", same_filings)
}

fn Register.agrees_on(self, id: FilingId, catalog: Catalog) -> Bool {
  catalog.filings.get(id)
    == if @filings.get(id) is some(filing) { PublishedFiling.of(filing) } else { none }
}
