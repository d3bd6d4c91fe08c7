// What the claims about a search's reply mean.
part of search

// Whether each document in the reply was published before the date that the reply gives.
spec fn SearchReply.is_in_time(self, catalog: Catalog) -> Bool {
  every it in @page.value.items {
    catalog.filings.row(it.document)?.published == it.published and it.published < @before
  }
}

// Whether the page lists no family that has this filing.
spec fn SearchReply.leaves_out(self, catalog: Catalog, id: FilingId) -> Bool {
  every it in @page.value.items { catalog.families.family_of(id) != it.label.value.family }
}
