// All that a public reader can see. It holds only what's published, and has no way to read the
// register, so nothing that's worked out here can depend on an unpublished filing.
import server/store
import ./filing { FilingId, PublishedFiling }

pub type Catalog { pub readonly filings: store.Table<FilingId, PublishedFiling> = store.Table() }
pub Catalog is store.Tables

pub fn Catalog.new() -> Catalog { Catalog {} }

// Adds these filings, or corrects those that are already here.
pub fn Catalog.publish(edit self, filings: [(FilingId, PublishedFiling)]) {
  for (id, filing) in filings { @filings.put(id, filing) }
}

// Takes these filings back out, as if they had never been published.
pub fn Catalog.retract(edit self, ids: [FilingId]) {
  for id in ids { @filings.remove(id) }
}
