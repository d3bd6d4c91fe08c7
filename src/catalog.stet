// All that a public reader can see. It holds only what's published, and has no way to read the
// register, so nothing that's worked out here can depend on an unpublished filing.
import server/saved_state { Tx }
import server/store
import ./families { Families }
import ./filing { FilingId, PublishedFiling }
import ./link { Link }

pub type Catalog {
  pub readonly filings: store.Table<FilingId, PublishedFiling> = store.Table(),
  pub readonly families: Families = Families(),
}

pub Catalog is store.Tables

pub fn Catalog.new() -> Catalog { Catalog {} }

// Adds these filings, or corrects those that are already here.
pub fn Catalog.publish(edit self, filings: [(FilingId, PublishedFiling)]) {
  for (id, filing) in filings { @filings.put(id, filing) }
  _ = @families.put_filings(filings.map(((id, filing)) => (id, filing.filed)))
}

// Takes these filings back out, as if they had never been published.
pub fn Catalog.retract(edit self, ids: [FilingId]) {
  for id in ids { @filings.remove(id) }
  _ = @families.remove_filings(ids)
}

// A link is left out unless both of its ends are published. So two published filings that are both
// linked to an unpublished one stay in separate families.
pub fn Catalog.add_links(edit self, links: [Link]) { _ = @families.add_links(@public_links(links)) }

pub fn Catalog.remove_links(edit self, links: [Link]) {
  _ = @families.remove_links(@public_links(links))
}

fn Catalog.public_links(self, links: [Link]) -> List<Link> {
  links.filter(link => @filings.has(link.filing) and @filings.has(link.other))
}

pub fn Catalog.guard_rules(self, before: Catalog, edit tx: Tx) {
  Catalog { filings: _, families } = self  // A new part won't compile until it's listed here.

  families.guard_rules(before.families, edit tx)
}
