// All that a public reader can see. It holds only what's published, and has no way to read the
// register, so nothing that's worked out here can depend on an unpublished filing.
//
// Each edit brings up to date all that depends on it, so a read never has to.
import server/saved_state { Tx }
import server/store
import ./citation { Citation }
import ./families { Families, FamilyId }
import ./filing { FilingId, PublishedFiling }
import ./link { Link }
import ./rankings { Cohort, Rankings }
import ./ruling { Party, Ruling, judge }
import ./tally { Tally }

pub type Catalog {
  pub readonly filings: store.Table<FilingId, PublishedFiling> = store.Table(),
  pub readonly families: Families = Families(),
  pub readonly tally: Tally = Tally(),
  pub readonly rankings: Rankings = Rankings(),
}

pub Catalog is store.Tables

pub fn Catalog.new() -> Catalog { Catalog {} }

pub fn Catalog.earliest_filing(self, family: FamilyId) -> PublishedFiling {
  @filings.get(family) else panic("a family is named for a published filing")
}

// Adds these filings, or corrects those that are already here.
pub fn Catalog.publish(edit self, filings: [(FilingId, PublishedFiling)]) {
  for (id, filing) in filings { @filings.put(id, filing) }
  moved = @families.put_filings(filings.map(((id, filing)) => (id, filing.filed)))
  @revisit(filings.map(((id, _)) => id) + moved)
}

// Takes these filings back out, as if they had never been published.
pub fn Catalog.retract(edit self, ids: [FilingId]) {
  for id in ids { @filings.remove(id) }
  moved = @families.remove_filings(ids)
  @revisit(ids + moved)
}

// A link is left out unless both of its ends are published. So two published filings that are both
// linked to an unpublished one stay in separate families.
pub fn Catalog.add_links(edit self, links: [Link]) {
  moved = @families.add_links(@public_links(links))
  @revisit(moved)
}

pub fn Catalog.remove_links(edit self, links: [Link]) {
  moved = @families.remove_links(@public_links(links))
  @revisit(moved)
}

fn Catalog.public_links(self, links: [Link]) -> List<Link> {
  links.filter(link => @filings.has(link.filing) and @filings.has(link.other))
}

// A citation is left out unless both of its ends are published.
pub fn Catalog.add_citations(edit self, citations: [Citation]) {
  cited = @tally.record(citations.map(citation => (citation, @ruling_on(citation))))
  @rescore(cited)
}

pub fn Catalog.remove_citations(edit self, citations: [Citation]) {
  cited = @tally.record(citations.map<(Citation, Ruling?)>(citation => (citation, none)))
  @rescore(cited)
}

// Brings up to date all that depends on these filings' families, owners, dates and fields.
fn Catalog.revisit(edit self, ids: [FilingId]) {
  @add_citations(@tally.citations_at(ids))
  @rescore(ids)
}

// A family has the year and the field of its earliest filing, which is the one that it's named for.
fn Catalog.rescore(edit self, ids: [FilingId]) {
  for id in Set.of(ids) {
    earliest = if @families.is_family(id) { @filings.get(id) } else { none }
    cohort = earliest.map(filing => Cohort { year: filing.filed.year, field: filing.field })
    @rankings.rescore(id, cohort, @tally.pairs)
  }
}

// Returns none unless both of the citation's ends are published.
fn Catalog.ruling_on(self, citation: Citation) -> Ruling? {
  judge(try @party(citation.citing), try @party(citation.cited), citation.date)
}

fn Catalog.party(self, id: FilingId) -> Party? {
  filing = try @filings.get(id)
  family = @families.family_of(id) else panic("each published filing is in a family")
  Party { family, ownership: filing.ownership() }
}

pub fn Catalog.guard_rules(self, before: Catalog, edit tx: Tx) {
  // A new part won't compile until it's listed here.
  Catalog { filings: _, families, tally, rankings } = self

  regrouped = families.changed_since(before.families)
  affected = regrouped.union(tally.pairs.cited_since(before.tally.pairs))
  families.guard_rules(before.families, edit tx)
  tally.guard_rules(before.tally, families, regrouped, edit tx)
  rankings.guard_rules(before.rankings, families, tally.pairs, affected, edit tx)
}
