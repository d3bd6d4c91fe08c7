// All that a public reader can see. It holds only what's published, and has no way to read the
// register, so nothing that's worked out here can depend on an unpublished filing.
//
// Each edit brings up to date all that depends on it, so a read never has to.
part catalog/judging, catalog/repair, proofs/catalog, proofs/catalog_lemmas

import server/saved_state { Tx }
import server/store
import ./citation { Citation }
import ./families {
  Families, FamilyId, family_is_what_links_connect, is_named_for_a_member, links_have_both_ends,
}
import ./filing { Field, Filing, FilingId, PublishedFiling }
import ./link { Link }
import ./owner_matcher { OwnerMatcher }
import ./ownership { share_an_owner }
import ./rankings { Cohort, Rankings }
import ./ruling { Party, Ruling, judge }
import ./tally { Tally }
import ./pairs { Basis, PairKey }

pub data FilingIndexes { field: store.Index<Field> }

pub FilingIndexes is store.Indexes<FilingId, PublishedFiling> {
  fn add_keys(edit self, _id: FilingId, filing: PublishedFiling) { @field.add(filing.field) }
}

pub type FilingTable = store.Table<FilingId, PublishedFiling, store.InMemory, FilingIndexes>

pub type Catalog {
  pub readonly filings: FilingTable = store.Table(),
  pub readonly families: Families = Families(),
  pub readonly tally: Tally = Tally(),
  pub readonly rankings: Rankings = Rankings(),
}

pub Catalog is store.Tables

pub fn Catalog.new() -> Catalog { Catalog {} }

pub fn Catalog.earliest_filing(self, family: FamilyId) -> PublishedFiling {
  @filings.get(family) else panic("a family is named for a published filing")
}

// The filings whose fields begin with this one.
pub fn Catalog.filings_under(self, field: Field) -> List<FilingId> {
  claim every id: FilingId {
    result.has(id) == (@filings.row(id) is some(filing) and filing.field.starts_with(field))
  }

  @filings.all_by(it => it.field).with_prefix(field).keys()
}

// Adds these filings, or corrects those that are already here.
pub fn Catalog.publish(edit self, filings: [(FilingId, PublishedFiling)]) {
  proved require every a in filings {
    every b in filings { a.0 != b.0 or a.1 == b.1 }
  }

  claim if (old self).is_valid() { @is_valid() }
  claim every given in filings { @filings.row(given.0) == given.1 }
  claim every id: FilingId {
    @filings.row(id) == (old @filings).row(id) or any given in filings { given.0 == id }
  }

  claim if (old self).is_valid() { @has_links_of(old self) and @has_citations_of(old self) }

  proof has_nothing_hidden(self)
  put_filings(edit @filings, filings)
  ids = filings.map(((id, _)) => id)
  dates = filings.map(((id, filing)) => (id, filing.filed))
  prove every given in dates { @filings.row(given.0)?.filed == given.1 and ids.has(given.0) }
  prove every id: FilingId {
    @filings.row(id) == (old @filings).row(id) or any given in dates { given.0 == id }
  }

  moved = @families.put_filings(dates)
  proof others_stay_right(old self, self, ids + moved)
  @revisit(ids + moved)
}

fn put_filings(edit rows: FilingTable, filings: [(FilingId, PublishedFiling)]) {
  claim every id: FilingId {
    if any given in filings { given.0 == id } {
      any given in filings { given.0 == id and rows.row(id) == given.1 }
    } else {
      rows.row(id) == (old rows).row(id)
    }
  }

  for (id, filing) in filings { rows.put(id, filing) }
}

// Takes these filings back out, as if they had never been published.
pub fn Catalog.retract(edit self, ids: [FilingId]) {
  claim if (old self).is_valid() { @is_valid() }
  claim every id: FilingId {
    @filings.row(id) == if ids.has(id) { none } else { (old @filings).row(id) }
  }

  claim if (old self).is_valid() {
    every link: Link {
      @has_link(link) == ((old self).has_link(link) and not @hides_link(link))
    }
  }

  claim if (old self).is_valid() {
    every citation: Citation {
      @has_citation(citation)
        == ((old self).has_citation(citation) and not @hides_citation(citation))
    }
  }

  for done, id in ids {
    invariant every other: FilingId {
      @filings.row(other) == if ids[..done].has(other) { none } else { (old @filings).row(other) }
    }

    @filings.remove(id)
  }

  moved = @families.remove_filings(ids)
  proof others_stay_right(old self, self, ids + moved)
  @revisit(ids + moved)
  proof has_nothing_hidden(self)
}

// A link is left out unless both of its ends are published. So two published filings that are both
// linked to an unpublished one stay in separate families.
pub fn Catalog.add_links(edit self, links: [Link]) {
  claim if (old self).is_valid() { @is_valid() }
  claim every link: Link {
    @has_link(link) == ((old self).has_link(link) or (links.has(link) and not @hides_link(link)))
  }

  claim identical(@filings, old @filings)
  claim if (old self).is_valid() { @has_citations_of(old self) }
  claim if every link in links { (old self).hides_link(link) } { identical(self, old self) }

  shown = @public_links(links)
  if shown.is_empty() { return }
  moved = @families.add_links(shown)
  @revisit(moved)
}

pub fn Catalog.remove_links(edit self, links: [Link]) {
  claim if (old self).is_valid() { @is_valid() }
  claim every link: Link {
    @has_link(link) == ((old self).has_link(link) and (not links.has(link) or @hides_link(link)))
  }

  claim identical(@filings, old @filings)
  claim if (old self).is_valid() { @has_citations_of(old self) }
  claim if every link in links { (old self).hides_link(link) } { identical(self, old self) }

  shown = @public_links(links)
  if shown.is_empty() { return }
  moved = @families.remove_links(shown)
  @revisit(moved)
}

fn Catalog.public_links(self, links: [Link]) -> List<Link> {
  claim every link: Link {
    result.has(link) == (links.has(link) and not @hides_link(link))
  }

  links.filter(link => @filings.has(link.filing) and @filings.has(link.other))
}

// A citation is left out unless both of its ends are published.
pub fn Catalog.add_citations(edit self, citations: [Citation]) {
  claim if (old self).is_valid() { @is_valid() }
  claim every citation: Citation {
    @has_citation(citation)
      == ((old self).has_citation(citation)
        or (citations.has(citation) and not @hides_citation(citation)))
  }

  claim identical(@filings, old @filings) and identical(@families, old @families)
  claim if every citation in citations { (old self).hides_citation(citation) } {
    identical(self, old self)
  }

  shown = @public_citations(citations)
  if shown.is_empty() { return }
  @judge_all(shown)
}

pub fn Catalog.remove_citations(edit self, citations: [Citation]) {
  claim if (old self).is_valid() { @is_valid() }
  claim every citation: Citation {
    @has_citation(citation)
      == ((old self).has_citation(citation)
        and (not citations.has(citation) or @hides_citation(citation)))
  }

  claim identical(@filings, old @filings) and identical(@families, old @families)
  claim if every citation in citations { (old self).hides_citation(citation) } {
    identical(self, old self)
  }

  shown = @public_citations(citations)
  if shown.is_empty() { return }
  cited = @tally.record(shown.map<(Citation, Ruling?)>(citation => (citation, none)))
  @rescore(cited)
}

fn Catalog.public_citations(self, citations: [Citation]) -> List<Citation> {
  claim every citation: Citation {
    result.has(citation) == (citations.has(citation) and not @hides_citation(citation))
  }

  citations.filter(citation => @filings.has(citation.citing) and @filings.has(citation.cited))
}

// Brings up to date all that depends on these filings' families, owners, dates and fields.
fn Catalog.revisit(edit self, ids: [FilingId]) {
  claim every citation: Citation {
    @has_citation(citation) == (old self).has_citation(citation)
      or (@hides_citation(citation) and not @has_citation(citation))
  }

  claim if (old self).is_grouped()
      and (old @tally).is_valid()
      and (old self).is_judged_apart_from(ids)
      and (old self).is_placed_apart_from(ids) {
    @is_valid()
  }

  @judge_all(@tally.citations_at(ids))
  @rescore(ids)
}

// A family has the year and the field of its earliest filing, which is the one that it's named for.
fn Catalog.rescore(edit self, ids: [FilingId]) {
  claim if @is_grouped() { @has_placed(old self, ids) }

  distinct = Set.of(ids).keys()
  for done, id in distinct {
    invariant if @is_grouped() { @has_placed(old self, distinct[..done]) }

    earliest = if @families.is_family(id) { @filings.get(id) } else { none }
    cohort = earliest.map(filing => Cohort { year: filing.filed.year, field: filing.field })
    @rankings.rescore(id, cohort, @tally.pairs)
  }
}

pub fn Catalog.guard_rules(self, before: Catalog, edit tx: Tx) {
  // A new part won't compile until it's listed here.
  Catalog { filings, families, tally, rankings } = self

  regrouped = families.changed_since(before.families)
  same_filings = regrouped.all(id => families.has(id) == filings.has(id))
    and filings.all_changes(before.filings, (id, _, _) => families.has(id) == filings.has(id))
  tx.guard_rule("a filing is in a family just if it's published", same_filings)

  affected = regrouped.union(tally.pairs.cited_since(before.tally.pairs))
  families.guard_rules(before.families, edit tx)
  tally.guard_rules(before.tally, families, regrouped, edit tx)
  rankings.guard_rules(before.rankings, families, tally.pairs, affected, edit tx)
}
