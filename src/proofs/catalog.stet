// What the claims about the catalog mean.
part of catalog

pub spec fn Catalog.is_published(self, id: FilingId) -> Bool { @filings.row(id) is not none }

pub spec fn Catalog.hides_link(self, link: Link) -> Bool {
  not @is_published(link.filing) or not @is_published(link.other)
}

pub spec fn Catalog.hides_citation(self, citation: Citation) -> Bool {
  not @is_published(citation.citing) or not @is_published(citation.cited)
}

pub spec fn Catalog.has_link(self, link: Link) -> Bool { @families.has_link(link) }

pub spec fn Catalog.has_citation(self, citation: Citation) -> Bool {
  @tally.ruling(citation) is not none
}

pub spec fn Catalog.has_links_of(self, other: Catalog) -> Bool {
  every link: Link { @has_link(link) == other.has_link(link) }
}

pub spec fn Catalog.has_citations_of(self, other: Catalog) -> Bool {
  every citation: Citation { @has_citation(citation) == other.has_citation(citation) }
}

// Whether both of the citation's ends are published, and this is the ruling that their present
// families, and their owners on its date, call for.
pub spec fn Catalog.is_right(self, citation: Citation, ruling: Ruling) -> Bool {
  citing = @filings.row(citation.citing) else return false
  cited = @filings.row(citation.cited) else return false
  citing_family = @families.family_of(citation.citing)
  cited_family = @families.family_of(citation.cited)
  is_own = share_an_owner(citing.ownership(), cited.ownership(), citation.date)
  match ruling {
    :same_family => citing_family == cited_family
    :same_owner => citing_family != cited_family and is_own
    :counts(pair) => citing_family == pair.citing and cited_family == pair.cited and not is_own
  }
}

// The same for a citation that may get no ruling, which is right just if one end isn't published.
spec fn Catalog.is_right_or_hidden(self, citation: Citation, ruling: Ruling?) -> Bool {
  if ruling is some(given) { @is_right(citation, given) } else { @hides_citation(citation) }
}

spec fn Catalog.is_grouped(self) -> Bool {
  @families.is_valid() and every id: FilingId { @families.filed_on(id) == @filings.row(id)?.filed }
}

// Whether each stored ruling is right, unless its citation has one of `ids` at either end.
spec fn Catalog.is_judged_apart_from(self, ids: [FilingId]) -> Bool {
  every citation: Citation {
    if @tally.ruling(citation) is some(ruling) {
      ids.has(citation.citing) or ids.has(citation.cited) or @is_right(citation, ruling)
    }
  }
}

// Whether this id is ranked just if a family goes by it, and then in that filing's year and field.
spec fn Catalog.is_placed(self, basis: Basis, id: FilingId) -> Bool {
  cohort = @rankings.cohort_of(basis, id) else return not @families.is_family(id)
  filing = @filings.row(id) else return false
  @families.is_family(id) and cohort.year == filing.filed.year and cohort.field == filing.field
}

spec fn Catalog.is_placed_apart_from(self, ids: [FilingId]) -> Bool {
  every basis: Basis {
    every id: FilingId { ids.has(id) or @is_placed(basis, id) }
  }
}

// Whether each of `ids` is placed now, and so is each that was before.
spec fn Catalog.has_placed(self, before: Catalog, ids: [FilingId]) -> Bool {
  every basis: Basis {
    every id: FilingId {
      if ids.has(id) or before.is_placed(basis, id) { @is_placed(basis, id) }
    }
  }
}

// Whether all that's worked out from the filings, links and citations here is up to date.
pub spec fn Catalog.is_valid(self) -> Bool {
  opaque
  @is_grouped() and @tally.is_valid() and @is_judged_apart_from([]) and @is_placed_apart_from([])
}
