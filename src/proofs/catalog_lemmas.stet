// Lemmas about the catalog. The first four say what a valid one spares its readers.
part of catalog

// Citations between the same two inventions never count toward two pairs on one basis, whichever of
// their filings they name.
pub proof fn nothing_counts_twice(
  catalog: Catalog,
  a: Citation,
  b: Citation,
  first: PairKey,
  second: PairKey,
) {
  require catalog.is_valid(),
    catalog.tally.shows(a, first),
    catalog.tally.shows(b, second),
    first.0 == second.0
  require catalog.families.connects(a.citing, b.citing), catalog.families.connects(a.cited, b.cited)

  claim first == second

  has_nothing_hidden(catalog)
  family_is_what_links_connect(catalog.families, a.citing, b.citing)
  family_is_what_links_connect(catalog.families, a.cited, b.cited)
}

// A citation gains nobody a pair if it names an unpublished filing, or its filings are for one
// invention, or they had an owner in common.
pub proof fn nobody_gains_unfairly(catalog: Catalog, citation: Citation, pair: PairKey) {
  require catalog.is_valid(), catalog.tally.shows(citation, pair)

  claim not catalog.hides_citation(citation)
  claim not catalog.families.connects(citation.citing, citation.cited)
  claim if catalog.filings.row(citation.citing) is some(citing)
      and catalog.filings.row(citation.cited) is some(cited) {
    not share_an_owner(citing.ownership(), cited.ownership(), citation.date)
  }

  has_nothing_hidden(catalog)
  family_is_what_links_connect(catalog.families, citation.citing, citation.cited)
}

// Any other citation does give the cited family its pair.
pub proof fn nobody_loses_a_fair_citation(
  catalog: Catalog,
  citation: Citation,
  citing: PublishedFiling,
  cited: PublishedFiling,
) {
  require catalog.is_valid(), catalog.has_citation(citation)
  require catalog.filings.row(citation.citing) == citing,
    catalog.filings.row(citation.cited) == cited
  require not catalog.families.connects(citation.citing, citation.cited)

  claim if not share_an_owner(citing.ownership(), cited.ownership(), citation.date) {
    catalog.families.family_of(citation.citing) is some(citing_family)
      and catalog.families.family_of(citation.cited) is some(cited_family)
      and catalog.tally.pairs.date_of(("anyone", cited_family, citing_family)) is not none
  }

  family_is_what_links_connect(catalog.families, citation.citing, citation.cited)
  if catalog.tally.ruling(citation) is some(:counts(pair)) {
    prove catalog.tally.shows(citation, ("anyone", pair.cited, pair.citing))
  }
}

// A family isn't left citing another under two names, as it might be after a late merge. So
// whatever counts the names that cite a family counts each invention once.
pub proof fn nobody_cites_under_two_names(
  catalog: Catalog,
  basis: Basis,
  a: FamilyId,
  b: FamilyId,
  cited: FamilyId,
) {
  require catalog.is_valid(), catalog.families.connects(a, b)
  require catalog.tally.pairs.cites(basis, a, cited), catalog.tally.pairs.cites(basis, b, cited)

  claim a == b

  prove every name in [a, b] {
    any citation: Citation { catalog.tally.shows(citation, (basis.name, cited, name)) }
  }

  prove every name in [a, b] {
    any id: FilingId { catalog.families.family_of(id) == name }
  }

  prove every id: FilingId {
    if catalog.families.family_of(id) is some(name) { catalog.families.is_family(name) }
  } by {
    is_named_for_a_member(catalog.families, id)
  }

  family_is_what_links_connect(catalog.families, a, b)
}

proof fn has_nothing_hidden(catalog: Catalog) {
  claim if catalog.is_valid() {
    every link: Link { not (catalog.has_link(link) and catalog.hides_link(link)) }
  }

  claim if catalog.is_valid() {
    every citation: Citation {
      not (catalog.has_citation(citation) and catalog.hides_citation(citation))
    }
  }
}

// A ruling depends only on its two filings and their families, and a cohort on one.
proof fn others_stay_right(before: Catalog, after: Catalog, ids: [FilingId]) {
  require identical(after.tally, before.tally), identical(after.rankings, before.rankings)
  require every id: FilingId {
    ids.has(id)
      or (after.filings.row(id) == before.filings.row(id)
        and after.families.family_of(id) == before.families.family_of(id))
  }

  claim if before.is_valid() {
    after.is_judged_apart_from(ids) and after.is_placed_apart_from(ids)
  }
}
