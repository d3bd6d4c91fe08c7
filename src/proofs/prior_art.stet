// What a search's claims mean by its terms.
part of prior_art

// Whether this is one of the family's filings, with the field and date that its office has posted.
spec fn Document.is_of(self, catalog: Catalog, family: FamilyId) -> Bool {
  catalog.families.family_of(@id) == family
    and catalog.filings.row(@id) is some(filing)
    and filing.field == @field
    and filing.published == @published
}

spec fn Document.is_first_of(self, catalog: Catalog, family: FamilyId) -> Bool {
  @is_of(catalog, family) and every id: FilingId {
    if catalog.families.family_of(id) == family
        and catalog.filings.row(id)?.published is some(date) {
      (@published, @id) <= (date, id)
    }
  }
}

spec fn is_in_time(catalog: Catalog, family: FamilyId, before: Date) -> Bool {
  any id: FilingId {
    catalog.families.family_of(id) == family
      and catalog.filings.row(id)?.published is some(date)
      and date < before
  }
}

spec fn is_in_fields(catalog: Catalog, family: FamilyId, fields: [Field]) -> Bool {
  any id: FilingId {
    catalog.families.family_of(id) == family
      and catalog.filings.row(id) is some(filing)
      and any field in fields { filing.field.starts_with(field) }
  }
}

// Whether the family meets all the terms but that of being cited with a known one.
spec fn Terms.allow(self, catalog: Catalog, family: FamilyId) -> Bool {
  not @examined.has(family)
    and not @known.has(family)
    and is_in_time(catalog, family, @before)
    and (@fields.is_empty() or is_in_fields(catalog, family, @fields))
}

spec fn Terms.are_met_by(self, catalog: Catalog, family: FamilyId) -> Bool {
  @allow(catalog, family) and @tie_to_known(catalog.tally.pairs, family)
}

spec fn Terms.tie_to_known(self, pairs: Pairs, family: FamilyId) -> Bool {
  @known.is_empty() or any citing: FamilyId {
    pairs.cites(@basis, citing, family) and cites_any(pairs, @basis, citing, @known)
  }
}
