// Gives citations their rulings, for the edits and for the repair at startup.
part of catalog

// This drops any citation of a filing that has been taken back out.
fn Catalog.judge_all(edit self, citations: [Citation]) {
  claim if @is_grouped() { @has_placed(old self, []) }
  claim if (old @tally).is_valid() { @tally.is_valid() }
  claim every citation: Citation {
    if not citations.has(citation) {
      @tally.ruling(citation) == (old @tally).ruling(citation)
    } else {
      (old self).is_right_or_hidden(citation, @tally.ruling(citation))
    }
  }

  cited = @tally.record(@rulings_on(citations))
  @rescore(cited)
}

fn Catalog.rulings_on(self, citations: [Citation]) -> List<(Citation, Ruling?)> {
  claim result.size == citations.size
  claim every at, given in result {
    given.0 == citations[at] and @is_right_or_hidden(given.0, given.1)
  }

  claim every given in result { (given.1 is none) == @hides_citation(given.0) }

  var matcher = OwnerMatcher(), rulings = List<(Citation, Ruling?)>()
  for citation in citations { rulings.push((citation, @ruling_on(citation, edit matcher))) }
  rulings
}

// Returns none unless both of the citation's ends are published.
fn Catalog.ruling_on(self, citation: Citation, edit matcher: OwnerMatcher) -> Ruling? {
  claim @is_right_or_hidden(citation, result)
  claim (result is none) == @hides_citation(citation)

  // The first claim rests on `is_right`, as `is_valid` does, so neither would notice a mistake in
  // it. These two say without it which citations count, and for whom.
  claim if @filings.row(citation.citing) is some(citing)
      and @filings.row(citation.cited) is some(cited) {
    (result is some(:counts(_)))
      == (@families.family_of(citation.citing) != @families.family_of(citation.cited)
        and not share_an_owner(citing.ownership(), cited.ownership(), citation.date))
  }

  claim if result is some(:counts(pair)) {
    @families.family_of(citation.citing) == pair.citing
      and @families.family_of(citation.cited) == pair.cited
  }

  // `get` would copy both filings, with all their transfers, for each citation.
  try @filings.read(citation.citing, citing => @filings.read(citation.cited, cited => {
    judge(
      @party(citation.citing, citing),
      @party(citation.cited, cited),
      citation.date,
      edit matcher,
    )
  }))
}

fn Catalog.party(self, id: FilingId, filing: Filing) -> Party {
  family = @families.family_of(id) else panic("each published filing is in a family")
  Party { family, ownership: filing.ownership() }
}
