// The repair at startup. The stored rulings may be those of a build that matched owners' names
// differently, so unlike the edits, nothing here assumes that they're right.
part of catalog

// The filings that make a citation whose stored ruling is wrong. It goes through all the citations
// with one matcher, so a long name isn't worked out again for each filing that it's compared with.
pub fn Catalog.misjudged(self, take matcher: OwnerMatcher) -> Set<FilingId> {
  claim every citation: Citation {
    if @tally.ruling(citation) is some(ruling) and @is_published(citation.citing) {
      result.has(citation.citing) or @is_right(citation, ruling)
    }
  }

  var found = Set<FilingId>()
  ids = @filings.all().keys()
  for done, id in ids {
    invariant every citation: Citation {
      if @tally.ruling(citation) is some(ruling) and ids[..done].has(citation.citing) {
        found.has(citation.citing) or @is_right(citation, ruling)
      }
    }

    if not @would_judge_the_same(@tally.rulings_from(id), edit matcher) { found.add(id) }
  }

  found
}

// Whether judging these citations afresh gives each the ruling that it has.
fn Catalog.would_judge_the_same(
  self,
  rulings: [(Citation, Ruling)],
  edit matcher: OwnerMatcher,
) -> Bool {
  claim if result {
    every given in rulings { @is_right(given.0, given.1) }
  }

  for (citation, ruling) in rulings {
    if @ruling_on(citation, edit matcher) != ruling { return false }
  }

  true
}

// Judges afresh each citation that has one of these filings at either end.
pub fn Catalog.rejudge(edit self, ids: [FilingId]) {
  claim if (old self).is_valid() { @is_valid() and @has_citations_of(old self) }
  claim identical(@filings, old @filings) and identical(@families, old @families)

  claim every citation: Citation {
    if @tally.ruling(citation) is some(ruling) {
      if ids.has(citation.citing) or ids.has(citation.cited) { @is_right(citation, ruling) }
    }
  }

  @judge_all(@tally.citations_at(ids))
}
