// The stored data. Each change is synced to a log on disk before its response is sent.
//
// Offices post to the register. The methods here pass on the published part of that to the catalog,
// in the same change.
import error
import runtime
import system
import server/http
import server/rules
import server/saved_state { Tx }
import server/store
import ./catalog { Catalog }
import ./citation { Citation }
import ./filing { Filing, FilingId, PublishedFiling }
import ./link { Link }
import ./office { Office }
import ./owner_matcher { OwnerMatcher }
import ./register { Register }

pub type State {
  pub readonly register: Register = Register(),
  pub readonly catalog: Catalog = Catalog(),
}

pub State is store.Tables

pub const database = saved_state.Database<State>.new()

const filings_per_change = 1_000

// The catalog has exactly the published part of the register, and what follows from that.
pub spec fn State.is_valid(self) -> Bool {
  opaque
  @register.has_filings_shown_by(@catalog)
    and @register.is_offered_apart_from([], @catalog)
    and @catalog.is_valid()
}

pub proof fn new_state_is_valid() { claim State {}.is_valid() }

// The only way that public routes read, as package.stet requires.
pub fn read_catalog<T: Copy + Owned>(
  request: http.Request,
  read: pure fn(Catalog) -> T fails error.Error,
) -> T {
  database.read(request, state => read(state.catalog))
}

// The stored rulings may be those of a build that matched owners' names differently, if only by
// another version of Unicode. This saves just those that turn out to be wrong.
pub fn rejudge_stored_citations() {
  matcher = OwnerMatcher.for_startup(runtime.read(:memory_limit) else system.no_limit)
  ids = database.state().catalog.misjudged(matcher).keys()
  for some_ids in ids.chunks(filings_per_change) {
    database.change(rules.no_caller(), (state, _) => state.rejudge(some_ids))
  }
}

fn State.rejudge(edit self, ids: [FilingId]) {
  claim if (old self).is_valid() { @is_valid() }

  @catalog.rejudge(ids)
}

pub fn State.post_filings(edit self, by: Office, filings: Map<FilingId, Filing>) {
  claim if succeeds and (old self).is_valid() { @is_valid() }
  claim @register.is_same_for_others(old @register, by)

  // Posting filings that aren't published, and weren't, leaves no trace in the catalog.
  claim if every id, filing in filings {
    filing.published is none and not (old @catalog).is_published(id)
  } {
    identical(@catalog, old @catalog)
  }

  for id, filing in filings {
    invariant every other: FilingId {
      @register.posted(other)
        == if filings.has(other) and not _rest.has(other) {
          filings.get(other)
        } else {
          (old @register).posted(other)
        }
    }

    @register.put_filing(by, id, filing)
  }

  (published, retracted) = public_changes(filings, @catalog)
  prove published.is_empty() or filings.get(published[0].0) == published[0].1
  prove retracted.is_empty() or (filings.has(retracted[0]) and @catalog.is_published(retracted[0]))
  if published.is_empty() and retracted.is_empty() { return }

  newcomers = published.map(((id, _)) => id).filter(id => not @catalog.filings.has(id))
  @catalog.retract(retracted)
  spec kept = @catalog
  @catalog.publish(published)
  prove every id: FilingId {
    kept.is_published(id) == (@catalog.is_published(id) and not newcomers.has(id))
  }

  prove if (old self).is_valid() { @register.has_filings_shown_by(@catalog) }
  prove if (old self).is_valid() { @register.is_offered_apart_from(newcomers, @catalog) }
  @register.offer_waiting(newcomers, edit @catalog)
}

// The filings that a batch publishes or corrects, and those that it takes back out of the catalog.
fn public_changes(
  filings: Map<FilingId, Filing>,
  catalog: Catalog,
) -> (List<(FilingId, PublishedFiling)>, List<FilingId>) {
  claim every given in result.0 { filings.get(given.0) == given.1 }
  claim every id, filing in filings {
    filing.published is none or any given in result.0 { given.0 == id }
  }

  claim every id: FilingId {
    result.1.has(id)
      == (filings.get(id) is some(filing) and filing.published is none and catalog.is_published(id))
  }

  var published = List<(FilingId, PublishedFiling)>(), retracted = List<FilingId>()
  for id, filing in filings {
    if filing.published is not none {
      published.push((id, filing))
    } else if catalog.filings.has(id) {
      retracted.push(id)
    }
  }

  (published, retracted)
}

pub fn State.post_links(edit self, by: Office, links: [Link]) {
  claim if succeeds and (old self).is_valid() { @is_valid() }
  claim @register.is_same_for_others(old @register, by)
  claim if every link in links { (old @catalog).hides_link(link) } {
    identical(@catalog, old @catalog)
  }

  for done, link in links {
    invariant every it: Link {
      @register.has_link(it) == ((old @register).has_link(it) or links[..done].has(it))
    }

    @register.add_link(by, link)
  }

  @catalog.add_links(links)
}

pub fn State.withdraw_links(edit self, by: Office, links: [Link]) {
  claim if succeeds and (old self).is_valid() { @is_valid() }
  claim @register.is_same_for_others(old @register, by)
  claim if every link in links { (old @catalog).hides_link(link) } {
    identical(@catalog, old @catalog)
  }

  for done, link in links {
    invariant every it: Link {
      @register.has_link(it) == ((old @register).has_link(it) and not links[..done].has(it))
    }

    @register.remove_link(by, link)
  }

  @catalog.remove_links(links)
}

pub fn State.post_citations(edit self, by: Office, citations: [Citation]) {
  claim if succeeds and (old self).is_valid() { @is_valid() }
  claim @register.is_same_for_others(old @register, by)
  claim if succeeds { @register.has_added_no_early_citation(old @register) }
  claim if every citation in citations { (old @catalog).hides_citation(citation) } {
    identical(@catalog, old @catalog)
  }

  @register.permit_citations(by, citations)
  for done, citation in citations {
    invariant @register.has_added_only(citations, old @register)
    invariant every it: Citation {
      @register.has_citation(it) == ((old @register).has_citation(it) or citations[..done].has(it))
    }

    @register.add_citation(by, citation)
  }

  @catalog.add_citations(citations)
}

pub fn State.withdraw_citations(edit self, by: Office, citations: [Citation]) {
  claim if succeeds and (old self).is_valid() { @is_valid() }
  claim @register.is_same_for_others(old @register, by)
  claim @register.has_added_no_early_citation(old @register)
  claim if every citation in citations { (old @catalog).hides_citation(citation) } {
    identical(@catalog, old @catalog)
  }

  for done, citation in citations {
    invariant every it: Citation {
      @register.has_citation(it)
        == ((old @register).has_citation(it) and not citations[..done].has(it))
    }

    @register.remove_citation(by, citation)
  }

  @catalog.remove_citations(citations)
}

pub State is saved_state.Stored {
  // This runs after every change. If a rule is broken, nothing is saved.
  fn rules(before: State, after: State, edit tx: Tx) {
    State { register, catalog } = after  // A new part won't compile until it's listed here.

    only_own = register.has_changed_only_for(before.register, tx.user_id)
    kept_only_own = tx.keeps_rule("an office changes only its own records", only_own)
    proved require kept_only_own

    none_early = register.has_added_no_early_citation(before.register)
    kept_none_early =
      tx.keeps_rule("no citation is accepted with a date before its filing", none_early)
    proved require kept_none_early

    register.guard_catalog(before.register, catalog, before.catalog, edit tx)
    catalog.guard_rules(before.catalog, edit tx)

    // This never runs. It's proved of every route, including any that's added later.
    if not tx.skips_proof {
      proved require if before.is_valid() { after.is_valid() }
    }
  }
}
