// Finds a filing's relatives, for its office's search.
part of register

pub data DatedFiling { id: FilingId, filed: Date }

pub data Relatives {
  filings: List<FilingId>,
  first_filed: DatedFiling,      // the earliest of them, or the lowest id of a tie
  not_followed: List<FilingId>,  // the other ids that the office has linked any of them to
}

// A filing and its relatives, or none if it hasn't been posted. The chains of links go only through
// filings that the office may know of, or their dates and families would give the others away.
pub fn Register.relatives(self, by: Office, id: FilingId) -> Relatives? {
  claim succeeds == is_filed_at(id, by.code)
  claim if succeeds { (result is none) == (@posted(id) is none) }
  claim if succeeds and result is some(Relatives { filings, first_filed, not_followed }) {
    @are_relatives(by, id, filings)
      and @is_first_filed(filings, first_filed)
      and @are_not_followed(by, filings, not_followed)
  }

  by.permit(id)
  if not @filings.has(id) { return none }
  filings = @linked_to(by, id)
  first_filed = @first_filed(filings)
  not_followed = @not_followed(by, filings)
  Relatives { filings, first_filed, not_followed }
}

// This isn't `graph.reachable`, for the same reason as `Families.connected_to`.
fn Register.linked_to(self, by: Office, start: FilingId) -> List<FilingId> {
  claim @are_relatives(by, start, result)

  var found: List<FilingId> = [start], seen = Set.of([start]), done = 0
  while done < found.size {
    invariant 0 <= done <= found.size and found.has(start) and @is_traced(by, start, found)
    invariant every at in 0..done {
      every id: FilingId {
        if @leads(by, found[at], id) { seen.has(id) }
      }
    }

    spec seen_before = seen
    others = @visible_neighbors(by, found[done])
    for at, other in others {
      invariant @is_traced(by, start, found)
      invariant every id: FilingId { seen.has(id) == found.has(id) }
      invariant every id: FilingId {
        seen.has(id) == (seen_before.has(id) or others[..at].has(id))
      }

      if seen.add(other) { found.push(other) }
    }

    done += 1
  }

  found
}

fn Register.visible_neighbors(self, by: Office, id: FilingId) -> List<FilingId> {
  claim every other: FilingId { result.has(other) == @leads(by, id, other) }

  neighbors(@links, id).filter(other => @is_visible_to(by, other))
}

// Whether the filing has been posted, and is either published or the office's own.
fn Register.is_visible_to(self, by: Office, id: FilingId) -> Bool {
  @filings.read(id, filing => filing.published is not none or is_filed_at(id, by.code)) == true
}

fn Register.first_filed(self, relatives: [FilingId]) -> DatedFiling {
  claim @is_first_filed(relatives, result)

  dated = relatives.map(id => {
    (@filings.read(id, filing => filing.filed) else panic("each relative has been posted"), id)
  })

  (filed, id) = dated.min() else panic("a filing is its own relative")
  DatedFiling { id, filed }
}

fn Register.not_followed(self, by: Office, relatives: [FilingId]) -> List<FilingId> {
  claim @are_not_followed(by, relatives, result)

  followed = Set.of(relatives)
  ends = relatives.flat_map(id => @own_links_from(by, id))
  prove every end: FilingId {
    ends.has(end) == any id in relatives { @has_own_link(by, id, end) }
  }

  Set.of(ends.filter(id => not followed.has(id))).keys().sorted()
}

// Another office's link could name a filing that this one mustn't know of.
fn Register.own_links_from(self, by: Office, id: FilingId) -> List<FilingId> {
  claim every other: FilingId { result.has(other) == @has_own_link(by, id, other) }

  if not is_filed_at(id, by.code) { return [] }
  @links.all().under(id).keys().map(key => key.1)
}
