// What the claims about a filing's relatives mean.
part of register

// Whether the filing has been posted, and isn't another office's secret.
spec fn Register.may_know_of(self, by: Office, id: FilingId) -> Bool {
  @posted(id) is some(filing) and (filing.published is not none or is_filed_at(id, by.code))
}

spec fn Register.leads(self, by: Office, a: FilingId, b: FilingId) -> Bool {
  are_linked(@links, a, b) and @may_know_of(by, b)
}

// Whether each filing but `start` is linked to one that comes before it.
spec fn Register.is_traced(self, by: Office, start: FilingId, found: [FilingId]) -> Bool {
  every at, id in found {
    id == start or any earlier in 0..at { @leads(by, found[earlier], id) }
  }
}

// Whether `found` is just what chains of links connect to `start`: a chain leads to each, and no
// link leads to any other.
pub spec fn Register.are_relatives(self, by: Office, start: FilingId, found: [FilingId]) -> Bool {
  found.has(start) and @is_traced(by, start, found) and every a in found {
    every b: FilingId {
      if @leads(by, a, b) { found.has(b) }
    }
  }
}

// Whether `first` has its posted date, and is the earliest of `ids`, or the lowest of a tie.
pub spec fn Register.is_first_filed(self, ids: [FilingId], first: DatedFiling) -> Bool {
  ids.has(first.id) and @posted(first.id)?.filed == first.filed and every id in ids {
    @posted(id) is some(filing) and (first.filed, first.id) <= (filing.filed, id)
  }
}

spec fn Register.has_own_link(self, by: Office, id: FilingId, other: FilingId) -> Bool {
  is_filed_at(id, by.code) and @links.row((id, other)) is not none
}

// Whether `ends` has just the other ids that the office has linked one of `ids` to, in order and
// once each.
pub spec fn Register.are_not_followed(self, by: Office, ids: [FilingId], ends: [FilingId]) -> Bool {
  (every i in 1..ends.size { ends[i - 1] < ends[i] }) and every end: FilingId {
    ends.has(end) == (not ids.has(end) and any id in ids { @has_own_link(by, id, end) })
  }
}

// Whether the two have the same filings for this office to know of, and the same links between
// them.
pub spec fn Register.looks_like(self, other: Register, by: Office) -> Bool {
  (every id: FilingId {
    if @may_know_of(by, id) or other.may_know_of(by, id) { @posted(id) == other.posted(id) }
  })
    and every a: FilingId {
      every b: FilingId {
        if @may_know_of(by, a) { @leads(by, a, b) == other.leads(by, a, b) }
      }
    }
}

pub spec fn Register.has_own_links_of(self, other: Register, by: Office) -> Bool {
  every a: FilingId {
    every b: FilingId { @has_own_link(by, a, b) == other.has_own_link(by, a, b) }
  }
}

// Another office's unpublished filings, and their links, change nothing about a filing's relatives.
pub proof fn relatives_keep_secrets(one: Register, other: Register, by: Office, id: FilingId) {
  require one.looks_like(other, by), is_filed_at(id, by.code)

  claim (one.relatives(by, id) is none) == (other.relatives(by, id) is none)
  claim if one.relatives(by, id) is some(a) and other.relatives(by, id) is some(b) {
    a.first_filed == b.first_filed and every it: FilingId { a.filings.has(it) == b.filings.has(it) }
  }

  // Nor do they change which of the office's own links are said not to be followed.
  claim if one.has_own_links_of(other, by)
      and one.relatives(by, id) is some(a)
      and other.relatives(by, id) is some(b) {
    every it: FilingId { a.not_followed.has(it) == b.not_followed.has(it) }
  }

  if one.relatives(by, id) returns some(a) and other.relatives(by, id) returns some(b) {
    (ours, theirs) = (a.filings, b.filings)
    is_found_in_both(one, other, by, id, ours, theirs, ours.size)
    is_found_in_both(other, one, by, id, theirs, ours, theirs.size)
  }
}

proof fn is_found_in_both(
  one: Register,
  other: Register,
  by: Office,
  start: FilingId,
  a: [FilingId],
  b: [FilingId],
  count: Int,
) {
  require one.looks_like(other, by), one.may_know_of(by, start), 0 <= count <= a.size
  require one.is_traced(by, start, a), other.are_relatives(by, start, b)
  decreases count

  claim every at in 0..count { one.may_know_of(by, a[at]) and b.has(a[at]) }

  if count > 0 { is_found_in_both(one, other, by, start, a, b, count - 1) }
}
