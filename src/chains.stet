// What it means for a chain of links to connect two filings. Only proofs use this.
import ./filing { FilingId }
import ./link { LinkTable }

// A link joins its filings both ways.
pub spec fn are_linked(links: LinkTable, a: FilingId, b: FilingId) -> Bool {
  links.row((a, b)) is not none or links.row((b, a)) is not none
}

spec fn is_within(links: LinkTable, a: FilingId, b: FilingId, count: Int) -> Bool {
  decreases count

  if count <= 0 { return a == b }
  a == b or any last: FilingId {
    are_linked(links, last, b) and is_within(links, a, last, count - 1)
  }
}

spec data Length { count: Int }

// Whether a chain of any length leads from `a` to `b`.
pub spec fn are_connected(links: LinkTable, a: FilingId, b: FilingId) -> Bool {
  opaque
  any length: Length { is_within(links, a, b, length.count) }
}

proof fn chain_connects(links: LinkTable, a: FilingId, b: FilingId, length: Length) {
  claim if is_within(links, a, b, length.count) { are_connected(links, a, b) }
}

proof fn one_more_link(links: LinkTable, a: FilingId, b: FilingId, c: FilingId) {
  claim if are_connected(links, a, b) and are_linked(links, b, c) { are_connected(links, a, c) }

  prove every length: Length {
    if is_within(links, a, b, length.count) and are_linked(links, b, c) {
      are_connected(links, a, c)
    }
  } by {
    prove is_within(links, a, b, max(length.count, 0))
    chain_connects(links, a, c, Length { count: max(length.count, 0) + 1 })
  }
}

// What's true of `a`, and passes along every link, is true of all that `a` is connected to.
pub proof fn spreads(links: LinkTable, a: FilingId, holds: fn(FilingId) -> Bool) {
  require holds(a)
  require every b: FilingId {
    every c: FilingId {
      if holds(b) and are_linked(links, b, c) { holds(c) }
    }
  }

  claim every b: FilingId {
    if are_connected(links, a, b) { holds(b) }
  }

  prove every length: Length {
    every b: FilingId {
      if is_within(links, a, b, length.count) { holds(b) }
    }
  } by {
    spreads_within(links, a, holds, length.count)
  }
}

proof fn spreads_within(links: LinkTable, a: FilingId, holds: fn(FilingId) -> Bool, count: Int) {
  require holds(a)
  require every b: FilingId {
    every c: FilingId {
      if holds(b) and are_linked(links, b, c) { holds(c) }
    }
  }

  decreases count

  claim every b: FilingId {
    if is_within(links, a, b, count) { holds(b) }
  }

  if count > 0 { spreads_within(links, a, holds, count - 1) }
}

proof fn chains_join(links: LinkTable, a: FilingId, b: FilingId) {
  require are_connected(links, a, b)

  claim every c: FilingId {
    if are_connected(links, b, c) { are_connected(links, a, c) }
  }

  follows_links(links, a)
  spreads(links, b, c => are_connected(links, a, c))
}

pub proof fn follows_links(links: LinkTable, a: FilingId) {
  claim are_connected(links, a, a)
  claim every b: FilingId {
    every c: FilingId {
      if are_connected(links, a, b) and are_linked(links, b, c) { are_connected(links, a, c) }
    }
  } by {
    one_more_link(links, a, b, c)
  }
}

// Two connected filings are connected to the same others.
pub proof fn same_connections(links: LinkTable, a: FilingId, b: FilingId) {
  require are_connected(links, a, b)

  claim are_connected(links, b, a)
  claim every c: FilingId { are_connected(links, a, c) == are_connected(links, b, c) }

  prove every c: FilingId {
    every d: FilingId {
      if are_connected(links, c, a) and are_linked(links, c, d) { are_connected(links, d, a) }
    }
  } by {
    follows_links(links, d)
    chains_join(links, d, c)
  }

  spreads(links, a, c => are_connected(links, c, a))
  chains_join(links, a, b)
  chains_join(links, b, a)
}

// Links that are added or removed out of a filing's reach don't change what it's connected to.
pub proof fn far_links_change_nothing(before: LinkTable, after: LinkTable, a: FilingId) {
  require every b: FilingId {
    every c: FilingId {
      if are_connected(after, a, b) { are_linked(before, b, c) == are_linked(after, b, c) }
    }
  }

  claim every b: FilingId { are_connected(before, a, b) == are_connected(after, a, b) }

  follows_links(before, a)
  spreads(before, a, b => are_connected(after, a, b))
  spreads(after, a, b => are_connected(before, a, b) and are_connected(after, a, b))
}
