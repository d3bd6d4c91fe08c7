// Lemmas about families.
part of families

// Two filings are in one family exactly when a chain of links connects them.
pub proof fn family_is_what_links_connect(families: Families, a: FilingId, b: FilingId) {
  require families.is_valid(), families.has(a), families.has(b)

  claim (families.family_of(a) == families.family_of(b)) == families.connects(a, b)

  prove families.is_settled(a) and families.is_settled(b)

  if families.connects(a, b) { same_connections(families.links, a, b) }
  if families.family_of(a) is some(family) { same_connections(families.links, a, family) }
  if families.family_of(b) is some(family) { same_connections(families.links, b, family) }
}

pub proof fn is_named_for_a_member(families: Families, id: FilingId) {
  require families.is_valid()

  claim if families.family_of(id) is some(name) { families.is_family(name) }

  if families.family_of(id) is some(name) { family_is_what_links_connect(families, id, name) }
}

// Whether each link that was added or removed, and each filing that was added or edited, is at one
// of `ids`, and no link has lost an end.
spec fn Families.differs_only_at(self, before: Families, ids: [FilingId]) -> Bool {
  (every id: FilingId {
    not @has(id) or ids.has(id) or @members.row(id) == before.members.row(id)
  })
    and (every link: Link {
      if @has_link(link) != before.has_link(link) {
        (ids.has(link.filing) or not @has(link.filing))
          and (ids.has(link.other) or not @has(link.other))
      }
    })
    and every link: Link {
      if @has_link(link) { @has(link.filing) and @has(link.other) }
    }
}

pub proof fn links_have_both_ends(families: Families) {
  claim if families.is_valid() {
    every link: Link {
      if families.has_link(link) { families.has(link.filing) and families.has(link.other) }
    }
  }
}

// An edit can only unsettle the filings that are connected to where it was made.
proof fn others_stay_settled(before: Families, after: Families, ids: [FilingId]) {
  claim if before.is_valid() and after.differs_only_at(before, ids) {
    after.is_valid_apart_from(ids)
  }

  if before.is_valid() and after.differs_only_at(before, ids) {
    prove every a: FilingId {
      every b: FilingId {
        if are_linked(after.links, a, b) { after.has(a) and after.has(b) }
      }
    } by {
      one_link(before, after, ids, Link { filing: a, other: b }, Link { filing: b, other: a })
    }

    prove every a: FilingId {
      every b: FilingId {
        if after.has(a) and not ids.has(a) {
          are_linked(before.links, a, b) == are_linked(after.links, a, b)
        }
      }
    } by {
      one_link(before, after, ids, Link { filing: a, other: b }, Link { filing: b, other: a })
    }

    prove every id: FilingId {
      if after.has(id) and every start in ids { not after.connects(start, id) } {
        after.is_settled(id)
      }
    } by {
      spreads(after.links, id, other => after.has(other))
      prove every other: FilingId {
        if after.connects(id, other) { not ids.has(other) }
      } by {
        same_connections(after.links, id, other)
      }

      far_links_change_nothing(before.links, after.links, id)
      follows_links(after.links, id)
      prove before.is_settled(id)
    }
  }
}

proof fn one_link(before: Families, after: Families, ids: [FilingId], link: Link, back: Link) {
  require after.differs_only_at(before, ids), back.filing == link.other, back.other == link.filing

  claim if are_linked(after.links, link.filing, link.other) {
    after.has(link.filing) and after.has(link.other)
  }

  claim if after.has(link.filing) and not ids.has(link.filing) {
    are_linked(before.links, link.filing, link.other)
      == are_linked(after.links, link.filing, link.other)
  }
}
