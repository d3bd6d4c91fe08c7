// Joins published filings into families. A family is all the filings that a chain of links
// connects.
part proofs/families

import time { Date }
import server/saved_state { Tx }
import server/store
import ./chains {
  are_connected, are_linked, far_links_change_nothing, follows_links, same_connections, spreads,
}
import ./filing { FilingId }
import ./link { Link, LinkTable, has_link, links_at, neighbors, put_all, remove_all }

// A family goes by the id of its earliest filing, or the lowest id of those filed on that day. So
// its name doesn't depend on the order in which its links came.
pub type FamilyId = FilingId

data Member { filed: Date, family: FamilyId }
data MemberIndexes { family: store.Index<FamilyId> }

MemberIndexes is store.Indexes<FilingId, Member> {
  fn add_keys(edit self, _id: FilingId, member: Member) { @family.add(member.family) }
}

// Each method that edits this returns the filings that it moved to another family.
pub type Families {
  members: store.Table<FilingId, Member, store.InMemory, MemberIndexes> = store.Table(),
  links: LinkTable = store.Table(),
}

pub Families is store.Tables

pub fn Families.new() -> Families { Families {} }

pub fn Families.has(self, id: FilingId) -> Bool { @members.has(id) }

// Returns none if the filing isn't published.
pub fn Families.family_of(self, id: FilingId) -> FamilyId? { @members.get(id)?.family }

// Whether a family goes by this id now.
pub fn Families.is_family(self, id: FilingId) -> Bool { @family_of(id) == id }

pub fn Families.filings_in(self, family: FamilyId) -> List<FilingId> {
  claim every id: FilingId { result.has(id) == (@family_of(id) == family) }

  @members.all_with_key(it => it.family, family).keys()
}

pub spec fn Families.filed_on(self, id: FilingId) -> Date? { @members.row(id)?.filed }

pub spec fn Families.has_link(self, link: Link) -> Bool { has_link(@links, link) }

pub spec fn Families.connects(self, a: FilingId, b: FilingId) -> Bool {
  are_connected(@links, a, b)
}

spec fn Families.is_no_later(self, a: FilingId, b: FilingId) -> Bool {
  @filed_on(a) is some(first) and @filed_on(b) is some(second) and (first, a) <= (second, b)
}

// Whether `family` is the earliest of the filings that links connect to `id`.
spec fn Families.is_earliest(self, family: FamilyId, id: FilingId) -> Bool {
  @connects(id, family) and every other: FilingId {
    if @connects(id, other) { @is_no_later(family, other) }
  }
}

spec fn Families.is_settled(self, id: FilingId) -> Bool {
  if @family_of(id) is some(family) { @is_earliest(family, id) } else { true }
}

spec fn Families.has_both_ends(self) -> Bool {
  every a: FilingId {
    every b: FilingId {
      if are_linked(@links, a, b) { @has(a) and @has(b) }
    }
  }
}

// Each link's ends are here, and each filing's family is named for the earliest filing that links
// connect it to.
pub spec fn Families.is_valid(self) -> Bool {
  opaque
  @has_both_ends() and every id: FilingId { @is_settled(id) }
}

// The same, except for the filings that are connected to one of `ids`.
spec fn Families.is_valid_apart_from(self, ids: [FilingId]) -> Bool {
  opaque
  @has_both_ends() and every id: FilingId {
    @is_settled(id) or any start in ids { @connects(start, id) }
  }
}

// Adds filings with their filing dates, or corrects the dates of those that are already here.
pub fn Families.put_filings(edit self, filings: [(FilingId, Date)]) -> List<FilingId> {
  claim if (old self).is_valid() { @is_valid() }
  claim every link: Link { @has_link(link) == (old self).has_link(link) }
  claim every id: FilingId {
    if any given in filings { given.0 == id } {
      @filed_on(id) is some(filed) and filings.has((id, filed))
    } else {
      @filed_on(id) == (old self).filed_on(id)
        and (result.has(id) or @family_of(id) == (old self).family_of(id))
    }
  }

  for done, (id, filed) in filings {
    invariant every other: FilingId {
      if any given in filings[..done] { given.0 == other } {
        @filed_on(other) is some(date) and filings.has((other, date))
      } else {
        @members.row(other) == (old @members).row(other)
      }
    }

    @members.put(id, Member { filed, family: @family_of(id) else id })
  }

  ids = filings.map(((id, _)) => id)
  proof links_have_both_ends(old self)
  proof others_stay_settled(old self, self, ids)
  @regroup(ids)
}

// Removes filings and their links, which may split their families.
pub fn Families.remove_filings(edit self, ids: [FilingId]) -> List<FilingId> {
  claim if (old self).is_valid() { @is_valid() }
  claim every link: Link {
    @has_link(link)
      == ((old self).has_link(link) and not ids.has(link.filing) and not ids.has(link.other))
  }

  claim every id: FilingId {
    @filed_on(id) == if ids.has(id) { none } else { (old self).filed_on(id) }
  }

  claim every id: FilingId {
    ids.has(id) or result.has(id) or @family_of(id) == (old self).family_of(id)
  }

  links = ids.flat_map(id => links_at(@links, id))
  prove every link: Link {
    links.has(link) == (@has_link(link) and (ids.has(link.filing) or ids.has(link.other)))
  }

  for done, id in ids {
    invariant every other: FilingId {
      @members.row(other) == if ids[..done].has(other) { none } else { (old @members).row(other) }
    }

    @members.remove(id)
  }

  remove_all(edit @links, links)
  ends = ends_of(links).filter(id => @members.has(id))
  prove every id: FilingId { @has(id) == ((old self).has(id) and not ids.has(id)) }

  prove every link in links {
    (ends.has(link.filing) or not @has(link.filing))
      and (ends.has(link.other) or not @has(link.other))
  }

  proof links_have_both_ends(old self)
  proof others_stay_settled(old self, self, ends)
  @regroup(ends)
}

// Both ends of each link have to be here already.
pub fn Families.add_links(edit self, links: [Link]) -> List<FilingId> {
  claim if (old self).is_valid()
      and every link in links { (old self).has(link.filing) and (old self).has(link.other) } {
    @is_valid()
  }

  claim every link: Link {
    @has_link(link) == ((old self).has_link(link) or links.has(link))
  }

  claim @has_moved_only(old self, result)

  put_all(edit @links, links)
  ends = ends_of(links)
  proof others_stay_settled(old self, self, ends)
  @regroup(ends)
}

pub fn Families.remove_links(edit self, links: [Link]) -> List<FilingId> {
  claim if (old self).is_valid() { @is_valid() }
  claim every link: Link {
    @has_link(link) == ((old self).has_link(link) and not links.has(link))
  }

  claim @has_moved_only(old self, result)

  remove_all(edit @links, links)
  ends = ends_of(links).filter(id => @members.has(id))
  proof links_have_both_ends(old self)
  proof others_stay_settled(old self, self, ends)
  @regroup(ends)
}

// Whether it has the filings and dates that it had, and all but `moved` are in the same families.
pub spec fn Families.has_moved_only(self, before: Families, moved: [FilingId]) -> Bool {
  every id: FilingId {
    @filed_on(id) == before.filed_on(id)
      and (moved.has(id) or @family_of(id) == before.family_of(id))
  }
}

fn ends_of(links: [Link]) -> List<FilingId> {
  claim every link in links { result.has(link.filing) and result.has(link.other) }

  links.flat_map(link => [link.filing, link.other])
}

// Works out afresh the family of each of these filings, walking each family only once.
fn Families.regroup(edit self, ids: [FilingId]) -> List<FilingId> {
  claim if (old self).is_valid_apart_from(ids) { @is_valid() }
  claim identical(@links, old @links) and @has_moved_only(old self, result)

  var seen = Set<FilingId>(), moved = List<FilingId>()
  for done, start in ids {
    invariant identical(@links, old @links) and @has_moved_only(old self, moved)
    invariant every id in ids[..done] { seen.has(id) }
    invariant every a: FilingId {
      every b: FilingId {
        if seen.has(a) and (old self).connects(a, b) { seen.has(b) }
      }
    }

    invariant every id: FilingId {
      if seen.has(id) {
        @family_of(id) is some(name) and (old self).is_earliest(name, id)
      } else {
        @family_of(id) == (old self).family_of(id)
      }
    }

    if seen.has(start) { continue }
    group = @connected_to(start)
    family = @earliest_of(group)
    prove every id in group {
      every other: FilingId { (old self).connects(id, other) == group.has(other) }
    } by {
      same_connections(@links, start, id)
    }

    prove every id in group { (old self).is_earliest(family, id) }
    @move_to(family, group, edit moved)
    seen.extend(group)
  }

  moved
}

// This isn't `graph.reachable`, because a proof can't use that with a function that reads an index.
fn Families.connected_to(self, start: FilingId) -> List<FilingId> {
  claim every id: FilingId { result.has(id) == @connects(start, id) }

  proof follows_links(@links, start)
  var found = Set.of([start]), waiting: List<FilingId> = [start]
  while waiting.pop() is some(id) {
    invariant found.has(start) and every a in waiting { found.has(a) }
    invariant every a in found { @connects(start, a) }
    invariant every a in found {
      every b: FilingId {
        if are_linked(@links, a, b) { waiting.has(a) or found.has(b) }
      }
    }

    spec (found_before, waiting_before) = (found, waiting)
    others = neighbors(@links, id)
    for done, other in others {
      invariant every a: FilingId {
        found.has(a) == (found_before.has(a) or others[..done].has(a))
      }

      invariant every a: FilingId {
        waiting.has(a) == (waiting_before.has(a) or (found.has(a) and not found_before.has(a)))
      }

      if found.add(other) { waiting.push(other) }
    }
  }

  proof spreads(@links, start, id => found.has(id))
  found.keys()
}

fn Families.earliest_of(self, group: [FilingId]) -> FilingId {
  claim group.has(result) and every id in group { @is_no_later(result, id) }

  group.min_by(id => (@member(id).filed, id)) else panic("a group has its start")
}

// Puts the whole group in this family, and adds to `moved` those that weren't in it.
fn Families.move_to(edit self, family: FamilyId, group: [FilingId], edit moved: List<FilingId>) {
  claim identical(@links, old @links) and @has_moved_only(old self, moved)
  claim every id in old moved { moved.has(id) }
  claim every id: FilingId {
    @family_of(id) == if group.has(id) { some(family) } else { (old self).family_of(id) }
  }

  for id in group {
    member = @member(id)
    if member.family != family {
      @members.put(id, Member { ..member, family })
      moved.push(id)
    }
  }
}

fn Families.member(self, id: FilingId) -> Member {
  @members.get(id) else panic("a link's ends are published")
}

// The filings that this change has added, moved or removed.
pub fn Families.changed_since(self, before: Families) -> Set<FilingId> {
  var changed = Set<FilingId>()
  _ = @members.all_changes(before.members, (id, _, _) => {
    changed.add(id)
    true
  })

  changed
}

pub fn Families.guard_rules(self, before: Families, edit tx: Tx) {
  Families { members, links } = self  // A new table won't compile until it's listed here.

  joined = links.all_changes(
    before.links,
    (key, _, row) => row is none or @joins(Link.from_key(key)),
  )
    and members.all_changes(
      before.members,
      (id, _, _) => links_at(links, id).all(link => @joins(link)),
    )
  tx.guard_rule("linked filings are published, and in one family", joined)
}

fn Families.joins(self, link: Link) -> Bool {
  @family_of(link.filing) is some(family) and @family_of(link.other) == family
}
