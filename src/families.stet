// Joins published filings into families. A family is all the filings that a chain of links
// connects.
import graph
import time { Date }
import server/saved_state { Tx }
import server/store
import ./filing { FilingId }
import ./link { Link, LinkTable, links_at }

// A family goes by the id of its earliest filing, or the lowest id of those filed on that day. So
// its name doesn't depend on the order in which its links came.
pub type FamilyId = FilingId

data Member { filed: Date, family: FamilyId }
data MemberIndexes { family: store.Index<FamilyId> }

MemberIndexes is store.Indexes<FilingId, Member> {
  fn add_keys(edit self, _id: FilingId, member: Member) { @family.add(member.family) }
}

// Each method that edits this returns the filings that it moved to another family.
pub type Families {
  members: store.Table<FilingId, Member, store.InMemory, MemberIndexes> = store.Table(),
  links: LinkTable = store.Table(),
}

pub Families is store.Tables

pub fn Families.new() -> Families { Families {} }

pub fn Families.has(self, id: FilingId) -> Bool { @members.has(id) }

// Returns none if the filing isn't published.
pub fn Families.family_of(self, id: FilingId) -> FamilyId? { @members.get(id)?.family }

// Whether a family goes by this id now.
pub fn Families.is_family(self, id: FilingId) -> Bool { @family_of(id) == id }

pub fn Families.filings_in(self, family: FamilyId) -> List<FilingId> {
  @members.all_with_key(it => it.family, family).keys()
}

// Adds filings with their filing dates, or corrects the dates of those that are already here.
pub fn Families.put_filings(edit self, filings: [(FilingId, Date)]) -> List<FilingId> {
  for (id, filed) in filings {
    @members.put(id, Member { filed, family: @family_of(id) else id })
  }

  @regroup(filings.map(((id, _)) => id))
}

// Removes filings and their links, which may split their families.
pub fn Families.remove_filings(edit self, ids: [FilingId]) -> List<FilingId> {
  for id in ids { @members.remove(id) }
  @remove_links(ids.flat_map(id => links_at(@links, id)))
}

// Both ends of each link have to be here already.
pub fn Families.add_links(edit self, links: [Link]) -> List<FilingId> {
  for link in links { @links.put(link.key(), ()) }
  @regroup(ends_of(links))
}

pub fn Families.remove_links(edit self, links: [Link]) -> List<FilingId> {
  for link in links { @links.remove(link.key()) }
  @regroup(ends_of(links).filter(id => @members.has(id)))
}

fn ends_of(links: [Link]) -> List<FilingId> { links.flat_map(link => [link.filing, link.other]) }

// Works out afresh the family of each of these filings, walking each family only once.
fn Families.regroup(edit self, ids: [FilingId]) -> List<FilingId> {
  var seen = Set<FilingId>(), moved = List<FilingId>()
  for start in ids {
    if seen.has(start) { continue }
    group = graph.reachable([start], id => ends_of(links_at(@links, id))).keys()
    family = group.min_by(id => (@member(id).filed, id)) else panic("a group has its start")
    for id in group {
      seen.add(id)
      member = @member(id)
      if member.family != family {
        @members.put(id, Member { ..member, family })
        moved.push(id)
      }
    }
  }

  moved
}

fn Families.member(self, id: FilingId) -> Member {
  @members.get(id) else panic("a link's ends are published")
}

// The filings that this change has added, moved or removed.
pub fn Families.changed_since(self, before: Families) -> Set<FilingId> {
  var changed = Set<FilingId>()
  _ = @members.all_changes(before.members, (id, _, _) => {
    changed.add(id)
    true
  })

  changed
}

pub fn Families.guard_rules(self, before: Families, edit tx: Tx) {
  Families { members, links } = self  // A new table won't compile until it's listed here.

  joined = links.all_changes(
    before.links,
    (key, _, row) => row is none or @joins(Link.from_key(key)),
  )
    and members.all_changes(
      before.members,
      (id, _, _) => links_at(links, id).all(link => @joins(link)),
    )
  tx.guard_rule("linked filings are published, and in one family", joined)
}

fn Families.joins(self, link: Link) -> Bool {
  @family_of(link.filing) is some(family) and @family_of(link.other) == family
}
