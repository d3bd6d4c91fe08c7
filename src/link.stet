// Links between filings for the same invention.
import json { Json }
import server/store
import ./chains { are_linked }
import ./filing { FilingId }

// It's posted by `filing`'s office, but it joins the two filings both ways.
pub data Link is Json { filing: FilingId, other: FilingId }

pub type LinkKey = (FilingId, FilingId)

pub fn Link.key(self) -> LinkKey { (@filing, @other) }

pub fn Link.from_key(key: LinkKey) -> Link { Link { filing: key.0, other: key.1 } }

pub data LinkIndexes { other: store.Index<FilingId> }

pub LinkIndexes is store.Indexes<LinkKey, ()> {
  fn add_keys(edit self, key: LinkKey, _row: ()) { @other.add(key.1) }
}

pub type LinkTable = store.Table<LinkKey, (), store.InMemory, LinkIndexes>

pub spec fn has_link(links: LinkTable, link: Link) -> Bool {
  links.row((link.filing, link.other)) is not none
}

// The links that have this filing at either end.
pub fn links_at(links: LinkTable, id: FilingId) -> List<Link> {
  claim every link: Link {
    result.has(link) == (has_link(links, link) and (link.filing == id or link.other == id))
  }

  keys = links.all().under(id).keys() + links.all_with_key(it => it.other, id).keys()
  keys.map(key => Link.from_key(key))
}

pub fn neighbors(links: LinkTable, id: FilingId) -> List<FilingId> {
  claim every other: FilingId { result.has(other) == are_linked(links, id, other) }

  found = links_at(links, id)
  prove every other: FilingId {
    are_linked(links, id, other)
      == (found.has(Link { filing: id, other }) or found.has(Link { filing: other, other: id }))
  }

  found.map(link => if link.filing == id { link.other } else { link.filing })
}

pub fn put_all(edit links: LinkTable, added: [Link]) {
  claim every link: Link {
    has_link(links, link) == (has_link(old links, link) or added.has(link))
  }

  for link in added { links.put(link.key(), ()) }
}

pub fn remove_all(edit links: LinkTable, removed: [Link]) {
  claim every link: Link {
    has_link(links, link) == (has_link(old links, link) and not removed.has(link))
  }

  for link in removed { links.remove(link.key()) }
}
