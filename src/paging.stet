// Lists that are sent a page at a time.
import json { Json }
import server/http
import server/store

pub type PageSize = Int where 1 <= it <= 1_000

// `from` is the previous page's `next`.
pub data PageWanted is http.Query { from: Text = "", limit: PageSize = 50 }

pub data Page<T> { items: List<T>, next: Text? }
pub Page<T: Json> is Json { writes_null = true }

pub fn Page.new<T: Owned>(take page: store.Page<T>) -> Page<T> {
  Page { items: page.items, next: page.next }
}

// A page of a list that's worked out for each request. Its cursor is a position. As in the store,
// one that can't be read gives the first page.
pub fn PageWanted.select<T: Copy + Owned, Item: Owned>(
  self,
  all: [T],
  to_item: fn(T) -> Item,
) -> Page<Item> {
  start = if @from.to_int() is some(position) and position > 0 {
    min(position, all.size)
  } else {
    0
  }

  end = min(start + @limit, all.size)
  Page { items: all[start..end].map(to_item), next: if end < all.size { "{end}" } else { none } }
}
