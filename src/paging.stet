// Lists that are sent a page at a time.
import error
import format
import json { Json }
import system
import url
import server/http
import server/store

pub type PageSize = Int where 1 <= it <= 1_000

// As the caller sent it, like each type whose name ends in Query. `from` is the previous page's
// `next`.
pub type PageQuery { from: Text = "", limit: PageSize = 50 }
pub PageQuery is http.Query

// The page to send. A route can only get one by having its query's names checked, since the library
// ignores a name that it doesn't know, and a misspelt term would then give the wrong list.
pub check Pager { pub readonly from: Text, pub readonly limit: PageSize }

const names_in<T: http.Query>: List<Str> = format.names_of<T, http.InQuery>()

// For a list that takes no other terms.
pub fn PageQuery.checked(self, request: http.Request) -> Pager { @to_pager(request, []) }

// For a list that also takes this query's terms.
pub fn PageQuery.checked_with<T: http.Query>(self, _query: T, request: http.Request) -> Pager {
  @to_pager(request, names_in<T>)
}

fn PageQuery.to_pager(self, request: http.Request, other_names: [Str]) -> Pager {
  for param in url.parse_query(request.target().cut('?').1 else "") {
    if not names_in<PageQuery>.has(param.name) and not other_names.has(param.name) {
      fail error.with_field(error.bad_request("isn't a term that this list takes"), param.name)
    }
  }

  Pager { from: @from, limit: @limit }
}

pub data Page<T> { items: List<T>, next: Text? }
pub Page<T: Json> is Json { writes_null = true }

pub fn Page.new<T: Owned>(take page: store.Page<T>) -> Page<T> {
  Page { items: page.items, next: page.next }
}

// For a route that calls `select`. Its work grows with the data and not with the page, so a reader
// can't ask for less. The server still refuses it if its own memory runs short.
pub const whole_list_limits = http.Options { memory: system.no_limit, time_limit: 10m }

// A page of a list that's worked out for each request. Its cursor is a position. As in the store,
// one that can't be read gives the first page.
pub fn Pager.select<T: Copy + Owned, Item: Owned>(
  self,
  all: [T],
  to_item: fn(T) -> Item,
) -> Page<Item> {
  start = if @from.to_int() is some(position) and position > 0 {
    min(position, all.size)
  } else {
    0
  }

  end = min(start + @limit, all.size)
  Page { items: all[start..end].map(to_item), next: if end < all.size { "{end}" } else { none } }
}
