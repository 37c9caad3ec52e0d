// How every list is sent a page at a time.
import json { Json }
import server/http
import server/store

type PageSize = Int where 1 <= it <= 1_000
const default_size: PageSize = 100

// `from` is the `next` of the page before.
pub data Wanted is http.Query { from: Text = "", limit: PageSize = default_size }

pub data Page<T> { items: List<T>, next: Text? }
pub Page<T: Json> is Json { writes_null = true }

pub fn reply<T: Owned>(take page: store.Page<T>) -> Page<T> {
  Page { items: take page.items, next: page.next }
}
