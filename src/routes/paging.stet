// How a list is asked for and sent, a page at a time.
import json { Json }
import server/http
import server/store

pub type PageSize = Int where 1 <= it <= 1000

// `from` is the previous page's `next`.
pub data WantedPage is http.Query { from: Text = "", limit: PageSize = 100 }

pub data Page<T> { items: List<T>, next: Text? }
pub Page<T: Json> is Json { writes_null = true }

// The store's own Page has no JSON.
pub fn Page.new<T: Owned>(take found: store.Page<T>) -> Page<T> {
  Page { items: found.items, next: found.next }
}
