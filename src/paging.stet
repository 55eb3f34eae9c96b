// How a long list is asked for and sent, a page at a time.
import json { Json }
import server/http
import server/store

pub type PageSize = Int where 1 <= it <= 10_000

pub const usual_page_size = 1_000

pub data Paging is http.Query { cursor: Text = "", limit: PageSize = usual_page_size }

// `next` is the cursor for the following page, or null after the last.
pub data Listing<T: Owned> { items: List<T>, next: Text? }
pub Listing<T: Json> is Json { writes_null = true }

pub fn Listing.new<T: Owned + Copy>(take page: store.Page<T>) -> Listing<T> {
  Listing { items: page.items, next: page.next }
}
