// The limits on a request that saves many things at once. Other writers wait while it's saved.
import error
import server/http

pub type Batch<T> = List<T> where 1 <= it.size <= 10_000, "must have 1 to 10,000 items"

// Holds a list that isn't all in the request to a Batch's limit. The message is repeated because a
// `where` can't take its own from a constant.
pub fn check_size(field: Str, size: Size) {
  if Batch<()>.of(List.filled(size, ())) is none {
    fail error.with_field(error.bad_request("must have 1 to 10,000 items"), field)
  }
}

pub const options = http.Options { max_body: 4_000_000, cpu: 2s }
