// The limits on a request that saves many things at once. Other writers wait while it's saved.
import error
import server/http

const max_size = 10_000

pub type Batch<T> = List<T> where 1 <= it.size <= max_size, "must have 1 to 10,000 items"

// The same limit, for a list that isn't all in the request.
pub fn check_size(field: Str, size: Int) {
  if not 1 <= size <= max_size {
    fail error.with_field(error.bad_request("must have 1 to 10,000 items"), field)
  }
}

pub const options = http.Options { max_body: 4_000_000, cpu: 2s }
