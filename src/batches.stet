// The limits on a request that saves many things at once. Other writers wait while it's saved.
import server/http

pub type Batch<T> = List<T> where 1 <= it.size <= 10_000, "must have 1 to 10,000 items"

pub const options = http.Options { max_body: 4_000_000, cpu: 2s }
