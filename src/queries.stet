// Refuses a query parameter that a route doesn't take, which the server library would ignore.
import error
import format
import url
import server/http { Request }

// An input of every read, which lists the records that its handler reads from the query, as in
// `_: Takes<(OnScale, Paging)>`. Put it right after the caller, so that a misspelled parameter is
// reported ahead of the one that's then missing.
pub type Takes<T> {}

pub Takes<T: Parameters> is http.Input {
  source = :request

  fn read(request: Request, _name: Str) -> Takes<T> {
    refuse_others(request.target().cut('?').1 else "", T.names())
    Takes {}
  }
}

// A record that's read from the query, or a tuple of them.
pub trait Parameters { names() -> List<Str> uses nothing }

every http.Query is Parameters {
  fn names() -> List<Str> { fields<Self> }
}

every tuple type is Parameters {
  fn names() -> List<Str> {
    var all = List<Str>()
    for _part<Record> in Self { all.append(Record.names()) }
    all
  }
}

const fields<T: http.Query>: List<Str> = format.names_of<T, http.InQuery>()

fn refuse_others(query: Str, taken: [Str]) {
  for pair in query.split('&') {
    if pair.trim_chars("?").is_empty() { continue }
    for parameter in url.parse_query(pair) {
      if not taken.has(parameter.name) {
        fail error.with_field(error.bad_request("isn't a parameter of this route"), parameter.name)
      }
    }
  }
}
