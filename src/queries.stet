// Refuses a query parameter that a route doesn't take, which the server library would ignore.
// That's rule 8 in NOTES.md. Each read has a `Takes`, and each write's caller is a `NoQuery`.
import error
import format
import url
import server/http { Request, SignedIn }
import server/verbs

// An input that lists the records that a route reads from its query, as in
// `_: Takes<(OnScale, Paging)>`. Put it right after the caller, so that a misspelled parameter is
// reported ahead of the one that's then missing.
pub type Takes<T> {}

pub Takes<T: Parameters> is http.Input {
  source = :request

  fn read(request: Request, _name: Str) -> Takes<T> {
    refuse_others(request.target().cut('?').1 else "", T.names())
    Takes {}
  }
}

// A caller who sent no parameter. It checks no role. It's a caller and not an input, since a body
// that's too large is refused ahead of any input.
pub check NoQuery<By = SignedIn<Text>, First = QueryFirst> { pub caller: By }

pub data EmptyQuery { query: http.Later<Takes<()>> }

pub NoQuery<B: http.Verified<Text>, First: Priority<B>> is verbs.Caller<Text> {
  checks = []

  fn admit(take by: B, given: EmptyQuery, edit _tx: verbs.NoDatabase) -> NoQuery<B, First> {
    _ = given.query.read() catch e {
      First.refuse_first(by)
      fail e
    }

    NoQuery { caller: by }
  }
}

// Lets a write that's about to be refused for its query be refused for its caller instead.
pub trait Priority<By> {
  refuse_first(_by: By) fails error.Error {}
}

pub type QueryFirst {}
pub QueryFirst is Priority

// A record that's read from the query, or a tuple of them.
pub trait Parameters { names() -> List<Str> uses nothing }

every http.Query is Parameters {
  fn names() -> List<Str> { fields<Self> }
}

every tuple type is Parameters {
  fn names() -> List<Str> {
    var all = List<Str>()
    for _part<Record> in Self { all.append(Record.names()) }
    all
  }
}

const fields<T: http.Query>: List<Str> = format.names_of<T, http.InQuery>()

fn refuse_others(query: Str, taken: [Str]) {
  for pair in query.split('&') {
    if pair.trim_chars("?").is_empty() { continue }
    for parameter in url.parse_query(pair) {
      if not taken.has(parameter.name) {
        fail error.with_field(error.bad_request("isn't a parameter of this route"), parameter.name)
      }
    }
  }
}
