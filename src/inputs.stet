// Inputs that refuse what a route doesn't take. The library ignores a body or a name in the query
// string that a handler doesn't ask for, so without these a client would be told yes while its
// words were thrown away.
import error
import format
import json { Json }
import server/http

pub type NoQueryString {}

pub NoQueryString is http.Input {
  source = :query

  fn read(request: http.Request, _name: Str) -> NoQueryString {
    check_query_string(request, takes: [])
    NoQueryString {}
  }
}

// No body or an empty JSON object, and no query string.
pub type NothingSent {}

data NoFields is Json {}

pub NothingSent is http.Input {
  source = :body

  fn read(request: http.Request, _name: Str) -> NothingSent {
    _ = only_body<NoFields>(request)
    NothingSent {}
  }
}

// Returns the body, or none if it's empty, and refuses a query string.
pub fn only_body<T: Json + Owned>(request: http.Request) -> T? {
  sent = request.any_sent()
  body: T? = if sent.body().is_empty() { none } else { some(sent.json_strict<T>()) }
  check_query_string(request, takes: [])
  body
}

// For a route that reads its query string as a `T`. Refuses any name there that isn't one of its
// fields.
pub fn refuse_other_names<T: http.Query>(request: http.Request) {
  check_query_string(request, takes: field_names<T>)
}

const field_names<T: http.Query>: List<Str> = format.names_of<T, http.InQuery>()

// Refuses the first name in the query string that the route doesn't take.
fn check_query_string(request: http.Request, takes: [Str]) {
  query = request.target().cut('?').1 else return
  for pair in query.split('&') {
    if pair.is_empty() { continue }
    (sent, _) = pair.cut('=')
    name: Text = sent.percent_decode() else sent
    if not takes.has(name) {
      fail error.with_field(error.bad_request("isn't a known field", code: "unknown_name"), name)
    }
  }
}
