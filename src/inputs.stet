// The input of a write that needs nothing but its path. The library ignores whatever a handler
// doesn't ask for, so without this a client would be told yes while its words were thrown away.
import error
import json { Json }
import server/http

// No body or an empty JSON object, and no query string.
pub type NothingSent {}

data NoFields is Json {}

pub NothingSent is http.Input {
  source = :body

  fn read(request: http.Request, _name: Str) -> NothingSent {
    sent = request.any_sent()
    if not sent.body().is_empty() { _ = sent.json_strict<NoFields>() }
    if first_query_name(request.target()) is some(name) {
      fail error.with_field(error.bad_request("isn't a known field", code: "unknown_name"), name)
    }

    NothingSent {}
  }
}

fn first_query_name(target: Str) -> Text? {
  query = try target.cut('?').1
  (name, _) = (try query.split('&').first_where(pair => not pair.is_empty())).cut('=')
  name.percent_decode() else name
}
