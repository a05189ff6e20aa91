// The inputs of writes that may come with no body. The library ignores whatever a handler doesn't
// ask for, so without these a client would be told yes while its words were thrown away.
import error
import json { Json }
import server/http

// No body or an empty JSON object, and no query string.
pub type NothingSent {}

data NoFields is Json {}

pub NothingSent is http.Input {
  source = :body

  fn read(request: http.Request, _name: Str) -> NothingSent {
    _ = only_body<NoFields>(request)
    NothingSent {}
  }
}

// The offer that an author is accepting or rejecting, and the last entry that they read. If they
// name no offer, it's the query as raised.
pub data Seen { offer: Int, last_reply: Int? }

data SeenFields { offer: Int = 0, last_reply: Int? = none }
SeenFields is Json

pub Seen is http.Input {
  source = :body

  fn read(request: http.Request, _name: Str) -> Seen {
    fields = only_body<SeenFields>(request) else SeenFields {}
    Seen { offer: fields.offer, last_reply: fields.last_reply }
  }
}

// Returns the body, or none if it's empty, and refuses a query string.
fn only_body<T: Json + Owned>(request: http.Request) -> T? {
  sent = request.any_sent()
  body: T? = if sent.body().is_empty() { none } else { some(sent.json_strict<T>()) }
  if first_query_name(request.target()) is some(name) {
    fail error.with_field(error.bad_request("isn't a known field", code: "unknown_name"), name)
  }

  body
}

fn first_query_name(target: Str) -> Text? {
  query = try target.cut('?').1
  (name, _) = (try query.split('&').first_where(pair => not pair.is_empty())).cut('=')
  name.percent_decode() else name
}
