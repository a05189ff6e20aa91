// Tests that no route says yes while ignoring part of a body or a query string. The first few ask
// the server for its routes, so they cover any that's added later. The rest are about particular
// routes.
import server/scenarios
import ./scenes {
  book_with_keyed_suggestion, book_with_open_suggestion, book_with_two_open_queries, refusal,
  with_server,
}

with scenarios

// Fills in a route's pattern with the book, its first query and its editor.
fn path_in(book: scenes.Book, pattern: Str) -> Text {
  pattern
    .replace("/manuscripts/:id", book.path)
    .replace(":number", "1")
    .replace(":name", book.editor.name)
}

// Sends a body to every route that writes to a manuscript or its team, as the author and as the
// editor. Each has to refuse it and change nothing.
fn refusals_of(body: Str) -> List<scenarios.Reply> {
  book = book_with_open_suggestion()
  before = book.contents()
  var responses = List<scenarios.Reply>()
  for (method, pattern) in scenarios.served_routes() {
    if method is "GET" | "HEAD" or not pattern.starts_with("/manuscripts") { continue }
    for client in [book.author, book.editor] {
      response = client.call(method, path_in(book, pattern), body)
      expect "{method} {pattern} {response.status()}" == "{method} {pattern} 400"
      responses.push(response)
    }
  }

  expect not responses.is_empty() and book.contents() == before
  responses
}

test "no write to a manuscript ignores a field" (name: Text, value: Text?) {
  with_server(() => {
    // No route has a field that begins with a digit.
    body = json.object().put("1{name}", value).finish()
    expect refusals_of(body).all(response => response.text_at("error") == "unknown_name")
  })
}

test "no write to a manuscript ignores a body that isn't an object" (text: Text) {
  with_server(() => {
    if not text.is_empty() and not text.contains("\{") { _ = refusals_of(text) }
  })
}

test "no write to a manuscript ignores JSON of another type, a form, or what follows an object" {
  body = each(" ", "null", "0", "true", `""`, "[]", "[\{}]", "\{", "\{} wild", "wording=wild")
  with_server(() => { _ = refusals_of(body) })
}

// A body that the route would take. Add a row for a new route that needs one.
table good_body(route: Str) -> Str {
  "POST /manuscripts"               => `{"title":"Sequel","text":"one"}`
  "PUT /manuscripts/:id/team/:name" => `{"role":"typesetter"}`
  "POST /manuscripts/:id/queries"   => `{"revision":0,"start":0,"quote":"It","question":"Who?"}`
  "POST /manuscripts/:id/queries/:number/replies" => `{"note":"Why?"}`
  "POST /manuscripts/:id/queries/:number/answer" => `{"answer":"No."}`
  "POST /manuscripts/:id/stets"     => `{"revision":0,"start":0,"quote":"It"}`
  else                              => ""
}

// All that the route takes in its query string.
table good_query(route: Str) -> Str {
  "GET /manuscripts"             => "from=&limit=1"
  "GET /manuscripts/:id/queries" => "from=&limit=1&status=open&waiting_for=author"
  else                           => ""
}

// Adds `name` to a good request, for every route for manuscripts that doesn't take it. Each has to
// refuse it and change nothing.
fn expect_every_route_to_refuse(name: Str, value: Str) {
  book = book_with_open_suggestion()
  before = (book.contents(), book.author.get("/manuscripts").body)
  extra = "{name.percent_encode()}={value.percent_encode()}"
  for (method, pattern) in scenarios.served_routes() {
    route = "{method} {pattern}"
    good = good_query(route)
    if not pattern.starts_with("/manuscripts") { continue }
    if good.split('&').any(pair => pair.cut('=').0 == name) { continue }
    for (client, query) in [(book.author, "{good}&{extra}"), (book.editor, "{extra}&{good}")] {
      response = client.call(method, "{path_in(book, pattern)}?{query}", good_body(route))
      expect "{route} {response.status()}" == "{route} 400"
      expect response.text_at("error") == "unknown_name" and response.text_at("field") == name
    }
  }

  expect (book.contents(), book.author.get("/manuscripts").body) == before
}

test "no route for manuscripts ignores a name in its query string" (name: Text, value: Text) {
  // A blank name is tried on accept and reject below, since its refusal has no `field`.
  with_server(() => expect_every_route_to_refuse("x{name}", value))
}

test "no route for manuscripts ignores a name that another route takes, or that's nearly right" {
  name =
    each("from", "limit", "status", "waiting_for", "last_reply", "id", "From", "from[]", "limit ")
  with_server(() => expect_every_route_to_refuse(name, each("", "1")))
}

test "a name in a query string is refused if the route doesn't take it" {
  with_server(() => {
    book = book_with_keyed_suggestion()
    (ann, ed, queries) = (book.author, book.editor, "{book.path}/queries")
    for (response, field) in [
      (ed.post("{queries}/1/replies?wording=Friday", `{"note":"Or this?"}`), "wording"),
      (ed.get("{queries}?status=open&state=open"), "state"),
      (ann.get("{book.path}?revision=0"), "revision"),
      (ann.put("{book.path}/team/ty?role=typesetter", `{"role":"editor"}`), "role"),
      (ann.get("/manuscripts?status=open"), "status"),
    ] {
      expect response.status() == 400
      expect refusal(response) == "400 unknown_name" and response.text_at("field") == field
    }

    expect book.entries(1).size == 1
    expect book.typesetter.get("/manuscripts").text_at("manuscripts.0.role") == "typesetter"
    expect book.listed("status=open&waiting_for=author&limit=1&from=") == [1]
  })
}

test "a list judges its `limit`, then unknown names, then the caller's role, and then its `from`" {
  with_server(() => {
    book = book_with_keyed_suggestion()
    queries = "{book.path}/queries"
    for (client, status) in [(book.typesetter, 403), (scenes.sign_up("bo"), 404)] {
      expect refusal(client.get("{queries}?state=open")) == "400 unknown_name"
      both = client.get("{queries}?limit=0&state=open")
      expect refusal(both) == "400 bad_request" and both.text_at("field") == "limit"
      expect client.get("{queries}?from=51").status() == status
    }
  })
}

test "an accept that brings wording of its own is refused, and changes nothing" {
  with_server(() => {
    book = book_with_open_suggestion()
    response = book.author.post("{book.path}/queries/1/accept", `{"wording":"wild"}`)
    expect refusal(response) == "400 unknown_name" and response.text_at("field") == "wording"
    expect book.text() == "It was a dark night."
    expect book.author.get(book.path).int_at("revision") == 0
    expect book.query(1).text_at("status") == "open"
    expect refusal(book.collect()) == "409 unresolved_queries"

    expect book.accept(1).status() == 200
    collected = book.collect()
    expect collected.text_at("text") == "It was a stormy night."
    expect collected.int_at("revision") == 1
  })
}

test "a reject that brings a reason is refused, and its query stays open" {
  with_server(() => {
    book = book_with_open_suggestion()
    path = "{book.path}/queries/1/reject"
    response = book.author.post(path, `{"answer":"It echoes the title."}`)
    expect refusal(response) == "400 unknown_name" and response.text_at("field") == "answer"
    expect book.query(1).text_at("status") == "open"

    expect book.author.post(path, `{}`).status() == 200
    expect book.collect().text_at("text") == "It was a dark night."
  })
}

test "an accept takes an empty object, but no body of another type" {
  with_server(() => {
    book = book_with_open_suggestion()
    path = "{book.path}/queries/1/accept"
    for body in ["wild", "[]", "null"] {
      expect book.author.post(path, body).status() == 400
      expect book.query(1).text_at("status") == "open"
    }

    expect book.author.post(path, `{}`).status() == 200
  })
}

test "an accept or a reject that brings words in its query string is refused" {
  action = each("accept", "reject")
  with_server(() => {
    book = book_with_open_suggestion()
    path = "{book.path}/queries/1/{action}"
    for query in ["wording=wild", "wording", "&w%6Frding=wild&answer=No"] {
      response = book.author.post("{path}?{query}", "")
      expect refusal(response) == "400 unknown_name" and response.text_at("field") == "wording"
    }

    expect book.author.post("{path}?=wild", `{}`).status() == 400
    expect book.query(1).text_at("status") == "open"
    expect book.author.post("{path}?", "").status() == 200
  })
}

test "an offer is named by one integer in the body, and in no other way" {
  action = each("accept", "reject")
  with_server(() => {
    (book, _) = book_with_two_open_queries()
    path = "{book.path}/queries/1/{action}"
    for offer in ["null", `"0"`, "0.5", "[0]", "false", `1,"offer":0`, "99999999999999999999"] {
      expect book.author.post(path, "\{\"offer\":{offer}}").status() == 400
    }

    expect refusal(book.author.post("{path}?offer=1", "")) == "400 unknown_name"
    expect refusal(book.author.post(path, `{"offer":-1}`)) == "409 stale_offer"
    expect book.author.post(path, `{"offer":0}`).status() == 200
  })
}

test "last_reply is an integer, and a withdrawal doesn't take it" {
  with_server(() => {
    book = book_with_keyed_suggestion()
    path = "{book.path}/queries/1"
    for value in [`"0"`, "0.5", "[0]", "false", `1,"last_reply":0`, "99999999999999999999"] {
      for (action, others) in [("accept", ""), ("reject", ""), ("answer", `"answer":"No.",`)] {
        expect book.author.post("{path}/{action}", "\{{others}\"last_reply\":{value}}").status()
          == 400
      }
    }

    withdrawal = book.editor.post("{path}/withdraw", `{"last_reply":0}`)
    expect refusal(withdrawal) == "400 unknown_name"
    expect book.author.post("{path}/{each("accept", "reject")}", `{"last_reply":null}`).status()
      == 200
  })
}

test "a withdrawal takes nothing in its body or its query string" {
  with_server(() => {
    (book, _) = book_with_two_open_queries()
    path = "{book.path}/queries/1/withdraw"
    expect refusal(book.editor.post(path, `{"note":"Sorry."}`)) == "400 unknown_name"
    expect refusal(book.editor.post("{path}?note=Sorry", "")) == "400 unknown_name"
    expect book.editor.post(path, `{}`).status() == 200
  })
}

test "a dismissal that names a role is refused, and the member keeps the role that they have" {
  with_server(() => {
    book = book_with_open_suggestion()
    path = "{book.path}/team/ed"
    expect refusal(book.author.call("DELETE", path, `{"role":"typesetter"}`)) == "400 unknown_name"
    expect refusal(book.author.delete("{path}?role=typesetter")) == "400 unknown_name"
    expect book.editor.get("/manuscripts").text_at("manuscripts.0.role") == "editor"
    expect book.author.delete(path).status() == 204
  })
}
