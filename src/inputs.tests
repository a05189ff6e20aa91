import server/scenarios
import ./scenes { book_with_keyed_suggestion, refusal, with_server }

with scenarios

test "a name in a query string is refused if the route doesn't take it" {
  with_server(() => {
    book = book_with_keyed_suggestion()
    (ann, ed, queries) = (book.author, book.editor, "{book.path}/queries")
    for (response, field) in [
      (ed.post("{queries}/1/replies?wording=Friday", `{"note":"Or this?"}`), "wording"),
      (ed.get("{queries}?status=open&state=open"), "state"),
      (ann.get("{book.path}?revision=0"), "revision"),
      (ann.put("{book.path}/team/ty?role=typesetter", `{"role":"editor"}`), "role"),
      (ann.get("/manuscripts?status=open"), "status"),
    ] {
      expect response.status() == 400
      expect refusal(response) == "400 unknown_name" and response.text_at("field") == field
    }

    expect book.entries(1).size == 1
    expect book.typesetter.get("/manuscripts").text_at("manuscripts.0.role") == "typesetter"
    expect book.listed("status=open&waiting_for=author&limit=1&from=") == [1]
  })
}

test "a list judges its `limit`, then unknown names, then the caller's role, and then its `from`" {
  with_server(() => {
    book = book_with_keyed_suggestion()
    queries = "{book.path}/queries"
    for (client, status) in [(book.typesetter, 403), (scenes.sign_up("bo"), 404)] {
      expect refusal(client.get("{queries}?state=open")) == "400 unknown_name"
      both = client.get("{queries}?limit=0&state=open")
      expect refusal(both) == "400 bad_request" and both.text_at("field") == "limit"
      expect client.get("{queries}?from=51").status() == status
    }
  })
}
