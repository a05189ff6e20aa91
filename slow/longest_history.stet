// Accepts almost as many edits as the largest book can have, all raised from revision 0, and then
// sends the longest quotes from that revision. It takes a few minutes, so the gate doesn't run it:
//
//     stet build
//     PROGRAM=$PWD/tmp/main DATA=$(mktemp -d) PORT=8091 URL=http://127.0.0.1:8091 \
//       stet run slow/longest_history.stet
import exec
import json { Json }
import web
import /test/built_server { check, filler, join, longest_text, longest_words, passage, send }

const edit_count = 9_999
const spacing = 398

data Placed is Json { start: Int }
data Refused is Json { error: Text }

fn refusal(client: web.Client, path: Url, body: Str) -> Text {
  request = web.Request { method: "POST", body: :bytes("application/json", body.bytes) }
  :response(response) = client.send(path, request) else panic("the server didn't respond")
  json.decode<Refused>(response.body).error
}

fn main() {
  var server = built_server.launch()
  (author, editor) = (join("ann"), join("ed"))
  id = built_server.upload_longest_book(author)
  role = json.object().put("role", "editor").finish()
  check(send(author, "PUT", "/manuscripts/{id}/team/ed", role) == 204, "the role was refused")

  // Each edit makes the text a byte shorter, and they're scattered through it.
  for number in 1..=edit_count {
    cut = passage(number * 6_007 % edit_count * spacing, 2).put("question", "?").put("wording", "x")
    check(send(editor, "POST", "/manuscripts/{id}/queries", cut.finish()) == 201, "a query failed")
    accepted = send(author, "POST", "/manuscripts/{id}/queries/{number}/accept")
    check(accepted == 200, "an edit was refused")
  }

  _ = exec.stop(server, :kill, 0s)
  server = built_server.launch()
  last = longest_text - longest_words
  query = passage(last, longest_words).put("question", filler(4_000)).finish()
  placed = editor.post_json<Placed>("/manuscripts/{id}/queries", query)
  check(placed.start == last - edit_count, "the last query is in the wrong place")

  for (start, code) in [(0, "stale_revision"), (1, "wrong_quote")] {
    whole = passage(start, longest_text).finish()
    check(refusal(author, "/manuscripts/{id}/stets", whole) == code, "a refusal was wrong")
  }

  check(exec.stop(server, :term, 10s) is :exited(0), "the server didn't stop cleanly")
}
