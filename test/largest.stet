// Takes the largest manuscript, query and thread through the built server, on real sockets and
// files.
import exec
import json { Json }
import tasks
import web
import ./built_server { check, filler, join, longest_text, longest_words, passage, send }

const rivals = 20
const most_replies = 40

data Manuscript is Json { text: Text }
data Entry is Json { note: Text, wording: Text }
data Thread is Json { replies: List<Entry> }

// Gives a query as many replies as it can have, each of the largest size.
fn fill_thread(author: web.Client, editor: web.Client, path: Url, wording: Str) {
  reply = json.object().put("note", filler(4_000)).put("wording", wording).finish()
  for _ in 0..most_replies / 2 {
    check(send(editor, "POST", path, reply) == 201, "an editor's reply was refused")
    check(send(author, "POST", path, reply) == 201, "the author's reply was refused")
  }
}

fn main() {
  var server = built_server.launch()
  (author, editor, typesetter) = (join("ann"), join("ed"), join("ty"))
  id = built_server.upload_longest_book(author)
  for (name, role) in [("ed", "editor"), ("ty", "typesetter")] {
    body = json.object().put("role", role).finish()
    check(send(author, "PUT", "/manuscripts/{id}/team/{name}", body) == 204, "a role was refused")
  }

  rest = longest_text - longest_words
  stet = passage(longest_words, rest).finish()
  check(send(author, "POST", "/manuscripts/{id}/stets", stet) == 201, "the stet was refused")

  wording = "\u{2}".repeat(longest_words)
  query = passage(0, longest_words).put("question", filler(4_000)).put("wording", wording).finish()
  offered = "\u{3}".repeat(longest_words)
  for number in 1..=rivals {
    check(send(editor, "POST", "/manuscripts/{id}/queries", query) == 201, "a query was refused")
    fill_thread(author, editor, "/manuscripts/{id}/queries/{number}/replies", offered)
  }

  check(send(editor, "POST", "/manuscripts/{id}/queries", query) == 201, "a query was refused")
  withdrawal = send(editor, "POST", "/manuscripts/{id}/queries/{rivals + 1}/withdraw")
  check(withdrawal == 200, "the withdrawal was refused")

  last = json.object().put("offer", most_replies).put("last_reply", most_replies).finish()
  statuses = tasks.map_index(
    rivals,
    i => send(author, "POST", "/manuscripts/{id}/queries/{i + 1}/accept", last),
  )
  check(statuses.count(status => status == 200) == 1, "not exactly one of the rivals was accepted")
  check(send(typesetter, "GET", "/manuscripts/{id}") == 409, "the typesetter wasn't held back")
  for i, status in statuses {
    if status == 200 { continue }
    check(status == 409, "a rival wasn't refused as a conflict")
    rejection = send(author, "POST", "/manuscripts/{id}/queries/{i + 1}/reject", last)
    check(rejection == 200, "it wasn't open")
  }

  _ = exec.stop(server, :kill, 0s)
  server = built_server.launch()
  response = typesetter.request("/manuscripts/{id}", web.Request { max_body: 7 * longest_text })
  finished = json.decode<Manuscript>(response.body).text
  check(finished == offered + filler(rest), "the finished text is wrong")

  check(send(author, "POST", "/manuscripts/{id}/stets", stet) == 201, "a late stet was refused")
  check(send(editor, "POST", "/manuscripts/{id}/queries", query) == 409, "a stale query was taken")

  listed = editor.request("/manuscripts/{id}/queries/1/replies", web.Request { max_body: 4 << 20 })
  wordings = json.decode<Thread>(listed.body).replies.map(entry => entry.wording)
  check(wordings == [wording] + List.filled(most_replies, offered), "the thread is wrong")
  check(exec.stop(server, :term, 10s) is :exited(0), "the server didn't stop cleanly")
}
