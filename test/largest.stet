// Takes the largest manuscript, query and thread through the built server, on real sockets and
// files.
import error
import exec
import json { Json }
import settings
import tasks
import web

pub const longest_text = 4_000_000
pub const longest_words = 10_000
const rivals = 20
const most_replies = 40

data Joined is Json { token: Text }
pub data Uploaded is Json { id: Text }
data Manuscript is Json { text: Text }
data Entry is Json { note: Text, wording: Text }
data Thread is Json { replies: List<Entry> }

pub fn start_server() -> exec.Child {
  program = settings.program("PROGRAM") else panic("PROGRAM isn't set")
  options = exec.Start { output: :pipe, error: :inherit, overrides: exec.any_environment() }
  :started(server) = exec.start(program, options) else panic("the server didn't start")
  if Exec.stream(server, :output)?.next() is none { panic("the server never became ready") }
  server
}

pub fn join(name: Str) -> web.Client {
  url = settings.url("URL") else panic("URL isn't set")
  var client = web.Client { site: web.site(url) }
  login = json.object().put("name", name).put("password", "a long password").finish()
  client.auth = web.bearer_from_secret(client.post_json<Joined>("/join", login).token, url)
  client
}

pub fn send(client: web.Client, method: Str, path: Url, body: Str = "") -> Int {
  request = web.Request { method, body: :bytes("application/json", body.bytes) }
  client.send(path, request).status() else panic("the server didn't respond")
}

pub fn check(holds: Bool, problem: LogLine) {
  if not holds { fail error.other(problem) }
}

// JSON takes six bytes for each of these, so they make the largest bodies.
pub fn filler(size: Int) -> Text { "\u{1}".repeat(size) }

pub fn passage(start: Int, size: Int) -> json.Writer {
  json.object().put("revision", 0).put("start", start).put("quote", filler(size))
}

// Gives a query as many replies as it can have, each of the largest size.
fn fill_thread(author: web.Client, editor: web.Client, path: Url, wording: Str) {
  reply = json.object().put("note", filler(4_000)).put("wording", wording).finish()
  for _ in 0..most_replies / 2 {
    check(send(editor, "POST", path, reply) == 201, "an editor's reply was refused")
    check(send(author, "POST", path, reply) == 201, "the author's reply was refused")
  }
}

fn main() {
  var server = start_server()
  (author, editor, typesetter) = (join("ann"), join("ed"), join("ty"))
  book = json.object().put("title", "Long").put("text", filler(longest_text)).finish()
  id = author.post_json<Uploaded>("/manuscripts", book).id
  for (name, role) in [("ed", "editor"), ("ty", "typesetter")] {
    body = json.object().put("role", role).finish()
    check(send(author, "PUT", "/manuscripts/{id}/team/{name}", body) == 204, "a role was refused")
  }

  rest = longest_text - longest_words
  stet = passage(longest_words, rest).finish()
  check(send(author, "POST", "/manuscripts/{id}/stets", stet) == 201, "the stet was refused")

  wording = "\u{2}".repeat(longest_words)
  query = passage(0, longest_words).put("question", filler(4_000)).put("wording", wording).finish()
  offered = "\u{3}".repeat(longest_words)
  for number in 1..=rivals {
    check(send(editor, "POST", "/manuscripts/{id}/queries", query) == 201, "a query was refused")
    fill_thread(author, editor, "/manuscripts/{id}/queries/{number}/replies", offered)
  }

  check(send(editor, "POST", "/manuscripts/{id}/queries", query) == 201, "a query was refused")
  withdrawal = send(editor, "POST", "/manuscripts/{id}/queries/{rivals + 1}/withdraw")
  check(withdrawal == 200, "the withdrawal was refused")

  last = json.object().put("offer", most_replies).put("last_reply", most_replies).finish()
  statuses = tasks.map_index(
    rivals,
    i => send(author, "POST", "/manuscripts/{id}/queries/{i + 1}/accept", last),
  )
  check(statuses.count(status => status == 200) == 1, "not exactly one of the rivals was accepted")
  check(send(typesetter, "GET", "/manuscripts/{id}") == 409, "the typesetter wasn't held back")
  for i, status in statuses {
    if status == 200 { continue }
    check(status == 409, "a rival wasn't refused as a conflict")
    rejection = send(author, "POST", "/manuscripts/{id}/queries/{i + 1}/reject", last)
    check(rejection == 200, "it wasn't open")
  }

  _ = exec.stop(server, :kill, 0s)
  server = start_server()
  response = typesetter.request("/manuscripts/{id}", web.Request { max_body: 7 * longest_text })
  finished = json.decode<Manuscript>(response.body).text
  check(finished == offered + filler(rest), "the finished text is wrong")

  check(send(author, "POST", "/manuscripts/{id}/stets", stet) == 201, "a late stet was refused")
  check(send(editor, "POST", "/manuscripts/{id}/queries", query) == 409, "a stale query was taken")

  listed = editor.request("/manuscripts/{id}/queries/1/replies", web.Request { max_body: 4 << 20 })
  wordings = json.decode<Thread>(listed.body).replies.map(entry => entry.wording)
  check(wordings == [wording] + List.filled(most_replies, offered), "the thread is wrong")
  check(exec.stop(server, :term, 10s) is :exited(0), "the server didn't stop cleanly")
}
