// Steps that the scripts in test/ and slow/ share. This has no main, so it isn't a script itself.
import error
import exec
import json { Json }
import settings
import web

pub const longest_text = 4_000_000
pub const longest_words = 10_000

data Joined is Json { token: Text }
data Uploaded is Json { id: Text }

pub fn launch() -> exec.Child {
  program = settings.program("PROGRAM") else panic("PROGRAM isn't set")
  options = exec.Start { output: :pipe, error: :inherit, overrides: exec.any_environment() }
  :started(server) = exec.start(program, options) else panic("the server didn't start")
  if Exec.stream(server, :output)?.next() is none { panic("the server never became ready") }
  server
}

pub fn join(name: Str) -> web.Client {
  url = settings.url("URL") else panic("URL isn't set")
  var client = web.Client { site: web.site(url) }
  login = json.object().put("name", name).put("password", "a long password").finish()
  client.auth = web.bearer_from_secret(client.post_json<Joined>("/join", login).token, url)
  client
}

pub fn send(client: web.Client, method: Str, path: Url, body: Str = "") -> Int {
  request = web.Request { method, body: :bytes("application/json", body.bytes) }
  client.send(path, request).status() else panic("the server didn't respond")
}

pub fn check(holds: Bool, problem: LogLine) {
  if not holds { fail error.other(problem) }
}

// JSON takes six bytes for each of these, so they make the largest bodies.
pub fn filler(size: Int) -> Text { "\u{1}".repeat(size) }

pub fn passage(start: Int, size: Int) -> json.Writer {
  json.object().put("revision", 0).put("start", start).put("quote", filler(size))
}

// Returns the new manuscript's id.
pub fn upload_longest_book(author: web.Client) -> Text {
  book = json.object().put("title", "Long").put("text", filler(longest_text)).finish()
  author.post_json<Uploaded>("/manuscripts", book).id
}
