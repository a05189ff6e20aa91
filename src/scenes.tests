// Steps that the scenes share. A scene runs the real server on a simulated network, disk and clock.
import json
import server/scenarios { Reply, TestClient, anonymous, as_user }
import ./main
import ./replies { Replies }

pub fn with_server(scene: fn()) { scenarios.run(main.main, scene) }

pub fn sign_up(name: Str) -> TestClient { enter("/join", name) }

pub fn log_in(name: Str) -> TestClient { enter("/login", name) }

fn enter(path: Str, name: Str) -> TestClient { as_user(name).with_login(send_login(path, name)) }

pub fn login_fields(name: Str) -> json.Writer {
  json.object().put("name", name).put("password", "a long password")
}

pub fn send_login(path: Str, name: Str) -> Reply {
  anonymous().post(path, login_fields(name).finish())
}

pub fn upload(author: TestClient, text: Str) -> Reply {
  author.post(
    "/manuscripts",
    json.object().put("title", "By {author.name}").put("text", text).finish(),
  )
}

// Returns a response's status and its error's code, as in "409 conflict".
pub fn refusal(response: Reply) -> Text { "{response.status()} {response.text_at("error")}" }

pub fn set_role(client: TestClient, path: Str, name: Str, role: Str) -> Reply {
  client.put("{path}/team/{name}", json.object().put("role", role).finish())
}

// A manuscript, the response to its upload, and someone for each role.
pub data Book {
  path: Text,
  uploaded: Reply,
  author: TestClient,
  editor: TestClient,
  typesetter: TestClient,
}

// The members are ann, ed and ty, with `team` before each name.
pub fn new_book(text: Str, team: Str = "") -> Book {
  (author, editor, typesetter) = (sign_up("{team}ann"), sign_up("{team}ed"), sign_up("{team}ty"))
  upload_for_team(author, editor, typesetter, text, has_typesetter: true)
}

// Gives the same people another book. The typesetter can be left off its team.
pub fn Book.sequel(self, text: Str, has_typesetter: Bool = true) -> Book {
  upload_for_team(@author, @editor, @typesetter, text, has_typesetter)
}

fn upload_for_team(
  author: TestClient,
  editor: TestClient,
  typesetter: TestClient,
  text: Str,
  has_typesetter: Bool,
) -> Book {
  uploaded = upload(author, text)
  path = "/manuscripts/{uploaded.text_at("id")}"
  expect set_role(author, path, editor.name, "editor").status() == 204
  if has_typesetter {
    expect set_role(author, path, typesetter.name, "typesetter").status() == 204
  }

  Book { path, uploaded, author, editor, typesetter }
}

pub fn Book.text(self) -> Text { @author.get(@path).text_at("text") }

pub fn Book.query(self, number: Int) -> Reply { @author.get("{@path}/queries/{number}") }

// Returns the numbers of the queries that are listed for this query string.
pub fn Book.listed(self, wanted: Str) -> List<Int> {
  page = @author.get("{@path}/queries?{wanted}")
  List.filled_by(page.int_at("queries.size"), i => page.int_at("queries.{i}.number"))
}

// The fields by which a query or a stet names its words.
pub fn passage(revision: Int, start: Int, quote: Str) -> json.Writer {
  json.object().put("revision", revision).put("start", start).put("quote", quote)
}

// The fields that point at the first `quote` in the text as it is now.
fn Book.first_passage(self, quote: Str) -> json.Writer {
  manuscript = @author.get(@path)
  start =
    manuscript.text_at("text").find_bytes(quote) else panic("the text doesn't have that quote")
  passage(manuscript.int_at("revision"), start, quote)
}

pub fn Book.ask(self, quote: Str) -> Reply {
  @editor.post("{@path}/queries", @first_passage(quote).put("question", "Is this right?").finish())
}

pub fn Book.suggest(self, quote: Str, wording: Str) -> Reply {
  fields = @first_passage(quote).put("question", "Better?").put("wording", wording)
  @editor.post("{@path}/queries", fields.finish())
}

pub fn Book.accept(self, number: Int) -> Reply {
  @author.post("{@path}/queries/{number}/accept", "")
}

pub fn Book.reject(self, number: Int) -> Reply {
  @author.post("{@path}/queries/{number}/reject", "")
}

pub fn Book.accept_offer(self, number: Int, offer: Int) -> Reply {
  @author.post("{@path}/queries/{number}/accept", json.object().put("offer", offer).finish())
}

pub fn Book.reject_offer(self, number: Int, offer: Int) -> Reply {
  @author.post("{@path}/queries/{number}/reject", json.object().put("offer", offer).finish())
}

pub fn Book.answer(self, number: Int, answer: Str) -> Reply {
  @author.post("{@path}/queries/{number}/answer", json.object().put("answer", answer).finish())
}

pub fn Book.withdraw(self, sender: TestClient, number: Int) -> Reply {
  sender.post("{@path}/queries/{number}/withdraw", "")
}

pub fn Book.reply(self, sender: TestClient, number: Int, body: Str) -> Reply {
  sender.post("{@path}/queries/{number}/replies", body)
}

pub fn Book.note(self, sender: TestClient, number: Int, note: Str) -> Reply {
  @reply(sender, number, json.object().put("note", note).finish())
}

pub fn Book.offer(self, sender: TestClient, number: Int, wording: Str) -> Reply {
  @reply(sender, number, json.object().put("wording", wording).finish())
}

// Returns each entry's number, sender, note and wording.
pub fn Book.entries(self, number: Int) -> List<(Int, Text, Text?, Text?)> {
  listed = json.decode<Replies>(@author.get("{@path}/queries/{number}/replies").body)
  listed.replies.map(entry => (entry.number, entry.by, entry.note, entry.wording))
}

// All that the author can see of a book, apart from its id.
pub fn Book.contents(self) -> List<Text> {
  [@text()] + ["queries", "queries/1/replies", "stets", "team"].map(
    part => @author.get("{@path}/{part}").body
  )
}

pub fn Book.collect(self) -> Reply { @typesetter.get(@path) }

pub fn Book.stet(self, quote: Str) -> Reply {
  @author.post("{@path}/stets", @first_passage(quote).finish())
}

// A book whose one query is open, and suggests "stormy" for "dark".
pub fn book_with_open_suggestion() -> Book {
  book = new_book("It was a dark night.")
  expect book.suggest("dark", "stormy").status() == 201
  book
}

// A book on which ed has suggested a misspelt "stromy" for "dark", and asked about "Tuesday". This
// also returns its second editor, flo.
pub fn book_with_two_open_queries() -> (Book, TestClient) {
  (book, flo) = (new_book("It was a dark night. She left on Tuesday."), sign_up("flo"))
  expect set_role(book.author, book.path, "flo", "editor").status() == 204
  for query in [
    `{"revision":0,"start":9,"quote":"dark","question":"Stronger?","wording":"stromy"}`,
    `{"revision":0,"start":33,"quote":"Tuesday","question":"Which day?"}`,
  ] {
    expect book.editor.post("{book.path}/queries", query).status() == 201
  }

  (book, flo)
}

// ed asks about "Tuesday" and suggests "Monday", always under the same idempotency key.
pub fn Book.suggest_under_key(self) -> Reply {
  query = `{"revision":0,"start":33,"quote":"Tuesday","question":"Which day?","wording":"Monday"}`
  @editor.with_header("idempotency-key", "k").post("{@path}/queries", query)
}

// A book whose one query is open, and was raised by `suggest_under_key`.
pub fn book_with_keyed_suggestion() -> Book {
  book = new_book("It was a dark night. She left on Tuesday.")
  expect book.suggest_under_key().int_at("number") == 1
  book
}
