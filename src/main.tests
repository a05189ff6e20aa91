// Tests that find every route by themselves, including any that's added later.
import server/access_test { Customer }
import server/request_search
import server/scenarios
import server/two_worlds
import ./scenes { log_in, new_book, set_role, sign_up, with_server }

with scenarios

// A customer is one book and its team.
fn set_up_customer(name: Str) -> Customer {
  book = new_book("one two three four by {name}", team: name)
  (spare_editor, spare_session) = (sign_up("{name}spare"), log_in(book.author.name))
  _ = set_role(book.author, book.path, spare_editor.name, "editor")
  _ = book.suggest("one", "1 for {name}")
  _ = book.ask("two")
  _ = (book.suggest("three", "3"), book.reject(3), book.ask("four"), book.answer(4, "Yes, {name}."))
  _ = (book.suggest(" by", ", says"), book.suggest("by", "from"), book.accept(5))
  _ = book.stet("two")
  _ = (book.note(book.author, 2, "Why, {name}?"), book.note(book.editor, 2, "It's odd, {name}."))
  _ = book.offer(book.editor, 1, "One for {name}")
  _ = (book.suggest("four", "4"), book.offer(book.author, 7, "IV"), book.accept_offer(7, 1))
  _ = (book.ask("one"), book.withdraw(book.editor, 8))
  query = "/manuscripts/:id/queries/:number"
  Customer {
    people: [book.author, book.editor, book.typesetter],
    refused: [
      (book.editor, "PUT DELETE /manuscripts/:id/*"),
      (book.author, "POST {query}/withdraw"),
      (book.editor, "POST {query}/* except {query}/replies {query}/withdraw"),
      (book.editor, "POST /manuscripts/:id/stets"),
      (book.typesetter, "GET /manuscripts/:id/stets"),
      (book.typesetter, "PUT POST DELETE /manuscripts/:id/*"),
      (book.typesetter, "GET /manuscripts/:id/queries/*"),
    ],
    leavers: [
      (spare_editor, book.author.new_request("DELETE", "{book.path}/team/{spare_editor.name}", "")),
      (spare_session, spare_session.new_request("POST", "/logout", "")),
    ],
  }
}

test "each route keeps books apart" {
  set_time_limit(5m)

  // An author may put anyone on their own book, including someone who works on another.
  exceptions: List<access_test.Exception> = [
    :shared_input("PUT /manuscripts/:id/team/:name", "name"),
  ]
  access_test.run(with_server, set_up_customer, exceptions)
}

test "no sequence of requests breaks a rule" (seed: request_search.Seed) {
  request_search.run(with_server, seed, set_up_customer)
}

// This runs in two worlds, and the book is uploaded in only one. Then an outsider and a guest try
// every route, and the test fails if they're sent anything different.
test "nobody outside the team can tell that a manuscript exists" {
  set_time_limit(5m)
  two_worlds.run(with_server, worlds => {
    (ann, bo) = (set_up_customer("ann").people[0], set_up_customer("bo").people[0])
    _ = worlds.secretly(
      owner: ann,
      outsiders: [bo, scenarios.anonymous()],
      () => scenes.upload(ann, "a secret plot"),
    )

    // The test can't make up this request by itself.
    own_book = "/manuscripts/{bo.get("/manuscripts").text_at("manuscripts.0.id")}"
    _ = bo.delete("{own_book}/team/{ann.name}")
  })
}

// Makes a book whose every word depends on `plot`, with each kind of query and two still open.
fn upload_half_edited_sequel(team: scenes.Book, plot: Str) -> scenarios.Reply {
  book = team.sequel("{plot} one two three", has_typesetter: false)
  expect [
    book.suggest("one", "1 {plot}"),
    book.accept(1),
    book.ask("two"),
    book.answer(2, "Yes, {plot}."),
    book.stet(plot),
    book.suggest(plot, "{plot}!"),
    book.note(book.author, 3, "Why {plot}?"),
    book.ask("three"),
    book.offer(book.editor, 4, "3 {plot}"),
    set_role(book.author, book.path, book.typesetter.name, "typesetter"),
  ].all(response => response.status() < 300)
  book.uploaded
}

// The two worlds have different texts, quotes, wordings and answers, of different lengths.
test "while a query is open, nothing that a typesetter is sent depends on the book's words" {
  set_time_limit(5m)
  two_worlds.run(with_server, worlds => {
    team = new_book("an earlier book")
    uploaded = worlds.secretly_either(
      owner: team.author,
      outsiders: [team.typesetter],
      () => upload_half_edited_sequel(team, "butler"),
      () => upload_half_edited_sequel(team, "the gardener"),
    )

    // A guess at the text, which is right in only one world, mustn't be confirmed.
    path = "/manuscripts/{uploaded.text_at("id")}"
    guess = scenes.passage(1, 0, "butler")
    _ = team.typesetter.post("{path}/stets", (copy guess).finish())
    _ = team.typesetter.post("{path}/queries", guess.put("question", "Who?").finish())
    _ = team.typesetter.post("{path}/queries/3/replies", `{"wording":"butler"}`)

    // The test can't make up this request by itself.
    _ = team.typesetter.post("{path}/queries/3/reject", "")
    _ = team.typesetter.post("{path}/queries/4/withdraw", "")
  })
}

type Write = raise | reply | accept | reject | answer | withdraw | stet | appoint | dismiss

// Sends one write to a book whose first query is open. Sending it again repeats its idempotency
// key.
fn send(book: scenes.Book, write: Write) -> scenarios.Reply {
  author = book.author.with_header("idempotency-key", book.path)
  editor = book.editor.with_header("idempotency-key", book.path)
  passage = scenes.passage(0, 4, "two")
  match write {
    :raise => editor.post("{book.path}/queries", passage.put("question", "Why?").finish())
    :reply => book.offer(editor, 1, "uno")
    :accept => scenes.Book { ..book, author }.accept(1)
    :reject => scenes.Book { ..book, author }.reject(1)
    :answer => scenes.Book { ..book, author }.answer(1, "No.")
    :withdraw => book.withdraw(editor, 1)
    :stet => author.post("{book.path}/stets", passage.finish())
    :appoint => set_role(author, book.path, book.typesetter.name, "editor")
    :dismiss => author.delete("{book.path}/team/{book.editor.name}")
  }
}

// Gives the same people another book, with one open query.
fn sequel_with_open_query(team: scenes.Book) -> scenes.Book {
  book = team.sequel("one two", has_typesetter: false)
  expect book.suggest("one", "1").status() == 201
  book
}

test "whatever fails, a write is done whole or not at all, and is kept if it was acknowledged" {
  set_time_limit(5m)
  write = each(Write.all)
  with_server(() => {
    team = new_book("")
    (book, twin) = (sequel_with_open_query(team), sequel_with_open_query(team))

    // The twin shows what the write does when nothing fails.
    undone = twin.contents()
    status = send(twin, write).status()
    done = twin.contents()
    expect status < 300 and done != undone

    response = simulate(() => send(book, write))
    scenarios.power_loss()
    scenarios.start([])
    expect book.contents() == done
      or (book.contents() == undone and response.end != :status(status))

    // A client that tries again gets it done once.
    expect send(book, write).status() == status and book.contents() == done
    expect twin.contents() == done
  })
}

type SecondsInAWeek = Int where 0 <= it < 7 * 24 * 3_600

// Makes every kind of write, and then retries each after `delay` and again as the week ends.
fn expect_retries_to_do_nothing(delay: Duration, restarts: Bool) {
  team = new_book("")
  books = Write.all.map(_ => sequel_with_open_query(team))
  uploader = team.author.with_header("idempotency-key", "upload")
  week_ends = Clock.now() + 7 * 24h
  first = send_every_write(books, uploader)
  expect first.all(response => response.0 < 300)
  done = (books.map(book => book.contents()), uploader.get("/manuscripts").body)

  for due in [min(Clock.now() + delay, week_ends - 10s), week_ends - 5s] {
    scenarios.wait(due - Clock.now())
    if restarts {
      scenarios.power_loss()
      scenarios.start([])
    }

    expect send_every_write(books, uploader) == first
    expect (books.map(book => book.contents()), uploader.get("/manuscripts").body) == done
  }
}

// Each write goes to a book of its own. Returns each response's status and body.
fn send_every_write(books: [scenes.Book], uploader: scenarios.TestClient) -> List<(Int, Text)> {
  responses =
    Write.all.map(write => send(books[Int(write)], write)) + [scenes.upload(uploader, "one")]
  responses.map(response => (response.status(), response.body))
}

test "any write that's retried within seven days is done once" (
  delay: SecondsInAWeek,
  restarts: Bool,
) {
  with_server(() => expect_retries_to_do_nothing(Duration.from_seconds(delay), restarts))
}

test "whatever fails as an edit is accepted, the revision before it can still be queried" {
  set_time_limit(5m)
  with_server(() => {
    book = sequel_with_open_query(new_book(""))
    _ = simulate(() => send(book, :accept))
    scenarios.power_loss()
    scenarios.start([])
    expect send(book, :raise).int_at("start") == book.text().find_bytes("two")
  })
}
