// Tests of who may see and do what, and that no request breaks a rule. They find every route by
// themselves, including any that's added later.
import server/access_test { Customer }
import server/request_search
import server/scenarios
import server/two_worlds
import ./scenes { log_in, new_book, set_role, sign_up, with_server }

with scenarios

// A customer is one book and its team.
fn set_up_customer(name: Str) -> Customer {
  book = new_book("one two three four by {name}", team: name)
  (spare_editor, spare_session) = (sign_up("{name}spare"), log_in(book.author.name))
  _ = set_role(book.author, book.path, spare_editor.name, "editor")
  _ = book.suggest("one", "1 for {name}")
  _ = book.ask("two")
  _ = (book.suggest("three", "3"), book.reject(3), book.ask("four"), book.answer(4, "Yes, {name}."))
  _ = (book.suggest(" by", ", says"), book.suggest("by", "from"), book.accept(5))
  _ = book.stet("two")
  _ = (book.note(book.author, 2, "Why, {name}?"), book.note(book.editor, 2, "It's odd, {name}."))
  _ = book.offer(book.editor, 1, "One for {name}")
  _ = (book.suggest("four", "4"), book.offer(book.author, 7, "IV"), book.accept_offer(7, 1))
  _ = (book.ask("one"), book.withdraw(book.editor, 8))
  query = "/manuscripts/:id/queries/:number"
  Customer {
    people: [book.author, book.editor, book.typesetter],
    refused: [
      (book.editor, "PUT DELETE /manuscripts/:id/*"),
      (book.author, "POST {query}/withdraw"),
      (book.editor, "POST {query}/* except {query}/replies {query}/withdraw"),
      (book.editor, "POST /manuscripts/:id/stets"),
      (book.typesetter, "GET /manuscripts/:id/stets"),
      (book.typesetter, "PUT POST DELETE /manuscripts/:id/*"),
      (book.typesetter, "GET /manuscripts/:id/queries/*"),
    ],
    leavers: [
      (spare_editor, book.author.new_request("DELETE", "{book.path}/team/{spare_editor.name}", "")),
      (spare_session, spare_session.new_request("POST", "/logout", "")),
    ],
  }
}

test "each route keeps books apart" {
  set_time_limit(5m)

  // An author may put anyone on their own book, including someone who works on another.
  exceptions: List<access_test.Exception> = [
    :shared_input("PUT /manuscripts/:id/team/:name", "name"),
  ]
  access_test.run(with_server, set_up_customer, exceptions)
}

test "no sequence of requests breaks a rule" (seed: request_search.Seed) {
  request_search.run(with_server, seed, set_up_customer)
}

// This runs in two worlds, and the book is uploaded in only one. Then an outsider and a guest try
// every route, and the test fails if they're sent anything different.
test "nobody outside the team can tell that a manuscript exists" {
  set_time_limit(5m)
  two_worlds.run(with_server, worlds => {
    (ann, bo) = (set_up_customer("ann").people[0], set_up_customer("bo").people[0])
    _ = worlds.secretly(
      owner: ann,
      outsiders: [bo, scenarios.anonymous()],
      () => scenes.upload(ann, "a secret plot"),
    )

    // The test can't make up this request by itself.
    own_book = "/manuscripts/{bo.get("/manuscripts").text_at("manuscripts.0.id")}"
    _ = bo.delete("{own_book}/team/{ann.name}")
  })
}

// Makes a book whose every word depends on `plot`, with each kind of query and two still open.
fn upload_half_edited_sequel(team: scenes.Book, plot: Str) -> scenarios.Reply {
  book = team.sequel("{plot} one two three", has_typesetter: false)
  expect [
    book.suggest("one", "1 {plot}"),
    book.accept(1),
    book.ask("two"),
    book.answer(2, "Yes, {plot}."),
    book.stet(plot),
    book.suggest(plot, "{plot}!"),
    book.note(book.author, 3, "Why {plot}?"),
    book.ask("three"),
    book.offer(book.editor, 4, "3 {plot}"),
    set_role(book.author, book.path, book.typesetter.name, "typesetter"),
  ].all(response => response.status() < 300)
  book.uploaded
}

// The two worlds have different texts, quotes, wordings and answers, of different lengths.
test "while a query is open, nothing that a typesetter is sent depends on the book's words" {
  set_time_limit(5m)
  two_worlds.run(with_server, worlds => {
    team = new_book("an earlier book")
    uploaded = worlds.secretly_either(
      owner: team.author,
      outsiders: [team.typesetter],
      () => upload_half_edited_sequel(team, "butler"),
      () => upload_half_edited_sequel(team, "the gardener"),
    )

    // A guess at the text, which is right in only one world, mustn't be confirmed.
    path = "/manuscripts/{uploaded.text_at("id")}"
    guess = scenes.passage(1, 0, "butler")
    _ = team.typesetter.post("{path}/stets", (copy guess).finish())
    _ = team.typesetter.post("{path}/queries", guess.put("question", "Who?").finish())
    _ = team.typesetter.post("{path}/queries/3/replies", `{"wording":"butler"}`)

    // The test can't make up this request by itself.
    _ = team.typesetter.post("{path}/queries/3/reject", "")
    _ = team.typesetter.post("{path}/queries/4/withdraw", "")
  })
}
