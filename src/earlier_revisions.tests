// Queries and stets that are sent from a copy of the text that has since been edited.
import tasks
import server/scenarios { Reply, kill, start }
import ./scenes { Book, new_book, passage, refusal, with_server }

with scenarios

// A book whose one query was accepted, so that revision 1 is "It was a stormy night. She left on
// Tuesday."
fn book_with_accepted_edit() -> Book {
  book = new_book("It was a dark night. She left on Tuesday.")
  expect book.suggest("dark", "stormy").status() == 201 and book.accept(1).status() == 200
  book
}

fn raise(book: Book, revision: Int, at: Int, quote: Str, wording: Text? = none) -> Reply {
  fields = passage(revision, at, quote).put("question", "Better?").put("wording", wording)
  book.editor.post("{book.path}/queries", fields.finish())
}

fn stet(book: Book, revision: Int, at: Int, quote: Str) -> Reply {
  book.author.post("{book.path}/stets", passage(revision, at, quote).finish())
}

// Returns a response's status and span, as in "201 3..6".
fn placed(response: Reply) -> Text {
  "{response.status()} {response.int_at("start")}..{response.int_at("end")}"
}

fn revision_of(book: Book) -> Int { book.author.get(book.path).int_at("revision") }

test "a query from an earlier revision is placed in the latest, and is then like any other" {
  with_server(() => {
    book = book_with_accepted_edit()
    raised = raise(book, 0, 33, "Tuesday", "Monday")
    expect placed(raised) == "201 35..42" and raised.body == book.query(2).body
    expect raised.int_at("number") == 2 and raised.int_at("revision") == 1
    expect refusal(book.collect()) == "409 unresolved_queries"

    expect book.accept(2).status() == 200
    expect book.collect().text_at("text") == "It was a stormy night. She left on Monday."
    expect book.collect().int_at("revision") == 2
  })
}

test "raising a query from any revision leaves the text and its revision alone" {
  with_server(() => {
    book = book_with_accepted_edit()
    expect placed(raise(book, 0, 3, "was")) == "201 3..6"
    expect placed(raise(book, 1, 35, "Tuesday")) == "201 35..42"
    expect book.text() == "It was a stormy night. She left on Tuesday." and revision_of(book) == 1
  })
}

test "every earlier revision still works after more edits and a restart" {
  with_server(() => {
    book = book_with_accepted_edit()
    _ = (raise(book, 1, 0, "It was", "’Twas"), raise(book, 1, 31, " on Tuesday", ""))
    _ = (book.accept(3), book.accept(2))
    expect book.text() == "’Twas a stormy night. She left."

    kill()
    start([])
    for (revision, at) in [(0, 21), (1, 23), (2, 23)] {
      raised = raise(book, revision, at, "She")
      expect placed(raised) == "201 24..27" and raised.int_at("revision") == 3
    }
  })
}

test "a place to insert is followed from an earlier revision" {
  with_server(() => {
    book = book_with_accepted_edit()
    expect placed(raise(book, 0, 29, "", " home")) == "201 31..31"
    expect book.accept(2).status() == 200
    expect book.text() == "It was a stormy night. She left home on Tuesday."
  })
}

test "a stet from an earlier revision is the same stet as one from the latest" {
  with_server(() => {
    book = book_with_accepted_edit()
    expect placed(stet(book, 0, 33, "Tuesday")) == "201 35..42"
    expect placed(stet(book, 1, 35, "Tuesday")) == "201 35..42"
    expect book.author.get("{book.path}/stets").int_at("stets.size") == 1
    expect book.text() == "It was a stormy night. She left on Tuesday." and revision_of(book) == 1

    _ = raise(book, 0, 33, "Tuesday", "Monday")
    expect refusal(book.accept(2)) == "409 overlaps_stet"
  })
}

test "a revision that the book never had, a miscount and words that were edited are refused" {
  with_server(() => {
    book = book_with_accepted_edit()
    for (revision, at, quote, code) in [
      (2, 35, "Tuesday", "stale_revision"),
      (-1, 35, "Tuesday", "stale_revision"),
      (Int.max_value(), 35, "Tuesday", "stale_revision"),
      (Int.min_value(), 35, "Tuesday", "stale_revision"),
      (0, 34, "Tuesday", "wrong_quote"),
      (0, 35, "Tuesday", "wrong_quote"),
      (0, 12, "night", "wrong_quote"),
      (0, 9, "stormy", "wrong_quote"),
      (0, 4_000_000, "Tuesday", "wrong_quote"),
      (0, 9, "dark night", "stale_revision"),
    ] {
      expect refusal(raise(book, revision, at, quote)) == "409 {code}"
      expect refusal(stet(book, revision, at, quote)) == "409 {code}"
    }

    expect book.listed("") == [1] and book.author.get("{book.path}/stets").int_at("stets.size") == 0
  })
}

test "a query or a stet on a passage that has since been edited is stale" {
  with_server(() => {
    book = scenes.book_with_keyed_suggestion()
    expect book.accept(1).status() == 200
    expect refusal(raise(book, 0, 21, "She left on Tuesday.")) == "409 stale_revision"
    expect refusal(stet(book, 0, 21, "She left on Tuesday.")) == "409 stale_revision"
  })
}

test "a place to insert is stale once a deletion has brought an insertion there" {
  with_server(() => {
    book = new_book("One. Two. Three.")
    _ = (raise(book, 0, 5, "Two. ", ""), raise(book, 0, 10, "", "New. "))
    expect book.accept(1).status() == 200 and book.accept(2).status() == 200
    expect refusal(raise(book, 0, 5, "")) == "409 stale_revision"
  })
}

test "one book's edits don't move another's queries" {
  with_server(() => {
    (_, other) = (book_with_accepted_edit(), new_book("It was a dark night.", team: "other"))
    _ = (other.suggest("night", "day"), other.accept(1))
    expect placed(raise(other, 0, 9, "dark")) == "201 9..13"
  })
}

test "a query and a stet that arrive as an edit elsewhere is accepted are both taken" {
  with_server(() => {
    book = book_with_accepted_edit()
    _ = raise(book, 1, 0, "It", "That")
    (raised, marked, accepted) = simulate(only: [], () => {
      tasks.all(
        () => raise(book, 1, 35, "Tuesday"),
        () => stet(book, 1, 23, "She"),
        () => book.accept(2),
      )
    })

    expect (raised.status(), marked.status(), accepted.status()) == (201, 201, 200)
    expect placed(book.query(3)) == "200 37..44"
    expect book.author.get("{book.path}/stets").json_at("stets") == `[{"start":25,"end":28}]`
  })
}
