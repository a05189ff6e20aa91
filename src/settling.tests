import tasks
import server/scenarios
import ./scenes { book_with_open_suggestion, new_book, refusal, with_server }

with scenarios

test "rejecting or answering settles a query, and leaves the text alone" {
  with_server(() => {
    book = new_book("one two")
    _ = (book.suggest("one", "1"), book.suggest("two", "2"), book.ask("two"), book.ask("one"))
    expect book.reject(1).text_at("status") == "rejected"
    expect book.answer(2, "Spell it out.").text_at("status") == "answered"
    expect book.answer(3, "Yes.").text_at("status") == "answered"
    expect book.editor.get("{book.path}/queries/3").text_at("answer") == "Yes."
    expect book.text() == "one two"

    open = book.editor.get("{book.path}/queries?status=open")
    expect open.int_at("queries.size") == 1 and open.int_at("queries.0.number") == 4
  })
}

test "a question without wording needs an answer" {
  with_server(() => {
    book = new_book("one")
    _ = book.ask("one")
    expect refusal(book.accept(1)) == "409 no_wording"
    expect refusal(book.reject(1)) == "409 no_wording"
    expect book.answer(1, " ").status() == 400
    expect book.query(1).text_at("status") == "open"
    expect book.accept(2).status() == 404
    expect book.reject(2).status() == 404 and book.answer(0, "Yes.").status() == 404
  })
}

test "only the book's own author settles a query" {
  with_server(() => {
    (book, other) = (new_book("one"), new_book("two", team: "other"))
    _ = book.suggest("one", "1")
    for (client, status) in [(book.editor, 403), (book.typesetter, 403), (other.author, 404)] {
      posing = scenes.Book { ..book, author: client }
      expect posing.accept(1).status() == status
      expect posing.reject(1).status() == status and posing.answer(1, "No.").status() == status
    }

    expect book.query(1).text_at("status") == "open"
  })
}

test "of several settlements that arrive together, one counts" {
  with_server(() => {
    book = new_book("one")
    _ = book.suggest("one", "1")
    responses = simulate(only: [], () => {
      tasks.map_index(3, i => if i == 0 { book.reject(1) } else { book.answer(1, "No, {i}.") })
    })

    [winner] =
      responses.filter(response => response.status() == 200) else panic("not exactly one won")
    expect responses.all(
      response => response.status() == 200 or refusal(response) == "409 already_settled"
    )
    expect book.query(1).body == winner.body
  })
}

// Returns the words that a query now points at.
fn words_of(book: scenes.Book, number: Int) -> Text {
  query = book.query(number)
  book.text()[query.int_at("start")..query.int_at("end")]
}

test "a query keeps its words as earlier passages grow and shrink" {
  with_server(() => {
    book = new_book("It was a very dark night at the café.")
    _ = (book.ask("café"), book.suggest("It was", "“Ça,” he said, “was"), book.suggest("very ", ""))
    expect book.accept(2).text_at("status") == "accepted"
    expect words_of(book, 1) == "café" and words_of(book, 3) == "very "
    expect book.accept(3).int_at("revision") == 2
    expect words_of(book, 1) == "café" and words_of(book, 2) == "“Ça,” he said, “was"

    _ = book.answer(1, "Yes.")
    expect book.collect().text_at("text") == "“Ça,” he said, “was a dark night at the café."
  })
}

test "of two overlapping edits that arrive together, one is refused and stays open" {
  with_server(() => {
    book = new_book("one two three")
    _ = (book.suggest("one two", "12"), book.suggest("two three", "23"))
    responses = simulate(only: [], () => tasks.map_index(2, i => book.accept(i + 1)))

    (loser, text) = if responses[0].status() == 200 { (2, "12 three") } else { (1, "one 23") }
    expect refusal(responses[loser - 1]) == "409 overlaps_edit"
    expect book.text() == text and book.query(loser).text_at("status") == "open"
    expect refusal(book.collect()) == "409 unresolved_queries"
    expect book.reject(loser).status() == 200 and book.collect().text_at("text") == text
  })
}

test "separate edits that arrive together all land on their own words" {
  with_server(() => {
    book = new_book("one two three")
    _ = (book.suggest("one", "1"), book.suggest("two", "twenty-two"), book.suggest(" three", ""))
    statuses = simulate(only: [], () => tasks.map_index(3, i => book.accept(i + 1).status()))
    expect statuses == [200, 200, 200] and book.text() == "1 twenty-two"
  })
}

test "a typesetter who asks as the last edit is accepted never gets the text without it" {
  with_server(() => {
    book = new_book("one two")
    _ = book.suggest("one", "1")
    (_, response) = simulate(only: [], () => tasks.all(() => book.accept(1), () => book.collect()))
    expect response.status() == 409 or response.text_at("text") == "1 two"
  })
}

// This runs many times, each with a different crash, power loss or disk fault inside `simulate`.
test "whatever fails, an acknowledged edit is kept, and none is half done or done twice" {
  with_server(() => {
    book = new_book("one two three")
    _ = (book.suggest("", "zero "), book.suggest("two", "2"), book.ask("three"))
    responses = simulate(() => tasks.map_index(2, i => book.accept(i + 1)))

    is_accepted = [1, 2].map(number => book.query(number).text_at("status") == "accepted")
    for i, response in responses {
      if response.end is :status(200) { expect is_accepted[i] }
    }

    (zero, two) =
      (if is_accepted[0] { "zero " } else { "" }, if is_accepted[1] { "2" } else { "two" })
    expect book.text() == "{zero}one {two} three" and words_of(book, 3) == "three"

    // A client that got no response tries again.
    for i in 0..2 {
      expect book.accept(i + 1).status() == if is_accepted[i] { 409 } else { 200 }
    }

    expect book.text() == "zero one 2 three" and words_of(book, 3) == "three"
  })
}

test "an edit that would make the text too long is refused, and its query stays open" {
  with_server(() => {
    text = "a".repeat(4_000_000)
    book = new_book(text)
    _ = book.suggest("a", "bb")
    expect refusal(book.accept(1)) == "409 too_long"
    expect book.text() == text and book.query(1).text_at("status") == "open"
  })
}
