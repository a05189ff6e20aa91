import tasks
import server/scenarios
import ./scenes { new_book, refusal, with_server }

with scenarios

test "an edit that overlaps a stet is refused, and its query stays open" {
  with_server(() => {
    book = new_book("one two three")
    _ = book.suggest("one t", "1 T")
    expect book.stet("two").status() == 201
    _ = book.suggest("w", "o")
    for number in [1, 2] {
      expect refusal(book.accept(number)) == "409 overlaps_stet"
      expect book.query(number).text_at("status") == "open"
    }

    expect book.text() == "one two three" and book.collect().status() == 409
    _ = (book.reject(1), book.answer(2, "Stet."))
    expect book.collect().status() == 200
  })
}

test "an edit that overlaps both a stet and an accepted edit is refused for the stet" {
  with_server(() => {
    book = scenes.book_with_keyed_suggestion()
    expect book.suggest("She left on Tuesday.", "She stayed.").int_at("start") == 21
    expect book.accept(1).status() == 200
    expect refusal(book.accept(2)) == "409 overlaps_edit"
    expect book.stet("She").int_at("start") == 21
    expect refusal(book.accept(2)) == "409 overlaps_stet"

    query = book.query(2)
    expect query.text_at("status") == "open" and query.text_at("quote") == "She left on Tuesday."
    expect (query.int_at("start"), query.int_at("end")) == (21, 40)
  })
}

test "a stet moves with its words, and edits may touch it" {
  with_server(() => {
    book = new_book("one two three")
    _ = (
      book.stet("two"),
      book.stet("two"),
      book.suggest("one ", "1-"),
      book.suggest(" three", "-3"),
    )
    expect book.accept(1).status() == 200 and book.accept(2).status() == 200
    expect book.text() == "1-two-3"
    expect json.decode<Stets>(book.editor.get("{book.path}/stets").body)
      == Stets { revision: 2, stets: [Stet { start: 2, end: 5 }] }
  })
}

test "only the author marks a stet, on words that are there" {
  with_server(() => {
    book = new_book("one")
    (path, body) = ("{book.path}/stets", `{"revision":0,"start":0,"quote":"one"}`)
    expect each(book.editor, book.typesetter).post(path, body).status() == 403
    expect book.typesetter.get(path).status() == 403
    expect book.stet("").status() == 400
    expect refusal(book.author.post(path, body.replace("one", "two"))) == "409 wrong_quote"
    expect book.author.get(path).int_at("stets.size") == 0
  })
}

test "when a stet and an edit of the same words arrive together, only one succeeds" {
  with_server(() => {
    book = new_book("one two")
    _ = book.suggest("two", "too")
    body = `{"revision":0,"start":4,"quote":"two"}`
    (marked, accepted) = simulate(only: [], () => {
      tasks.all(() => book.author.post("{book.path}/stets", body), () => book.accept(1))
    })

    if marked.status() == 201 {
      expect refusal(accepted) == "409 overlaps_stet" and book.text() == "one two"
    } else {
      expect refusal(marked) == "409 stale_revision" and book.text() == "one too"
    }
  })
}
