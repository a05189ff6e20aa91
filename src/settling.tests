import tasks
import server/scenarios
import ./scenes { new_book, refusal, with_server }

with scenarios

test "rejecting or answering settles a query, and leaves the text alone" {
  with_server(() => {
    book = new_book("one two")
    _ = (book.suggest("one", "1"), book.suggest("two", "2"), book.ask("two"), book.ask("one"))
    expect book.reject(1).text_at("status") == "rejected"
    expect book.answer(2, "Spell it out.").text_at("status") == "answered"
    expect book.answer(3, "Yes.").text_at("status") == "answered"
    expect book.editor.get("{book.path}/queries/3").text_at("answer") == "Yes."
    expect book.text() == "one two"

    open = book.editor.get("{book.path}/queries?status=open")
    expect open.int_at("queries.size") == 1 and open.int_at("queries.0.number") == 4
  })
}

test "a question without wording needs an answer" {
  with_server(() => {
    book = new_book("one")
    _ = book.ask("one")
    expect refusal(book.reject(1)) == "409 no_wording"
    expect book.answer(1, " ").status() == 400
    expect book.query(1).text_at("status") == "open"
    expect book.reject(2).status() == 404 and book.answer(0, "Yes.").status() == 404
  })
}

test "only the book's own author settles a query" {
  with_server(() => {
    (book, other) = (new_book("one"), new_book("two", team: "other"))
    _ = book.suggest("one", "1")
    for (client, status) in [(book.editor, 403), (book.typesetter, 403), (other.author, 404)] {
      posing = scenes.Book { ..book, author: client }
      expect posing.reject(1).status() == status and posing.answer(1, "No.").status() == status
    }

    expect book.query(1).text_at("status") == "open"
  })
}

test "of several settlements that arrive together, one counts" {
  with_server(() => {
    book = new_book("one")
    _ = book.suggest("one", "1")
    replies = simulate(only: [], () => {
      tasks.map_index(3, i => if i == 0 { book.reject(1) } else { book.answer(1, "No, {i}.") })
    })

    [winner] = replies.filter(reply => reply.status() == 200) else panic("not exactly one won")
    expect replies.all(reply => reply.status() == 200 or refusal(reply) == "409 already_settled")
    expect book.query(1).body == winner.body
  })
}
