// Scenes in which a reply brings wording, and the author accepts or rejects an offer by its number.
import tasks
import server/scenarios
import ./scenes { book_with_two_open_queries, refusal, with_server }

with scenarios

const uploaded = "It was a dark night. She left on Tuesday."

test "an author's own wording reaches the typesetter" {
  with_server(() => {
    (book, _) = book_with_two_open_queries()
    expect book.query(1).int_at("offer") == 0 and book.query(2).json_at("offer") == "null"

    offered = book.offer(book.author, 2, "Monday")
    expect offered.status() == 201 and offered.text_at("status") == "open"
    expect offered.text_at("wording") == "Monday" and offered.int_at("offer") == 1
    expect book.text() == uploaded and book.author.get(book.path).int_at("revision") == 0

    expect refusal(book.accept(2)) == "409 stale_offer"
    expect book.accept_offer(2, 1).status() == 200 and book.reject(1).status() == 200
    collected = book.collect()
    expect collected.text_at("text") == "It was a dark night. She left on Monday."
    expect collected.int_at("revision") == 1
  })
}

test "an editor mends a typo, and only the mended offer can be settled" {
  with_server(() => {
    (book, flo) = book_with_two_open_queries()
    expect book.offer(book.editor, 1, "stormy").status() == 201
    for response in [
      book.accept(1),
      book.accept_offer(1, 0),
      book.accept_offer(1, 2),
      book.reject(1),
    ] {
      expect refusal(response) == "409 stale_offer"
    }

    expect book.note(flo, 1, "I agree.").int_at("offer") == 1
    expect refusal(book.accept_offer(1, 2)) == "409 stale_offer" and book.text() == uploaded
    expect book.accept_offer(1, 1).status() == 200
    expect (book.query(2).int_at("start"), book.query(2).int_at("end")) == (35, 42)
    expect book.entries(1)
      == [(0, "ed", "Stronger?", "stromy"), (1, "ed", none, "stormy"), (2, "flo", "I agree.", none)]
    expect book.editor.get("{book.path}/queries").text_at("queries.0.wording") == "stormy"
  })
}

test "an editor's offer replaces the author's, and outlasts a kill" {
  with_server(() => {
    (book, flo) = book_with_two_open_queries()
    expect book.reply(book.author, 1, `{"note":"Too much.","wording":"wlid"}`).status() == 201
    expect book.offer(flo, 1, "wild").status() == 201
    scenarios.kill()
    scenarios.start([])

    path = "{book.path}/queries/1/accept"
    expect refusal(book.accept_offer(1, 1)) == "409 stale_offer"
    expect refusal(book.author.post(path, `{"offer":2,"wording":"wet"}`)) == "400 unknown_name"
    expect flo.post(path, `{"offer":2}`).status() == 403
    expect book.accept_offer(1, 2).status() == 200
    expect book.text() == "It was a wild night. She left on Tuesday."
    expect refusal(book.offer(flo, 1, "wet")) == "409 already_settled"
  })
}

test "wording that could never be accepted is refused, but a note is taken" {
  with_server(() => {
    (book, flo) = book_with_two_open_queries()
    _ = book.stet("Tuesday")
    both = `{"note":"Or this?","wording":"Friday"}`
    expect refusal(book.reply(book.editor, 2, both)) == "409 overlaps_stet"
    expect book.entries(2).size == 1 and book.note(book.editor, 2, "Or this?").status() == 201

    _ = scenes.Book { ..book, editor: flo }.suggest("dark night", "gale")
    expect book.accept(3).status() == 200
    expect refusal(book.offer(book.author, 1, "wild")) == "409 overlaps_edit"
    expect book.note(book.author, 1, "Too late.").status() == 201
  })
}

test "wording is refused for a query whose words were deleted, or whose place a rival took" {
  (quote, wording) = each(("two", ""), ("", "zero "))
  with_server(() => {
    book = scenes.new_book("one two")
    _ = (book.suggest(quote, wording), book.ask(quote), book.accept(1))
    expect refusal(book.offer(book.editor, 2, "2")) == "409 overlaps_edit"
  })
}

test "the author can offer a deletion once the editors are out of replies" {
  with_server(() => {
    (book, flo) = book_with_two_open_queries()
    for _ in 0..10 {
      _ = (book.note(book.editor, 1, "Well?"), book.note(flo, 1, "Well?"))
    }

    expect refusal(book.offer(flo, 1, "wild")) == "409 too_many_replies"
    offered = book.offer(book.author, 1, "")
    expect offered.status() == 201 and offered.int_at("offer") == 21
    expect book.accept_offer(1, 21).status() == 200
    expect book.text() == "It was a  night. She left on Tuesday."
  })
}

test "a stale offer is judged after no_wording and already_settled, and before conflicts" {
  with_server(() => {
    (book, _) = book_with_two_open_queries()
    expect refusal(book.accept_offer(2, 5)) == "409 no_wording"
    expect refusal(book.reject_offer(2, 5)) == "409 no_wording"

    _ = (book.offer(book.author, 1, "wild"), book.stet("dark"))
    expect refusal(book.accept(1)) == "409 stale_offer"
    expect refusal(book.accept_offer(1, 1)) == "409 overlaps_stet"
    expect book.reject_offer(1, 1).text_at("status") == "rejected"
    expect refusal(book.accept(1)) == "409 already_settled"
    expect refusal(book.reject(1)) == "409 already_settled"
  })
}

test "answering leaves the text alone, whatever has been offered" {
  with_server(() => {
    (book, _) = book_with_two_open_queries()
    _ = book.offer(book.author, 2, "Monday")
    expect book.answer(2, "On second thought, no.").text_at("status") == "answered"
    expect book.text() == uploaded
  })
}

test "an author's own offer can't make the text too long" {
  with_server(() => {
    book = scenes.new_book("a".repeat(4_000_000))
    _ = book.suggest("a", "b")
    expect book.offer(book.author, 1, "bb").status() == 201
    expect refusal(book.accept_offer(1, 1)) == "409 too_long"
  })
}

test "an offer that arrives as the author accepts never gets into the text" {
  with_server(() => {
    (book, _) = book_with_two_open_queries()
    (offered, accepted) = simulate(only: [], () => {
      tasks.all(() => book.offer(book.editor, 1, "stormy"), () => book.accept(1))
    })

    if accepted.status() == 200 {
      expect refusal(offered) == "409 already_settled"
      expect book.text() == "It was a stromy night. She left on Tuesday."
    } else {
      expect offered.status() == 201 and refusal(accepted) == "409 stale_offer"
      expect book.text() == uploaded
    }
  })
}

test "a dismissed editor's offer, sent twice under one key, can still be accepted" {
  with_server(() => {
    (book, _) = book_with_two_open_queries()
    retrying = book.editor.with_header("idempotency-key", "k")
    for _ in 0..2 { expect book.offer(retrying, 1, "stormy").status() == 201 }
    expect book.entries(1).map(entry => entry.0) == [0, 1]

    _ = book.author.delete("{book.path}/team/ed")
    expect book.offer(retrying, 1, "stormy").status() == 404
    expect book.withdraw(book.editor, 1).status() == 404
    expect book.accept_offer(1, 1).status() == 200
    expect book.text() == "It was a stormy night. She left on Tuesday."
  })
}
