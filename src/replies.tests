import tasks
import server/scenarios
import ./scenes { book_with_two_open_queries, refusal, with_server }

with scenarios

test "replies are listed after the query as raised, and stay once it's settled" {
  with_server(() => {
    (book, flo) = book_with_two_open_queries()
    asked = book.note(book.author, 1, "Why?")
    expect asked.status() == 201 and asked.body == book.query(1).body
    expect asked.text_at("status") == "open" and book.author.get(book.path).int_at("revision") == 0
    expect book.note(flo, 1, "It's flat.").status() == 201

    _ = (book.author.delete("{book.path}/team/flo"), book.answer(1, "Leave it."))
    expect refusal(book.note(book.editor, 1, "Pity.")) == "409 already_settled"
    expect book.entries(1) == [
      (0, "ed", "Stronger?", "stromy"),
      (1, "ann", "Why?", none),
      (2, "flo", "It's flat.", none),
    ]
    expect book.editor.get("{book.path}/queries/2/replies").body
      == `{"replies":[{"number":0,"by":"ed","note":"Which day?","wording":null}]}`
  })
}

test "only the author and the editors send or read replies, on a query that exists" {
  with_server(() => {
    (book, _) = book_with_two_open_queries()
    for (client, number, status) in [
      (book.typesetter, 1, 403),
      (book.typesetter, 3, 403),
      (scenes.sign_up("bo"), 1, 404),
      (book.author, 0, 404),
      (book.editor, 3, 404),
    ] {
      expect book.note(client, number, "Hm.").status() == status
      expect client.get("{book.path}/queries/{number}/replies").status() == status
    }

    expect book.entries(1).size == 1
  })
}

test "a reply has to say something, within the limits" {
  with_server(() => {
    (book, _) = book_with_two_open_queries()
    for body in [
      "",
      `{}`,
      `{"note":null}`,
      `{"note":" "}`,
      `{"wording":"dark"}`,
      `{"text":"Hm."}`,
    ] {
      expect book.reply(book.editor, 1, body).status() == 400
    }

    expect book.note(book.editor, 1, "a".repeat(4_001)).status() == 400
    expect book.offer(book.editor, 1, "a".repeat(10_001)).status() == 400
    expect book.entries(1).size == 1
    expect book.note(book.editor, 1, "a".repeat(4_000)).status() == 201
    expect book.offer(book.editor, 1, "a".repeat(10_000)).status() == 201
  })
}

test "on each query the author has 20 replies, and the editors 20 between them" {
  with_server(() => {
    (book, flo) = book_with_two_open_queries()
    for _ in 0..10 {
      for editor in [book.editor, flo] { expect book.note(editor, 1, "Well?").status() == 201 }
    }

    for editor in [book.editor, flo] {
      expect refusal(book.note(editor, 1, "Well?")) == "409 too_many_replies"
    }

    for _ in 0..20 { expect book.note(book.author, 1, "Wait.").status() == 201 }
    expect refusal(book.note(book.author, 1, "Wait.")) == "409 too_many_replies"
    expect book.entries(1).size == 41 and book.note(flo, 2, "Well?").status() == 201
    expect book.accept(1).status() == 200
  })
}

// Returns how ed is refused on query 1 for wording that's its quote, other wording and a note.
fn three_refusals(book: scenes.Book) -> List<Text> {
  ed = book.editor
  [book.offer(ed, 1, "Tuesday"), book.offer(ed, 1, "Friday"), book.note(ed, 1, "Well?")].map(
    refusal
  )
}

test "a reply is judged by its wording, then the query's status, then conflicts, then the limit" {
  with_server(() => {
    book = scenes.book_with_keyed_suggestion()
    for _ in 0..20 { expect book.note(book.editor, 1, "Well?").status() == 201 }
    expect book.stet("Tuesday").status() == 201
    expect three_refusals(book) == ["400 bad_request", "409 overlaps_stet", "409 too_many_replies"]

    expect book.reject(1).status() == 200
    expect three_refusals(book) == ["400 bad_request", "409 already_settled", "409 already_settled"]
  })
}

test "replies that arrive together are all kept, up to the limit" {
  with_server(() => {
    (book, flo) = book_with_two_open_queries()
    for _ in 0..18 { _ = book.note(flo, 1, "Well?") }
    senders = [book.author, book.editor, flo, book.editor]
    responses =
      simulate(only: [], () => tasks.map_index(4, i => book.note(senders[i], 1, "Note {i}")))

    entries = book.entries(1)
    expect responses.map(sent => sent.status()).sorted() == [201, 201, 201, 409]
    expect entries.size == 22 and responses[0].status() == 201
    for i, sent in responses {
      is_kept = entries.any(entry => entry.1 == senders[i].name and entry.2 == "Note {i}")
      expect is_kept == (sent.status() == 201)
    }
  })
}

test "offers that arrive together are each told their own number" {
  with_server(() => {
    book = scenes.book_with_open_suggestion()
    (senders, words) = ([book.author, book.editor], ["wild", "wet"])
    responses =
      simulate(only: [], () => tasks.map_index(2, i => book.offer(senders[i], 1, words[i])))

    entries = book.entries(1)
    for i, sent in responses {
      offer = sent.int_at("offer")
      expect entries[offer] == (offer, senders[i].name, none, words[i])
    }
  })
}

test "a repeated reply is taken once, and isn't shown to someone who is no longer an editor" {
  with_server(() => {
    (book, _) = book_with_two_open_queries()
    retrying = book.editor.with_header("idempotency-key", "k")
    for _ in 0..2 { expect book.note(retrying, 1, "Well?").status() == 201 }

    _ = scenes.set_role(book.author, book.path, "ed", "typesetter")
    expect refusal(book.note(retrying, 1, "Well?")) == "403 wrong_role"
    _ = book.author.delete("{book.path}/team/ed")
    expect book.note(retrying, 1, "Well?").status() == 404
    expect book.entries(1).size == 2
  })
}
