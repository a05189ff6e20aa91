// Scenes in which the author says which of a query's entries they last read.
import json
import tasks
import server/scenarios { Reply }
import ./scenes { Book, book_with_keyed_suggestion, refusal, with_server }

with scenarios

fn settle(book: Book, action: Str, body: Str) -> Reply {
  book.author.post("{book.path}/queries/1/{action}", body)
}

test "a note that the author hasn't read keeps the query open" {
  with_server(() => {
    book = book_with_keyed_suggestion()
    expect book.query(1).int_at("last_reply") == 0
    noted = book.note(book.editor, 1, "The year is wrong too")
    expect (noted.int_at("last_reply"), noted.int_at("offer")) == (1, 0)
    expect book.editor.get("{book.path}/queries").int_at("queries.0.last_reply") == 1

    for (action, body) in [
      ("answer", `{"answer":"Tuesday is right","last_reply":0}`),
      ("accept", `{"last_reply":0}`),
      ("reject", `{"last_reply":0}`),
    ] {
      expect refusal(settle(book, action, body)) == "409 stale_reply"
    }

    expect book.query(1).body == noted.body
    expect noted.text_at("status") == "open" and noted.json_at("answer") == "null"
    expect refusal(book.collect()) == "409 unresolved_queries"

    answered = settle(book, "answer", `{"answer":"Tuesday is right","last_reply":1}`)
    expect answered.status() == 200 and answered.int_at("last_reply") == 1
    expect book.collect().text_at("text") == "It was a dark night. She left on Tuesday."
  })
}

test "an accept names both the latest offer and the latest entry" {
  with_server(() => {
    book = book_with_keyed_suggestion()
    _ = (book.offer(book.editor, 1, "Friday"), book.note(book.editor, 1, "See page 9."))
    expect refusal(settle(book, "accept", `{"offer":0,"last_reply":0}`)) == "409 stale_offer"
    expect refusal(settle(book, "accept", `{"offer":1,"last_reply":3}`)) == "409 stale_reply"
    expect settle(book, "accept", `{"offer":1,"last_reply":"2"}`).status() == 400
    expect settle(book, "accept", `{"offer":1,"last_reply":2}`).status() == 200
    expect book.text() == "It was a dark night. She left on Friday."
  })
}

test "an accept that was refused as stale is judged afresh under its key, and is then done once" {
  with_server(() => {
    book = book_with_keyed_suggestion()
    retrying = Book { ..book, author: book.author.with_header("idempotency-key", "a") }
    expect refusal(settle(retrying, "accept", `{"last_reply":1}`)) == "409 stale_reply"
    expect book.note(book.editor, 1, "The year is wrong too").status() == 201
    for _ in 0..2 {
      expect settle(retrying, "accept", `{"last_reply":1}`).status() == 200
    }

    collected = book.collect()
    expect collected.int_at("revision") == 1
    expect collected.text_at("text") == "It was a dark night. She left on Monday."
  })
}

test "last_reply isn't checked if it's left out or null" {
  body = each(`{"answer":"No."}`, `{"answer":"No.","last_reply":null}`)
  with_server(() => {
    book = book_with_keyed_suggestion()
    _ = book.note(book.editor, 1, "The year is wrong too")
    expect settle(book, "answer", body).status() == 200
    again = settle(book, "answer", `{"answer":"No.","last_reply":0}`)
    expect refusal(again) == "409 already_settled"
  })
}

test "every other refusal comes before stale_reply" {
  with_server(() => {
    (book, stale) = (scenes.new_book("a".repeat(3_999_997) + "bcd"), `{"last_reply":1}`)
    _ = (book.suggest("b", "bb"), book.ask("c"), book.suggest("d", "e"), book.stet("d"))
    _ = (book.suggest("c", "x"), book.suggest("c", "y"), book.accept(4))
    for (number, expected) in [
      (1, "409 too_long"),
      (2, "409 no_wording"),
      (3, "409 overlaps_stet"),
      (4, "409 already_settled"),
      (5, "409 overlaps_edit"),
      (6, "404 not_found"),
    ] {
      expect refusal(book.author.post("{book.path}/queries/{number}/accept", stale)) == expected
    }

    expect refusal(book.editor.post("{book.path}/queries/1/accept", stale)) == "403 wrong_role"
  })
}

type Settlement = accept | reject | answer

// Settles query 1, naming the offer that it now shows.
fn settle_after_reading(book: Book, how: Settlement, last_reply: Int?) -> Reply {
  fields = json.object().put("last_reply", last_reply)
  body = match how {
    :accept | :reject => fields.put("offer", book.query(1).int_at("offer"))
    :answer => fields.put("answer", "No.")
  }

  settle(book, how.name, body.finish())
}

type Step = editor_note | author_note | editor_offer | author_offer | stet | rival_edit | withdrawal

// A step may be refused, as an offer is after a stet.
fn book_after(steps: [Step], team: Str) -> Book {
  book = scenes.new_book("one two", team)
  _ = (book.suggest("two", "2"), book.suggest("two", "two or three"))
  for step in steps {
    _ = match step {
      :editor_note => book.note(book.editor, 1, "Well?")
      :author_note => book.note(book.author, 1, "Why?")
      :editor_offer => book.offer(book.editor, 1, "II")
      :author_offer => book.offer(book.author, 1, "Two")
      :stet => book.stet("two")
      :rival_edit => book.accept(2)
      :withdrawal => book.withdraw(book.editor, 1)
    }
  }

  book
}

type Steps = List<Step> where it.size <= 5
type EntriesBehind = Int where -1 <= it <= 2

// The twin has the same history, and shows what the request gets without `last_reply`.
test "a query is only settled by an author who has read its latest entry" (
  steps: Steps,
  how: Settlement,
  behind: EntriesBehind,
) {
  with_server(() => {
    (book, twin) = (book_after(steps, ""), book_after(steps, "twin"))
    (before, text, latest) = (book.query(1), book.text(), book.entries(1).size - 1)
    unchecked = settle_after_reading(twin, how, none)
    response = settle_after_reading(book, how, latest - behind)
    if unchecked.status() == 200 and behind == 0 {
      expect response.status() == 200 and book.text() == twin.text()
      expect book.query(1).text_at("status") == twin.query(1).text_at("status")
    } else {
      expect refusal(response)
        == if unchecked.status() == 200 { "409 stale_reply" } else { refusal(unchecked) }
      expect book.query(1).body == before.body and book.text() == text
    }

    expect before.int_at("last_reply") == latest
  })
}

test "of a note and a settlement that arrive together, just one is taken" {
  how = each(Settlement.all)
  with_server(() => {
    book = book_with_keyed_suggestion()
    body = if how is :answer { `{"answer":"No.","last_reply":0}` } else { `{"last_reply":0}` }
    (noted, settled) = simulate(only: [], () => {
      tasks.all(() => book.note(book.editor, 1, "Wait."), () => settle(book, how.name, body))
    })

    if settled.status() == 200 {
      expect refusal(noted) == "409 already_settled" and book.entries(1).size == 1
    } else {
      expect noted.status() == 201 and refusal(settled) == "409 stale_reply"
      expect book.query(1).body == noted.body
    }
  })
}
