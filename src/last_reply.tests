// Scenes in which the author says which of a query's entries they last read.
import server/scenarios { Reply }
import ./scenes { Book, refusal, which_day, with_server }

with scenarios

fn settle(book: Book, action: Str, body: Str) -> Reply {
  book.author.post("{book.path}/queries/1/{action}", body)
}

test "a note that the author hasn't read keeps the query open" {
  with_server(() => {
    book = which_day()
    expect book.query(1).int_at("last_reply") == 0
    noted = book.note(book.editor, 1, "The year is wrong too")
    expect (noted.int_at("last_reply"), noted.int_at("offer")) == (1, 0)
    expect book.editor.get("{book.path}/queries").int_at("queries.0.last_reply") == 1

    for (action, body) in [
      ("answer", `{"answer":"Tuesday is right","last_reply":0}`),
      ("accept", `{"last_reply":0}`),
      ("reject", `{"last_reply":0}`),
    ] {
      expect refusal(settle(book, action, body)) == "409 stale_reply"
    }

    expect book.query(1).body == noted.body
    expect noted.text_at("status") == "open" and noted.json_at("answer") == "null"
    expect refusal(book.collect()) == "409 unresolved_queries"

    answered = settle(book, "answer", `{"answer":"Tuesday is right","last_reply":1}`)
    expect answered.status() == 200 and answered.int_at("last_reply") == 1
    expect book.collect().text_at("text") == "It was a dark night. She left on Tuesday."
  })
}

test "an accept names both the latest offer and the latest entry" {
  with_server(() => {
    book = which_day()
    _ = (book.offer(book.editor, 1, "Friday"), book.note(book.editor, 1, "See page 9."))
    expect refusal(settle(book, "accept", `{"offer":0,"last_reply":0}`)) == "409 stale_offer"
    expect refusal(settle(book, "accept", `{"offer":1,"last_reply":3}`)) == "409 stale_reply"
    expect settle(book, "accept", `{"offer":1,"last_reply":"2"}`).status() == 400
    expect settle(book, "accept", `{"offer":1,"last_reply":2}`).status() == 200
    expect book.text() == "It was a dark night. She left on Friday."
  })
}

test "last_reply isn't checked if it's left out or null" {
  body = each(`{"answer":"No."}`, `{"answer":"No.","last_reply":null}`)
  with_server(() => {
    book = which_day()
    _ = book.note(book.editor, 1, "The year is wrong too")
    expect settle(book, "answer", body).status() == 200
    again = settle(book, "answer", `{"answer":"No.","last_reply":0}`)
    expect refusal(again) == "409 already_settled"
  })
}
