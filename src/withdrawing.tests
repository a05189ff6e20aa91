// Scenes in which an editor takes back a query.
import tasks
import server/scenarios
import ./scenes { book_with_two_open_queries, refusal, set_role, with_server }

with scenarios

test "only the editor who raised a query withdraws it, and not once the author has replied" {
  with_server(() => {
    (book, flo) = book_with_two_open_queries()
    for member in [flo, book.author, book.typesetter] {
      expect refusal(book.withdraw(member, 1)) == "403 wrong_role"
    }

    withdrawn = book.withdraw(book.editor, 1)
    expect withdrawn.status() == 200 and withdrawn.text_at("status") == "withdrawn"
    expect refusal(book.accept(1)) == "409 already_settled"

    _ = (book.note(book.author, 2, "Why do you ask?"), book.note(book.editor, 2, "Never mind."))
    expect refusal(book.withdraw(book.editor, 2)) == "409 author_replied"
    expect refusal(book.collect()) == "409 unresolved_queries"

    expect book.answer(2, "Tuesday.").status() == 200
    expect refusal(book.withdraw(book.editor, each(1, 2))) == "409 already_settled"
    collected = book.collect()
    expect collected.text_at("text") == "It was a dark night. She left on Tuesday."
    expect collected.int_at("revision") == 0
  })
}

test "a withdrawn query is settled, keeps its number and replies, and follows its words" {
  with_server(() => {
    (book, flo) = book_with_two_open_queries()
    _ = book.offer(flo, 2, "Friday")
    expect book.withdraw(book.editor, 2).json_at("waiting_for") == "null"
    expect book.listed("status=withdrawn") == [2] and book.listed("status=open") == [1]
    expect refusal(book.note(book.author, 2, "Wait!")) == "409 already_settled"
    expect book.entries(2) == [(0, "ed", "Which day?", none), (1, "flo", none, "Friday")]

    expect book.accept(1).status() == 200 and book.collect().status() == 200
    expect (book.query(2).int_at("start"), book.query(2).int_at("end")) == (35, 42)

    // Its words are free to be queried again.
    expect book.suggest("Tuesday", "Monday").int_at("number") == 3
    expect book.accept(3).status() == 200
  })
}

test "a withdrawal needs a query that exists" {
  with_server(() => {
    (book, _) = book_with_two_open_queries()
    expect book.withdraw(book.editor, each(0, 3)).status() == 404
    expect book.withdraw(book.editor, 1).status() == 200
  })
}

test "someone who is no longer an editor can't withdraw, or repeat a withdrawal" {
  with_server(() => {
    (book, _) = book_with_two_open_queries()
    retrying = book.editor.with_header("idempotency-key", "k")
    for _ in 0..2 { expect book.withdraw(retrying, 1).status() == 200 }

    _ = set_role(book.author, book.path, "ed", "typesetter")
    expect book.withdraw(retrying, 1).status() == 403
    expect book.withdraw(book.editor, 2).status() == 403
    _ = book.author.delete("{book.path}/team/ed")
    expect book.withdraw(retrying, 1).status() == 404

    // However their name is spelled when they come back, the query is still theirs.
    _ = set_role(book.author, book.path, "ED", "editor")
    expect book.withdraw(scenes.log_in("Ed"), 2).status() == 200
  })
}

test "when the author replies just as the editor withdraws, exactly one of them succeeds" {
  with_server(() => {
    (book, _) = book_with_two_open_queries()
    (replied, withdrawn) = simulate(only: [], () => {
      tasks.all(() => book.note(book.author, 2, "Why?"), () => book.withdraw(book.editor, 2))
    })

    if replied.status() == 201 {
      expect refusal(withdrawn) == "409 author_replied"
      expect book.query(2).text_at("status") == "open" and book.entries(2).size == 2
    } else {
      expect refusal(replied) == "409 already_settled" and withdrawn.status() == 200
      expect book.entries(2).size == 1
    }
  })
}
