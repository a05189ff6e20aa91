import tasks
import server/scenarios
import ./scenes { new_book, refusal, with_server }

with scenarios

test "an editor raises a query, which the author can read" {
  with_server(() => {
    book = new_book("“One” two")
    expect book.suggest("two", "2").status() == 201
    expect json.decode<ShownQuery>(book.query(1).body) == ShownQuery {
      number: 1,
      status: :open,
      waiting_for: :author,
      revision: 0,
      start: 10,
      end: 13,
      quote: "two",
      question: "Better?",
      wording: "2",
      offer: 0,
      last_reply: 0,
      raised_by: "ed",
      answer: none,
    }

    expect book.ask("One").json_at("wording") == "null"
    expect book.author.get("{book.path}/queries/{each(-1, 0, 3)}").status() == 404
  })
}

test "a query has to match the text, ask something and suggest a change" {
  with_server(() => {
    book = new_book("é two")
    for (fields, status) in [
      (`"start":2,"quote":"two","question":"Why?"`, 409),
      (`"start":1,"quote":"","question":"Why?"`, 409),
      (`"start":7,"quote":"","question":"Why?"`, 409),
      (`"start":-1,"quote":"","question":"Why?"`, 400),
      (`"start":3,"quote":"two","question":" "`, 400),
      (`"start":3,"quote":"two","question":"Why?","wording":"two"`, 400),
      (`"start":3,"quote":"two","question":"Why?"`, 201),
    ] {
      expect book.editor.post("{book.path}/queries", "\{\"revision\":0,{fields}}").status()
        == status
    }

    expect book.author.get("{book.path}/queries").int_at("queries.size") == 1
  })
}

test "only an editor raises a query, and a typesetter can't read one" {
  with_server(() => {
    book = new_book("one")
    for member in [book.author, book.typesetter] {
      expect refusal(scenes.Book { ..book, editor: member }.ask("one")) == "403 wrong_role"
    }

    _ = book.ask("one")
    expect book.typesetter.get("{book.path}/queries").status() == 403
    expect book.typesetter.get("{book.path}/queries/1").status() == 403
  })
}

test "queries are listed in order, in pages" {
  with_server(() => {
    book = new_book("one")
    for _ in 0..11 { _ = book.ask("one") }
    first = book.editor.get("{book.path}/queries?limit=9")
    second = book.editor.get("{book.path}/queries?from={first.text_at("next")}")
    expect first.int_at("queries.size") == 9 and first.int_at("queries.8.number") == 9
    expect second.int_at("queries.size") == 2 and second.int_at("queries.1.number") == 11
  })
}

test "a query waits for an editor just while its latest entry is the author's" {
  with_server(() => {
    (book, flo) = scenes.book_with_two_open_queries()
    expect [1, 2].all(number => book.query(number).text_at("waiting_for") == "author")
    expect book.offer(book.author, 2, "Monday").text_at("waiting_for") == "editor"
    expect book.listed("waiting_for=editor") == [2] and book.listed("waiting_for=author") == [1]
    expect book.note(book.author, 2, "Or not?").text_at("waiting_for") == "editor"
    expect book.offer(flo, 2, "Friday").text_at("waiting_for") == "author"

    _ = (book.reject(1), book.note(book.author, 2, "Why?"))
    expect refusal(book.collect()) == "409 unresolved_queries"
    expect book.accept_offer(2, 3).json_at("waiting_for") == "null"
    expect book.listed("waiting_for={each("author", "editor")}").is_empty()
  })
}

test "the list of queries takes whose turn it is together with a status and paging" {
  with_server(() => {
    book = new_book("one")
    for _ in 0..7 { _ = book.ask("one") }
    for number in [2, 3, 5, 6] { _ = book.note(book.author, number, "Why?") }
    _ = book.answer(3, "Yes.")

    expect book.listed("waiting_for=author&status=open") == [1, 4, 7]
    expect book.listed("waiting_for=editor&status=answered").is_empty()
    first = "waiting_for=editor&limit=2"
    next = book.author.get("{book.path}/queries?{first}").text_at("next")
    expect book.listed(first) == [2, 5] and book.listed("{first}&from={next}") == [6]
    expect book.author.get("{book.path}/queries?waiting_for=typesetter").status() == 400
  })
}

test "a query on an earlier revision keeps its own words, though others now stand at its offset" {
  with_server(() => {
    book = new_book("so so")
    _ = (book.suggest("", "so "), book.accept(1))
    late = `{"revision":0,"start":3,"quote":"so","question":"Cut the last word?"}`
    expect book.editor.post("{book.path}/queries", late).int_at("start") == 6
  })
}

test "a query that's sent twice under one idempotency key is raised once" {
  with_server(() => {
    book = new_book("one")
    retrying = scenes.Book { ..book, editor: book.editor.with_header("idempotency-key", "k") }
    for _ in 0..2 { expect retrying.ask("one").int_at("number") == 1 }
    expect book.query(2).status() == 404
  })
}

test "a key that's sent again with other wording is refused, and the first query stands" {
  with_server(() => {
    book = scenes.book_with_keyed_suggestion()
    query = `{"revision":0,"start":33,"quote":"Tuesday","question":"Which day?","wording":"Friday"}`
    again = book.editor.with_header("idempotency-key", "k").post("{book.path}/queries", query)
    expect refusal(again) == "409 key_reused"
    expect book.listed("") == [1] and book.query(1).text_at("wording") == "Monday"
  })
}

test "a retry that comes days later, even after a restart, doesn't raise the query again" {
  with_server(() => {
    book = scenes.book_with_keyed_suggestion()
    _ = book.answer(1, "Tuesday is right")
    scenarios.wait(25h)
    retried = book.suggest_under_key()
    expect retried.status() == 201 and retried.int_at("number") == 1

    scenarios.kill()
    scenarios.start([])
    scenarios.wait(6 * 24h + 23h - 25h)
    expect book.suggest_under_key().status() == 201
      and book.suggest_under_key().body == retried.body
    expect book.listed("") == [1] and book.collect().status() == 200
  })
}

test "a repeat doesn't show a query's words to someone who is no longer an editor" {
  with_server(() => {
    book = new_book("one")
    retrying = scenes.Book { ..book, editor: book.editor.with_header("idempotency-key", "k") }
    expect retrying.ask("one").status() == 201

    _ = scenes.set_role(book.author, book.path, "ed", "typesetter")
    expect refusal(retrying.ask("one")) == "403 wrong_role"
    _ = book.author.delete("{book.path}/team/ed")
    expect retrying.ask("one").status() == 404

    // The key is still remembered if they come back.
    _ = scenes.set_role(book.author, book.path, "ed", "editor")
    expect retrying.ask("one").int_at("number") == 1 and book.query(2).status() == 404
  })
}

test "a place to insert that's raised as an earlier edit is accepted moves with it" {
  with_server(() => {
    book = new_book("one two three")
    _ = book.suggest("one", "1")
    comma = `{"revision":0,"start":7,"quote":"","question":"Comma?","wording":","}`
    (raised, accepted) = simulate(only: [], () => {
      tasks.all(() => book.editor.post("{book.path}/queries", comma), () => book.accept(1))
    })

    expect accepted.status() == 200 and raised.status() == 201
    expect book.accept(2).status() == 200 and book.text() == "1 two, three"
  })
}

test "queries that arrive together each get their own number and words" {
  with_server(() => {
    (book, words) = (new_book("one two three"), ["one", "two", "three"])
    responses = simulate(only: [], () => tasks.map_index(3, i => book.ask(words[i])))
    expect responses.map(response => response.int_at("number")).sorted() == [1, 2, 3]
    for i, response in responses {
      saved = book.query(response.int_at("number"))
      expect book.text()[saved.int_at("start")..saved.int_at("end")] == words[i]
      expect saved.body == response.body
    }
  })
}
