import server/scenarios { Reply, kill, start }
import ./scenes { Book, refusal, set_role, upload, which_day, with_server }

with scenarios

fn expect_bad_from(reply: Reply) {
  expect reply.status() == 400
  expect refusal(reply) == "400 bad_request" and reply.text_at("field") == "from"
}

// Gives the same people another book.
fn sequel_to(book: Book) -> Book {
  path = "/manuscripts/{upload(book.author, "She came back on Tuesday.").text_at("id")}"
  expect set_role(book.author, path, "ed", "editor").status() == 204
  expect set_role(book.author, path, "ty", "typesetter").status() == 204
  Book { ..book, path }
}

test "a good `from` keeps its place, and a bad one doesn't give the first page" {
  with_server(() => {
    book = which_day()
    for _ in 0..119 { _ = book.ask("Tuesday") }
    next = book.editor.get("{book.path}/queries").text_at("next")
    expect book.listed("from={next}") == List.filled_by(50, i => 51 + i)

    expect book.answer(50, "Yes.").status() == 200
    kill()
    start([])
    expect book.listed("from={next}").first() == 51
    expect book.listed("from={next}&status=open&limit=10") == List.filled_by(10, i => 51 + i)

    for path in [
      "{book.path}/queries?from=51",
      "{book.path}/queries?from={next[..next.size - 1]}",
      "{sequel_to(book).path}/queries?from={next}",
      "/manuscripts?from={next}",
    ] {
      expect_bad_from(book.editor.get(path))
    }
  })
}

test "a `next` still works once the book that it follows has left the list" {
  with_server(() => {
    book = which_day()
    paths = [copy book.path, sequel_to(book).path]
    first = book.typesetter.get("/manuscripts?limit=1")
    left = "/manuscripts/{first.text_at("manuscripts.0.id")}"
    expect book.author.delete("{left}/team/ty").status() == 204

    kill()
    start([])
    second = book.typesetter.get("/manuscripts?from={first.text_at("next")}")
    expect second.int_at("manuscripts.size") == 1 and second.json_at("next") == "null"
    expect ["/manuscripts/{second.text_at("manuscripts.0.id")}"]
      == paths.filter(path => path != left)
  })
}
