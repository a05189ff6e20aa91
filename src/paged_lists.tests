import server/scenarios { Reply, kill, start }
import ./scenes { Book, book_with_keyed_suggestion, refusal, with_server }

with scenarios

const sequel_text = "She came back on Tuesday."

fn expect_bad_from(response: Reply) {
  expect response.status() == 400
  expect refusal(response) == "400 bad_request" and response.text_at("field") == "from"
}

test "a good `from` keeps its place, and a bad one doesn't give the first page" {
  with_server(() => {
    book = book_with_keyed_suggestion()
    for _ in 0..119 { _ = book.ask("Tuesday") }
    next = book.editor.get("{book.path}/queries").text_at("next")
    expect book.listed("from={next}") == List.filled_by(50, i => 51 + i)

    expect book.answer(50, "Yes.").status() == 200
    kill()
    start([])
    expect book.listed("from={next}").first() == 51
    expect book.listed("from={next}&status=open&limit=10") == List.filled_by(10, i => 51 + i)

    for path in [
      "{book.path}/queries?from=51",
      "{book.path}/queries?from={next[..next.size - 1]}",
      "{book.sequel(sequel_text).path}/queries?from={next}",
      "/manuscripts?from={next}",
    ] {
      expect_bad_from(book.editor.get(path))
    }
  })
}

test "a `next` still works once the book that it follows has left the list" {
  with_server(() => {
    book = book_with_keyed_suggestion()
    paths = [copy book.path, book.sequel(sequel_text).path]
    first = book.typesetter.get("/manuscripts?limit=1")
    left = "/manuscripts/{first.text_at("manuscripts.0.id")}"
    expect book.author.delete("{left}/team/ty").status() == 204

    kill()
    start([])
    second = book.typesetter.get("/manuscripts?from={first.text_at("next")}")
    expect second.int_at("manuscripts.size") == 1 and second.json_at("next") == "null"
    expect ["/manuscripts/{second.text_at("manuscripts.0.id")}"]
      == paths.filter(path => path != left)
  })
}

// A paged list, as one member asks for it. `field` is where a page has its items.
data Listing { client: scenarios.TestClient, path: Text, field: Text }

// Two members' lists of the same three books, and two of those books' lists of three queries.
fn listings() -> List<Listing> {
  book = book_with_keyed_suggestion()
  (sequel, _) = (book.sequel(sequel_text), book.sequel(sequel_text))
  for queried in [book, book, sequel, sequel, sequel] { _ = queried.ask("Tuesday") }
  [
    Listing { client: book.author, path: "/manuscripts", field: "manuscripts" },
    Listing { client: book.editor, path: "/manuscripts", field: "manuscripts" },
    Listing { client: book.editor, path: "{book.path}/queries", field: "queries" },
    Listing { client: book.editor, path: "{sequel.path}/queries", field: "queries" },
  ]
}

fn Listing.page(self, from: Str, limit: Int) -> Reply {
  @client.get("{@path}?limit={limit}&from={from.percent_encode()}")
}

// The cursor for each item: "", and then every `next` that the list gives out.
fn Listing.cursors(self) -> List<Text> {
  ["", @page("", 1).text_at("next"), @page("", 2).text_at("next")]
}

// A `from` either begins the page at its own item, or is refused.
fn Listing.expect_to_heed(self, from: Str) {
  response = @page(from, 3)
  index = @cursors().find(from) else return expect_bad_from(response)
  expect response.int_at("{@field}.size") == 3 - index and response.json_at("next") == "null"
  expect response.json_at("{@field}.0") == @page("", 3).json_at("{@field}.{index}")
}

test "each list takes a `limit` from 1 to 200" {
  with_server(() => {
    for list in listings() {
      for limit in [1, 200] { expect list.page("", limit).status() == 200 }
      for limit in [0, 201] {
        refused = list.page("", limit)
        expect refusal(refused) == "400 bad_request" and refused.text_at("field") == "limit"
      }
    }
  })
}

test "each list takes its own cursors, and no other list's" {
  with_server(() => {
    lists = listings()
    cursors = lists.flat_map(list => list.cursors())
    expect Set.of(cursors).size == 1 + 2 * lists.size
    for list in lists {
      for from in cursors { list.expect_to_heed(from) }
    }
  })
}

// This puts drawn text in place of a drawn part of a good cursor, which may be none or all of it.
test "no list ignores a `from` that's made up or damaged" (at: u8, removed: u8, added: Text) {
  with_server(() => {
    for list in listings() {
      good = list.cursors()[1]
      cut = Int(at) % (good.size + 1)
      rest = good[min(cut + removed, good.size)..]
      list.expect_to_heed("{good[..cut]}{added}{rest}")
      list.expect_to_heed(added)
    }
  })
}

test "no list ignores a cursor that's cut short anywhere, or has any character lost or changed" {
  with_server(() => {
    for list in listings() {
      good = list.cursors()[1]
      for at in 0..good.size {
        list.expect_to_heed(good[..at])
        for added in ["", "2", "A"] { list.expect_to_heed("{good[..at]}{added}{good[at + 1..]}") }
      }
    }
  })
}
