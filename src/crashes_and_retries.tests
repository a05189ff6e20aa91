// Tests that each kind of write is saved whole whatever fails, and is done once if it's retried.
import server/scenarios
import ./scenes { new_book, set_role, with_server }

with scenarios

// This is kept by hand, so add a case for each new route that writes to a book. An upload has no
// book yet, so src/manuscripts.tests has its crashes.
type Write = raise | reply | accept | reject | answer | withdraw | stet | appoint | dismiss

// Sends one write to a book whose first query is open. Sending it again repeats its idempotency
// key.
fn send(book: scenes.Book, write: Write) -> scenarios.Reply {
  author = book.author.with_header("idempotency-key", book.path)
  editor = book.editor.with_header("idempotency-key", book.path)
  passage = scenes.passage(0, 4, "two")
  match write {
    :raise => editor.post("{book.path}/queries", passage.put("question", "Why?").finish())
    :reply => book.offer(editor, 1, "uno")
    :accept => scenes.Book { ..book, author }.accept(1)
    :reject => scenes.Book { ..book, author }.reject(1)
    :answer => scenes.Book { ..book, author }.answer(1, "No.")
    :withdraw => book.withdraw(editor, 1)
    :stet => author.post("{book.path}/stets", passage.finish())
    :appoint => set_role(author, book.path, book.typesetter.name, "editor")
    :dismiss => author.delete("{book.path}/team/{book.editor.name}")
  }
}

// Gives the same people another book, with one open query.
fn sequel_with_open_query(team: scenes.Book) -> scenes.Book {
  book = team.sequel("one two", has_typesetter: false)
  expect book.suggest("one", "1").status() == 201
  book
}

test "whatever fails, a write is done whole or not at all, and is kept if it was acknowledged" {
  set_time_limit(5m)
  write = each(Write.all)
  with_server(() => {
    team = new_book("")
    (book, twin) = (sequel_with_open_query(team), sequel_with_open_query(team))

    // The twin shows what the write does when nothing fails.
    undone = twin.contents()
    status = send(twin, write).status()
    done = twin.contents()
    expect status < 300 and done != undone

    response = simulate(() => send(book, write))
    scenarios.power_loss()
    scenarios.start([])
    expect book.contents() == done
      or (book.contents() == undone and response.end != :status(status))

    // A client that tries again gets it done once.
    expect send(book, write).status() == status and book.contents() == done
    expect twin.contents() == done
  })
}

type SecondsInAWeek = Int where 0 <= it < 7 * 24 * 3_600

// Makes every kind of write, and then retries each after `delay` and again as the week ends.
fn expect_retries_to_do_nothing(delay: Duration, restarts: Bool) {
  team = new_book("")
  books = Write.all.map(_ => sequel_with_open_query(team))
  uploader = team.author.with_header("idempotency-key", "upload")
  week_ends = Clock.now() + 7 * 24h
  first = send_every_write(books, uploader)
  expect first.all(response => response.0 < 300)
  done = (books.map(book => book.contents()), uploader.get("/manuscripts").body)

  for due in [min(Clock.now() + delay, week_ends - 10s), week_ends - 5s] {
    scenarios.wait(due - Clock.now())
    if restarts {
      scenarios.power_loss()
      scenarios.start([])
    }

    expect send_every_write(books, uploader) == first
    expect (books.map(book => book.contents()), uploader.get("/manuscripts").body) == done
  }
}

// Each write goes to a book of its own. Returns each response's status and body.
fn send_every_write(books: [scenes.Book], uploader: scenarios.TestClient) -> List<(Int, Text)> {
  responses =
    Write.all.map(write => send(books[Int(write)], write)) + [scenes.upload(uploader, "one")]
  responses.map(response => (response.status(), response.body))
}

test "any write that's retried within seven days is done once" (
  delay: SecondsInAWeek,
  restarts: Bool,
) {
  with_server(() => expect_retries_to_do_nothing(Duration.from_seconds(delay), restarts))
}

test "whatever fails as an edit is accepted, the revision before it can still be queried" {
  set_time_limit(5m)
  with_server(() => {
    book = sequel_with_open_query(new_book(""))
    _ = simulate(() => send(book, :accept))
    scenarios.power_loss()
    scenarios.start([])
    expect send(book, :raise).int_at("start") == book.text().find_bytes("two")
  })
}
