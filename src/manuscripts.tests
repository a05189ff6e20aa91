import server/scenarios { anonymous, kill, start }
import ./scenes { log_in, new_book, refusal, sign_up, upload, with_server }

with scenarios

test "an upload needs a token that's still good" {
  with_server(() => {
    ann = sign_up("ann")
    expect upload(anonymous(), "one").status() == 401
    expect upload(ann, "one").status() == 201
    expect ann.post("/logout", "").status() == 204
    expect upload(ann, "one").status() == 401
    expect upload(log_in("ann"), "one").status() == 201
  })
}

test "a manuscript comes back exactly as it was sent, even after a crash" {
  with_server(() => {
    ann = sign_up("ann")
    text = each("", "“Café,” she said.\r\n\n\t\"🐋\" ")
    id = upload(ann, text).text_at("id")
    kill()
    start([])
    expect ann.get("/manuscripts/{id}").text_at("text") == text
    expect ann.get("/manuscripts/{id}").text_at("title") == "By ann"
    expect sign_up("bo").get("/manuscripts/{id}").status() == 404
  })
}

test "a manuscript needs a title" {
  with_server(() => {
    expect sign_up("ann").post("/manuscripts", `{"title":" ","text":"one"}`).status() == 400
  })
}

test "a member lists their own manuscripts, in pages" {
  with_server(() => {
    ann = sign_up("ann")
    ids = List.filled_by(3, _ => upload(ann, "one").text_at("id"))
    _ = upload(sign_up("bo"), "two")

    first = ann.get("/manuscripts?limit=2")
    second = ann.get("/manuscripts?limit=2&from={first.text_at("next")}")
    expect first.int_at("manuscripts.size") == 2 and second.int_at("manuscripts.size") == 1
    expect ids.all(id => first.contains(id) or second.contains(id))
    expect second.text_at("manuscripts.0.role") == "author" and second.json_at("next") == "null"
  })
}

test "an author has at most 200 manuscripts" {
  with_server(() => {
    ann = sign_up("ann")
    for _ in 0..200 { expect upload(ann, "one").status() == 201 }
    expect refusal(upload(ann, "one")) == "409 too_many_manuscripts"
    expect upload(sign_up("bo"), "one").status() == 201
  })
}

test "a typesetter gets the text only while no query is open" {
  with_server(() => {
    book = new_book("one two")
    expect book.collect().text_at("text") == "one two"

    _ = (book.suggest("one", "1"), book.ask("two"))
    expect refusal(book.collect()) == "409 unresolved_queries"
    expect book.typesetter.get("/manuscripts").int_at("manuscripts.0.open_queries") == 2
    expect book.editor.get(book.path).text_at("text") == "one two"

    _ = book.answer(2, "Yes.")
    expect refusal(book.collect()) == "409 unresolved_queries"
    _ = book.reject(1)
    expect book.collect().text_at("text") == "one two"

    _ = book.ask("one")
    expect refusal(book.collect()) == "409 unresolved_queries"
  })
}

test "one book's open query doesn't hold up another" {
  with_server(() => {
    book = new_book("one")
    sequel = book.sequel("two")
    _ = book.ask("one")
    expect sequel.collect().text_at("text") == "two"
  })
}

test "whatever fails, an upload is saved whole or not at all, and is kept if it was acknowledged" {
  with_server(() => {
    ann = sign_up("ann")
    text = "0123456".repeat(10_000)  // This takes two pages.
    response = simulate(() => upload(ann, text))
    scenarios.power_loss()
    start([])

    listed = ann.get("/manuscripts")
    if response.end is :status(201) {
      expect listed.text_at("manuscripts.0.id") == response.text_at("id")
    }

    if listed.int_at("manuscripts.size") > 0 {
      expect ann.get("/manuscripts/{listed.text_at("manuscripts.0.id")}").text_at("text") == text
    }
  })
}
