import server/scenarios
import ./scenes { new_book, refusal, set_role, sign_up, with_server }

with scenarios

test "the team is listed by name, with each member's role" {
  with_server(() => {
    book = new_book("one")
    expect json.decode<Team>(book.typesetter.get("{book.path}/team").body).team == [
      Teammate { name: "ann", role: :author },
      Teammate { name: "ed", role: :editor },
      Teammate { name: "ty", role: :typesetter },
    ]
    expect book.editor.get("/manuscripts").text_at("manuscripts.0.role") == "editor"
  })
}

test "only the author chooses the team" {
  with_server(() => {
    book = new_book("one")
    for member in [book.editor, book.typesetter] {
      expect set_role(member, book.path, "ty", "editor").status() == 403
      expect member.delete("{book.path}/team/ed").status() == 403
    }

    expect set_role(sign_up("bo"), book.path, "bo", "editor").status() == 404
  })
}

test "a book keeps its one author" {
  with_server(() => {
    book = new_book("one")
    expect set_role(book.author, book.path, "ed", "author").status() == 400
    expect refusal(set_role(book.author, book.path, "ANN", "editor")) == "409 is_author"
    expect refusal(book.author.delete("{book.path}/team/ann")) == "409 is_author"
    expect refusal(set_role(book.author, book.path, "nobody", "editor")) == "404 no_such_member"
  })
}

test "someone who is dismissed loses the manuscript" {
  with_server(() => {
    book = new_book("one")
    expect book.editor.get(book.path).text_at("text") == "one"
    expect book.author.delete("{book.path}/team/ed").status() == 204
    expect book.author.delete("{book.path}/team/ed").status() == 404
    expect book.editor.get(book.path).status() == 404
    expect book.editor.get("/manuscripts").int_at("manuscripts.size") == 0
  })
}

test "a team has at most 100 members, whose roles can still change" {
  with_server(() => {
    book = new_book("one")
    for i in 4..=101 {
      _ = sign_up("member{i}")
      response = set_role(book.author, book.path, "member{i}", "editor")
      expect if i <= 100 { response.status() == 204 } else { refusal(response) == "409 team_full" }
    }

    expect set_role(book.author, book.path, "ed", "typesetter").status() == 204
  })
}
