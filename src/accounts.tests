import server/scenarios { as_user }
import ./scenes { Book, new_book, refusal, send_login, set_role, with_server }

with scenarios

test "an email address is refused as a name, and gets no account" {
  with_server(() => {
    expect refusal(send_login("/join", "ed@press.com")) == "400 bad_name"
    expect send_login("/login", "ed@press.com").status() == 401
  })
}

test "a member has 20 tokens, and another login ends the least recently used" {
  with_server(() => {
    first = scenes.sign_up("cy")
    later = List.filled_by(20, _ => scenes.log_in("cy"))
    expect first.get("/manuscripts").status() == 401
    for session in later { expect session.get("/manuscripts").status() == 200 }
  })
}

// Returns whether the name gets an account. If it does, that account has to be of use: the author
// can put it on the book by that name, and take it off again.
fn joins_team_as(book: Book, name: Str) -> Bool {
  joined = send_login("/join", name)
  if joined.status() != 200 {
    expect refusal(joined) == "400 bad_name"
    return false
  }

  (member, in_path) = (as_user("newcomer").with_login(joined), name.percent_encode())
  expect set_role(book.author, book.path, in_path, "editor").status() == 204
  expect member.get(book.path).status() == 200
  expect book.author.delete("{book.path}/team/{in_path}").status() == 204
  expect member.get(book.path).status() == 404
  true
}

test "whoever can sign up can be put on a team" (start: Text, end: Text) {
  with_server(() => {
    book = new_book("one")

    // The number keeps these names apart from the team's.
    _ = joins_team_as(book, "{start}1{end}")
  })
}

test "a name with any ASCII character at its start, middle or end is refused or can join a team" {
  with_server(() => {
    book = new_book("one")
    for code in 0..128 {
      (character, stem) = (Char(u8(code)), "n{code.zero_pad(3)}")
      for name in ["{character}{stem}", "{stem}{character}n", "{stem}{character}"] {
        _ = joins_team_as(book, name)
      }
    }
  })
}

test "people can use their own names" {
  with_server(() => {
    book = new_book("one")
    for name in ["Mary Ann", "O'Brien", "J. R. Smith-Jones", "José", "李明", "@ed"] {
      expect joins_team_as(book, name)
    }
  })
}
