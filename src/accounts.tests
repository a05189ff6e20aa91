import server/scenarios
import ./scenes { refusal, send_login, with_server }

with scenarios

test "an email address is refused as a name, and gets no account" {
  with_server(() => {
    expect refusal(send_login("/join", "ed@press.com")) == "400 bad_name"
    expect send_login("/login", "ed@press.com").status() == 401
  })
}
