// Signing up and logging in, which both give out a bearer token. An account has no role of its own,
// since one person may write one book and edit another.
import error
import settings
import server/http { Anyone, NoLimit, Request, Response, SignedIn }
import server/members
import server/verbs { Verbs }
import ./join_code { JoinCode }
import ./state { database }

pub fn add_routes(edit router: http.Router<Text>) {
  router.write("POST /logout", log_out)

  // These hash a password, so they get a longer time limit. server/members limits their rate.
  router.with(members.slow, group => {
    group.write("POST /join", join)
    group.write("POST /login", log_in)
  })
}

fn join(_: Anyone<NoLimit>, request: Request) -> Response {
  login = members.login_in(request, "name")

  // This comes before the sign-up, whose 409 would tell a stranger which names are taken.
  settings.Given<JoinCode>.get().check(request)
  members.sign_up_and_log_in(request, login, database, (_, member) => {
    // An email address can't be looked up until it's confirmed, and this service sends no mail. So
    // no author could ever put this member on a team.
    if member.unconfirmed {
      fail error.new(400, "A name can't look like an email address.", code: "bad_name")
    }

    member.to_member().to_response()
  })
}

fn log_in(_: Anyone<NoLimit>, request: Request) -> Response {
  members.log_in_by_name(request, database)
}

fn log_out(caller: SignedIn<Text>, request: Request) -> Response {
  members.log_out(request, caller, database)
}
