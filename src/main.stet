// A service where editors raise queries on a manuscript, its author settles them, and typesetters
// collect the finished text. NOTES.md lists the rules that must always hold.

import cores
import settings
import system
import server/auth
import server/config
import server/http
import server/members
import server/password_reset
import server/private_rows
import server/saved_state
import ./access
import ./accounts
import ./join_code { JoinCode }
import ./manuscripts
import ./pages
import ./privacy
import ./queries
import ./replies
import ./settling
import ./state { database }
import ./stets
import ./teams

// A manuscript's rows can only be read for someone on its team, or to check a change.
claim never uses private_rows.read_as except [
  access.viewer_for,
  access.writer_for,
  state.State.rules,
]

// Even on a member's behalf, only these look inside a row. The claims below say who may use
// `Viewer.open` and `pages.load`, and the two that save a text return none of it.
claim never uses private_rows.Private.read except [
  access.Viewer.open,
  pages.load,
  pages.save_new,
  pages.save_edited,
  state.State.rules,
]

claim never uses private_rows.Private.read_for_index

// A text is only read where typesetters are held back.
claim never uses pages.load except [access.text]

// Of the functions that open any other row, only the first two serve a typesetter.
claim never uses access.Viewer.open except [
  access.title,
  access.progress,
  access.markup,
  access.query,
  access.answer,
  access.thread,
  access.edit_to,
]

// Nobody is signed up until their own request has passed the check of the join code.
claim before members.sign_up_and_log_in(request, _, _, _) inside accounts.join {
  JoinCode.check(_, request) returned _
}

// The library's other ways to make an account would skip that check. src/join_code.tests looks for
// any that isn't listed here.
claim never uses members.add_account
claim never uses members.add_admin_from_env
claim never uses members.add_admin_from_env_with
claim never uses members.sign_up
claim never uses members.sign_up_as_guest
claim never uses members.sign_up_by_name
claim never uses members.sign_up_with_identity
claim never uses password_reset.invite
claim never uses password_reset.invite_by_hand

const retry_days = 7

// The library limits how many keys a caller has at once. Since they last longer than its usual day,
// that limit has to grow with them, or a caller could make fewer writes.
const store_options = saved_state.Options {
  idempotency_key_ttl: retry_days * 24h,
  max_idempotency_keys_per_caller: retry_days * 100_000,
}

fn add_routes(edit router: http.Router<Text>) {
  accounts.add_routes(edit router)
  manuscripts.add_routes(edit router)
  teams.add_routes(edit router)
  queries.add_routes(edit router)
  replies.add_routes(edit router)
  settling.add_routes(edit router)
  stets.add_routes(edit router)
  router.health("/healthz", () => true)
}

fn sign_in(request: http.SignInRequest) -> auth.SignIn<Text> {
  members.identify_caller(request, database.members())
}

fn main() {
  system.private_file_modes()  // so that this machine's other users can't read what it saves
  host = settings.host("HOST") else "127.0.0.1"
  port = settings.port("PORT") else 8080
  code = join_code.from_settings()

  // A body has room for the longest query, even if every byte of it is escaped.
  http_config = http.Config { max_body: 160_000, logged_params: ["id", "number"] }

  // Check the settings first, since opening the data may upgrade it, and that can't be undone.
  http_config.validate(host)
  with settings.Given = settings.give(code), saved_state.Store = database.open(store_options) {
    cores.each(config.core_count(port), _ => {
      http.serve(
        host,
        port,
        http_config,
        sign_in,
        http.coded_errors,
        add_routes,
        store: database.upkeep(),
      )
    })
  }
}
