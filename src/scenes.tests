// Steps that the scenes share. A scene runs the real server on a simulated network, disk and clock.
import json
import server/scenarios { Reply, TestClient, anonymous, as_user }
import ./main

pub fn with_server(scene: fn()) { scenarios.run(main.main, scene) }

pub fn sign_up(name: Str) -> TestClient { enter("/join", name) }

pub fn log_in(name: Str) -> TestClient { enter("/login", name) }

fn enter(path: Str, name: Str) -> TestClient {
  login = json.object().put("name", name).put("password", "{name} password").finish()
  as_user(name).with_login(anonymous().post(path, login))
}

pub fn upload(author: TestClient, text: Str) -> Reply {
  author.post(
    "/manuscripts",
    json.object().put("title", "By {author.name}").put("text", text).finish(),
  )
}

// Returns a reply's status and its error's code, as in "409 conflict".
pub fn refusal(reply: Reply) -> Text { "{reply.status()} {reply.text_at("error")}" }
