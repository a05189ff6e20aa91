import tasks
import server/scenarios { Reply, anonymous, as_user, checkpoint, start, stored_rows }
import ./main
import ./scenes { log_in, login_fields, refusal, send_login, sign_up, with_server }

with scenarios

const press_code = "galley-proof-27"

fn with_code(code: Str, scene: fn()) {
  scenarios.run(main.main, settings: ["JOIN_CODE={code}"], scene)
}

fn join(name: Str, code: Str) -> Reply {
  anonymous().post("/join", login_fields(name).put("code", code).finish())
}

fn is_turned_away(response: Reply) -> Bool {
  response.status() == 403
    and response.body == `{"error":"bad_join_code","message":"The join code is missing or wrong."}`
}

test "only the exact code gets an account, and a refusal leaves the name free" {
  with_code(press_code, () => {
    expect is_turned_away(send_login("/join", "bo"))
    for wrong in ["Galley-proof-27", "galley-proof-2", "galley-proof-277", ""] {
      expect is_turned_away(join("bo", wrong))
    }

    for extra in [" ", "\n", "\u{0}"] {
      expect is_turned_away(join("bo", "{press_code}{extra}"))
      expect is_turned_away(join("bo", "{extra}{press_code}"))
    }

    expect send_login("/login", "bo").status() == 401
    expect as_user("bo").with_login(join("bo", press_code)).get("/manuscripts").status() == 200
  })
}

test "a code that isn't text is a wrong one, and is ignored while sign-up is open" {
  code = each("null", "true", "123456789012", `["123456789012"]`, "\{}", `"\u0000"`)
  body = `{"name":"bo","password":"a long password","code":` + code + "}"
  with_code("123456789012", () => { expect is_turned_away(anonymous().post("/join", body)) })
  with_server(() => { expect anonymous().post("/join", body).status() == 200 })
}

test "a sign-up that's sent as a form needs the code too" {
  with_code(press_code, () => {
    form = "name=bo&password=a+long+password"
    expect is_turned_away(anonymous().post("/join", form, :form))
    expect is_turned_away(anonymous().post("/join", "{form}&code=galley", :form))
    expect anonymous().post("/join", "{form}&code={press_code}", :form).status() == 200
  })
}

test "only someone who has the code learns that a name is taken" {
  with_code(press_code, () => {
    expect join("bo", press_code).status() == 200
    expect is_turned_away(join("bo", "a wrong code")) and is_turned_away(join("cy", "a wrong code"))
    expect refusal(join("bo", press_code)) == "409 taken"
  })
}

test "a stranger who asks for a name at the same time doesn't get it" {
  with_code(press_code, () => {
    responses = simulate(only: [], () => {
      tasks.map_index(3, i => join("bo", if i == 1 { press_code } else { "a wrong code" }))
    })

    expect is_turned_away(responses[0])
      and responses[1].status() == 200
      and is_turned_away(responses[2])
  })
}

test "setting or changing the code leaves accounts and tokens working, and it's never given away" {
  with_server(() => {
    since = checkpoint()
    ann = sign_up("ann")
    start(["JOIN_CODE={press_code}"])
    joined = join("bo", press_code)
    bo = as_user("bo").with_login(joined)

    next_code = "second-proof-28"
    start(["JOIN_CODE={next_code}"])
    for member in [ann, bo, log_in("ann"), log_in("bo")] {
      expect member.get("/manuscripts").status() == 200
    }

    responses = [joined, join("cy", press_code), join("cy", next_code), join("cy", next_code)]
    expect responses.map(response => response.status()) == [200, 403, 200, 409]

    // These searches find what is there, so they'd find a code.
    scenarios.wait(10s)
    expect since.was_logged("POST /join") and scenarios.count_writes_containing("ann") > 0
    for code in [press_code, next_code] {
      expect not responses.any(response => response.contains(code))
      expect since.places_reached(code).is_empty() and scenarios.count_writes_containing(code) == 0
    }
  })
}

// A scene takes "JOIN_CODE=" to unset the variable, so test/short_code.sh tries the empty code.
test "with a code of under 12 bytes the service says why, and doesn't start or touch its data" {
  code = each("x", "elevenbytes")
  with_server(() => {
    ann = sign_up("ann")
    scenarios.send_sigterm()
    (since, rows) = (checkpoint(), stored_rows())
    start(["JOIN_CODE={code}"])
    expect not scenarios.program_is_running() and since.exit_codes() == [2]
    expect since.was_logged("JOIN_CODE: must have at least 12 bytes")
    expect not since.was_logged("elevenbytes") and stored_rows() == rows

    start(["JOIN_CODE=twelve-bytes"])
    expect ann.get("/manuscripts").status() == 200
  })
}

test "12 bytes are enough for a join code, however few characters they make" {
  code = each("twelve-bytes", "校正校正", " ten spaced ")
  with_code(code, () => {
    expect is_turned_away(send_login("/join", "bo")) and join("bo", code).status() == 200
  })
}

test "without a code sign-up is open" {
  with_server(() => {
    expect send_login("/join", "di").status() == 200 and join("fay", "anything").status() == 200
  })
}

test "any code but the join code is refused" (code: Text) {
  with_code(press_code, () => {
    for wrong in [code, "{press_code}{code}", "{code}{press_code}"] {
      if wrong != press_code { expect is_turned_away(join("bo", wrong)) }
    }
  })
}

// This asks the server for its routes, so it covers any that's added later.
test "no route makes an account without the code, for a stranger or for a member" {
  with_code(press_code, () => {
    ann = as_user("ann").with_login(join("ann", press_code))
    id = scenes.upload(ann, "one").text_at("id")
    expect stored_rows("kit_people").size == 1

    // The member logs in for each route, since one of them logs out.
    for (method, pattern) in scenarios.served_routes() {
      for client in [anonymous(), log_in("ann")] {
        for path in scenarios.fill_in_path(pattern, [id, "bo", "1"]) {
          for body in [
            "",
            login_fields("bo").finish(),
            login_fields("bo").put("code", "a wrong code").finish(),
            `{"role":"editor"}`,
          ] {
            _ = client.call(method, path, body)
          }
        }
      }

      expect "{pattern} {stored_rows("kit_people").size}" == "{pattern} 1"
    }
  })
}
