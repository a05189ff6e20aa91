import server/scenarios { anonymous, kill, start, stored_rows }
import ./scenes { log_in, sign_up, upload, with_server }

with scenarios

test "an upload needs a token that's still good" {
  with_server(() => {
    ann = sign_up("ann")
    expect upload(anonymous(), "one").status() == 401
    expect upload(ann, "one").status() == 201
    expect ann.post("/logout", "").status() == 204
    expect upload(ann, "one").status() == 401
    expect upload(log_in("ann"), "one").status() == 201
  })
}

test "an upload survives a crash" {
  with_server(() => {
    _ = upload(sign_up("ann"), "one")
    kill()
    start([])
    expect stored_rows("texts").size == 1
  })
}
