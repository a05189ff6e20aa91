// The routes that take in a manuscript and give out its text.
import json { Json }
import server/http { Created, Reply, Request, Response, SignedIn }
import server/private_rows { Private }
import server/verbs { Verbs }
import ./state { database, max_text_size, Prose }

// For a body that may hold a whole manuscript. JSON's escapes take up to six bytes for one.
const whole_book = http.Options { max_body: 6 * max_text_size + 65_536, cpu: 2s }

pub fn add_routes(edit router: http.Router<Text>) {
  router.with(whole_book, group => group.write("POST /manuscripts", create))
}

data Upload is Json { text: Prose }
data Summary is Json { id: Text }

fn create(caller: SignedIn<Text>, request: Request, new: Upload) -> Response {
  database.write(request, caller, (state, tx) => {
    id = tx.new_id()
    state.texts.insert(id, Private(id, new.text))
    Created(Summary { id }).respond()
  })
}
