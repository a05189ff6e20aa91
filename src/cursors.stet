// The `next` and `from` of a paged list. The store's own cursors give the first page if they can't
// be read, so clients are given these instead. Each has the key of a page's last item, and a
// checksum of that and its list's name. It grants nothing, so the checksum needs no secret.
import codec
import error
import sha256
import server/store { Page }

// Returns the cursor for the page after this one, if there is one.
pub fn next<T: Owned>(list: Str, page: Page<T>, key_of: fn(T) -> Text) -> Text? {
  if page.next is none { return none }
  cursor(list, key_of(page.items.last() else panic("only the last page can be empty")))
}

// Returns the key of the item that the page follows, or none for the first page.
pub fn follows<K: Owned>(list: Str, from: Str, parse: fn(Str) -> K?) -> K? {
  if from.is_empty() { return none }
  (key, _) = from.cut_last('.')
  if from == cursor(list, key) and parse(key) is some(parsed) { return parsed }
  fail error.with_field(error.bad_request("isn't a `next` from this list"), "from")
}

fn cursor(list: Str, key: Str) -> Text {
  checksum = sha256.sha256("{list}\n{key}")
  "{key}.{codec.hex(checksum[..8])}"
}
