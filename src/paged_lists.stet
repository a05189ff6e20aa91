// What the paged lists share: their `from`, `limit` and `next`. The store's own cursors give the
// first page if they can't be read, so clients are given ours instead. Each has the key of a page's
// last item, and a checksum of that and its list's name. It grants nothing, so the checksum needs
// no secret.
import codec
import error
import sha256
import server/http
import server/store { Iter, Page }

pub type PageSize = Int where 1 <= it <= 200

pub data Paging is http.Query { from: Text = "", limit: PageSize = 50 }

// Returns the key of the item that the page follows, or none for the first page.
pub fn Paging.follows<K: Owned>(self, list: Str, parse: fn(Str) -> K?) -> K? {
  if @from.is_empty() { return none }
  (key, _) = @from.cut_last('.')
  if @from == cursor(list, key) and parse(key) is some(parsed) { return parsed }
  fail error.with_field(error.bad_request("isn't a `next` from this list"), "from")
}

// Makes a page of `rows`, which have to start after the key that `follows` gave. `to_item` returns
// none to leave a row out.
pub fn Paging.page<K: store.SavedKey, V: Copy + Owned, Item: Owned, E>(
  self,
  list: Str,
  take rows: Iter<K, V, store.InMemory, any store.Order<K, V, store.InMemory>>,
  key_of: fn(Item) -> Text,
  to_item: fn(K, V) -> Item? fails E,
) -> Page<Item> {
  // The store's own cursor is left empty, since `rows` already start in the right place.
  var page = rows.page(cursor: "", limit: @limit, to_item: to_item)
  if page.next is not none {
    last = page.items.last() else panic("only the last page can be empty")
    page.next = cursor(list, key_of(last))
  }

  page
}

fn cursor(list: Str, key: Str) -> Text {
  checksum = sha256.sha256("{list}\n{key}")
  "{key}.{codec.hex(checksum[..8])}"
}
