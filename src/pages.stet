// A manuscript's text is stored in pages, so that an edit saves the page or two that it touches and
// not the whole book. They grow and shrink with edits, and have nothing to do with typeset pages.
import server/private_rows { Private, Reader }
import server/store
import ./spans { max_text_size, Offset, Prose, Span }

// By manuscript and page. A page that's never had any text has no row.
pub type Pages = store.Table<(Text, Int), Private<Text>>

const page_count = 64
const starting_page_size = max_text_size / page_count

spec fn page_bytes(pages: Pages, id: Str, number: Int) -> [u8] {
  words = pages.row((id, number))?.read(private_rows.read_as(id)) else return []
  words.bytes
}

spec fn joined(pages: Pages, id: Str, count: Int) -> [u8] {
  if count <= 0 {
    []
  } else {
    joined(pages, id, count - 1) + page_bytes(pages, id, count - 1)
  }
}

// A manuscript's text, as claims see it.
pub spec fn stored_text(pages: Pages, id: Str) -> [u8] { joined(pages, id, page_count) }

pub fn load(pages: Pages, reader: Reader) -> Prose {
  claim result.bytes == stored_text(pages, reader.owner)

  var text = ""
  for number in 0..page_count {
    invariant text.bytes == joined(pages, reader.owner, number)

    text.add(page(pages, reader, number))
  }

  text
}

pub fn save_new(edit pages: Pages, reader: Reader, text: Prose) {
  cuts = List.filled_by(page_count, number => text.first_bytes(number * starting_page_size).size)
  save(edit pages, reader, text, cuts)
}

// Saves the text that came of putting `size` bytes in place of `replaced`. The cuts between pages
// move as spans do, so the pages that the edit didn't touch stay the same.
pub fn save_edited(edit pages: Pages, reader: Reader, text: Prose, replaced: Span, size: Offset) {
  var cuts = List<Int>(), cut: Offset = 0
  for number in 0..page_count {
    cuts.push(Span { start: cut, end: cut }.after_edit(replaced, size).end)
    cut += page(pages, reader, number).size
  }

  save(edit pages, reader, text, cuts)
}

// `cuts` has the offset at which each page starts.
fn save(edit pages: Pages, reader: Reader, text: Prose, cuts: [Int]) {
  // Wherever the cuts are, the text reads back as it was given, and no other manuscript's changes.
  claim stored_text(pages, reader.owner) == text.bytes
  claim every id: Text {
    id == reader.owner or stored_text(pages, id) == stored_text(old pages, id)
  }

  claim every id: Text, number: Int {
    id == reader.owner or pages.row((id, number)) == (old pages).row((id, number))
  }

  var start = 0
  for number in 0..page_count {
    invariant 0 <= start <= text.size and joined(pages, reader.owner, number) == text.bytes[..start]
    invariant number < page_count or start == text.size
    invariant every id: Text, n: Int {
      id == reader.owner or pages.row((id, n)) == (old pages).row((id, n))
    }

    spec before = pages
    end = if number + 1 < page_count { cuts[number + 1] } else { text.size }
    words = text[start..end]
    if page(pages, reader, number) != words {
      pages.put((reader.owner, number), Private<Text>(reader.owner, words))
    }

    proof same_pages(before, pages, reader.owner, number)
    start = end
  }

  prove every id: Text {
    id == reader.owner or stored_text(pages, id) == stored_text(old pages, id)
  } by {
    same_pages(old pages, pages, id, page_count)
  }
}

// Texts that have the same pages are the same.
proof fn same_pages(a: Pages, b: Pages, id: Str, count: Int) {
  claim if (every number in 0..count { a.row((id, number)) == b.row((id, number)) }) {
    joined(a, id, count) == joined(b, id, count)
  }

  if count > 0 { same_pages(a, b, id, count - 1) }
}

fn page(pages: Pages, reader: Reader, number: Int) -> Text {
  stored = pages.get((reader.owner, number)) else return ""
  stored.read(reader) else panic("a row is owned by the manuscript in its key")
}
