import ./markup

fn span(start: Offset, end: Offset) -> Span { Span { start, end } }

// A text, and the edits that led to it.
data Draft { text: Prose, edits: List<Edit> = [] }

fn Draft.edited(self, start: Offset, end: Offset, wording: Prose) -> Draft {
  made = Edit { replaced: span(start, end), removed: @text[start..end], size: wording.size }
  Draft { text: "{@text[..start]}{wording}{@text[end..]}", edits: @edits + [made] }
}

fn Draft.find(self, start: Offset, quote: Str) -> Span { follow_quote(@text, @edits, start, quote) }

test "a quote follows the edits before it, and not those after it" {
  draft = Draft { text: "one two three" }.edited(8, 13, "3").edited(0, 3, "“1”")
  expect draft.find(4, "two") == span(8, 11)
  expect draft.find(3, " two ") == span(7, 12)
}

test "an edit may touch a quote or a place to insert, and stays outside it" {
  draft = Draft { text: "one two" }
  expect draft.edited(7, 7, ")").edited(4, 4, "(").find(4, "two") == span(5, 8)
  expect draft.edited(0, 3, "1").find(0, "") == span(0, 0)
  expect draft.edited(0, 3, "1").find(3, "") == span(1, 1)
}

test "a quote is stale once an edit has changed it, even if the same words are there now" {
  for (start, end) in [(4, 7), (3, 5), (6, 9), (5, 5), (0, 13)] {
    draft = Draft { text: "one two three" }.edited(start, end, each("2", "two two"))
    expect draft.find(4, "two") fails :stale_revision
  }
}

test "a place to insert is stale once an edit has covered it or inserted there" {
  draft = Draft { text: "one two" }
  expect draft.edited(0, 3, each("", "1")).find(1, "") fails :stale_revision
  expect draft.edited(3, 3, ",").find(3, "") fails :stale_revision
  expect draft.edited(3, 7, "").edited(3, 3, "!").find(7, "") fails :stale_revision
}

test "a place that the old text didn't have is a wrong quote, however far out it is" {
  draft = Draft { text: "a é" }.edited(0, 1, "a longer")
  expect draft.find(each(3, 5, 4_000_000), "") fails :wrong_quote
  expect draft.find(4_000_000, "é") fails :wrong_quote
}

test "a miscount is a wrong quote, even if it runs into words that were edited" {
  draft = Draft { text: "one twö three" }.edited(4, 8, "2").edited(0, 1, "O")
  expect draft.find(0, "one twö three") fails :stale_revision
  expect draft.find(
    0,
    each("ine twö three", "one-twö three", "one twä three", "one twö threx"),
  ) fails :wrong_quote
  expect draft.find(each(7, 8), "three") fails :wrong_quote
  expect draft.find(4, "2") fails :wrong_quote
  expect draft.find(7, "") fails :wrong_quote
}

// A slow model. It keeps every revision whole, and raises a query on every span of each at once,
// so that it can say what became of one that was sent in time.
data Archive {
  text: Prose,
  markup: markup.Markup = markup.Markup(),
  edits: List<Edit> = [],
  copies: List<Prose> = [],
  prompt: Map<(Int, Int, Int), Int> = Map(),  // a query's index, by its revision, start and end
}

fn every_span(text: Prose) -> List<Span> {
  var found = List<Span>()
  for start in 0..=text.size {
    for end in start..=text.size {
      if text.slice(start, end) is not none { found.push(span(start, end)) }
    }
  }

  found
}

fn Archive.keep_copy(edit self) {
  for each_span in every_span(@text) {
    @prompt[(@copies.size, each_span.start, each_span.end)] = @markup.raise(each_span)
  }

  @copies.push(@text)
}

type Choice = Int where 0 <= it <= 99
type Wording = Int where 0 <= it <= 3

const wordings: List<Prose> = ["", "a", "è", "ab"]

// Accepts an edit to one of the text's spans, unless that has a conflict.
fn Archive.revise(edit self, choice: Choice, wording: Wording) {
  short = every_span(@text).filter(one => one.end - one.start <= 3)
  index = @markup.raise(short[choice % short.size])
  made = @markup.accept(edit @text, index, wordings[wording]) catch :overlaps_edit { return }
  @edits.push(made)
  @keep_copy()
}

// Sends every quote of one revision from every start.
fn Archive.check(self, revision: Int) {
  (copy_read, since) = (@copies[revision], @edits[revision..])
  for quoted in every_span(copy_read) {
    quote = copy_read[quoted.start..quoted.end]
    for start in 0..=copy_read.size + 1 {
      if copy_read.slice(start, start + quote.size) != quote {
        expect follow_quote(@text, since, start, quote) fails :wrong_quote
        continue
      }

      mark = @markup.marks[@prompt[(revision, start, start + quote.size)]]
      if mark.is_overtaken {
        expect follow_quote(@text, since, start, quote) fails :stale_revision
      } else {
        expect follow_quote(@text, since, start, quote) == mark.span
      }
    }
  }
}

fn compare(steps: [(Choice, Wording)]) {
  var archive = Archive { text: "aéaab" }
  archive.keep_copy()
  for (choice, wording) in steps { archive.revise(choice, wording) }
  for revision in 0..archive.copies.size { archive.check(revision) }
}

test "a late query ends up where a prompt one did" (steps: [(Choice, Wording); 6]) {
  compare(steps)
}

test "after every two edits, a late query ends up where a prompt one did" {
  for code in 0..(20 * 3).pow(2) {
    compare([(code % 20, code / 20 % 3), (code / 60 % 20, code / 1_200)])
  }
}
