// Compares the markup with a model that has no offsets to shift. In the model each letter has an
// identity, and a query or a stet just remembers its letters.
import ./history
import ./markup { Markup }
import ./spans { Offset, Prose, Span }

// Besides its letters, the model's text has the places where a query would insert, and the seams
// where words were deleted.
type Cell = letter(Int) | place(Int) | seam

data Question { letters: List<Cell>, is_open: Bool = true }

data Model {
  cells: List<Cell> = [],
  alphabet: List<Char> = [],  // by a letter's identity
  questions: List<Question> = [],
  stets: List<List<Cell>> = [],
  wordings: List<List<Cell>> = [],
}

fn Model.new_letters(edit self, text: Str) -> List<Cell> {
  first = @alphabet.size
  @alphabet.extend(text.char_list())
  List.filled_by(@alphabet.size - first, i => Cell.letter(first + i))
}

fn Model.spell(self, cells: [Cell]) -> Text {
  var text = ""
  for cell in cells {
    if cell is :letter(id) { text.push_char(@alphabet[id]) }
  }

  text
}

fn only_letters(cells: [Cell]) -> List<Cell> { cells.filter(cell => cell is :letter(_)) }

// Returns the first cell of a query and the one after its last, or none if an edit has changed it.
fn Model.extent(self, index: Int) -> (Int, Int)? {
  letters = @questions[index].letters
  first = try @cells.find(letters.first() else :place(index))
  last = try @cells.find(letters.last() else :place(index))
  if only_letters(@cells[first..last + 1]) == letters { (first, last + 1) } else { none }
}

// Whether these cells share a letter with `group`, or lie between two of its letters.
fn Model.cuts_into(self, from: Int, to: Int, group: [Cell]) -> Bool {
  group.any(cell => @cells[from..to].has(cell))
    or (group.any(cell => @cells[..from].has(cell)) and group.any(cell => @cells[to..].has(cell)))
}

// Returns whether the edit was accepted.
fn Model.accept(edit self, index: Int, wording: Str) -> Bool {
  if not @questions[index].is_open { return false }
  (from, to) = @extent(index) else return false
  if @cells[from..to].has(:seam) { return false }
  if (@stets + @wordings).any(group => @cuts_into(from, to, group)) { return false }

  // An insertion uses up every place between the same two letters.
  var start = from, end = to
  if @questions[index].letters.is_empty() {
    while start > 0 and @cells[start - 1] is not :letter(_) { start -= 1 }
    while end < @cells.size and @cells[end] is not :letter(_) { end += 1 }
  }

  letters = @new_letters(wording)
  added: List<Cell> = if letters.is_empty() { [:seam] } else { letters }
  @cells = (copy @cells[..start]) + added + (copy @cells[end..])
  @wordings.push(letters)
  @questions[index].is_open = false
  true
}

type Few = Int where 0 <= it <= 3
type Position = Int where 0 <= it <= 12
type Step = raise(Position, Few) | stet(Position, Few) | accept(Position, Few) | reject(Position)

const wordings: List<Prose> = ["", "x", "ÿz", "🐋🐋🐋"]

data Pair { model: Model, text: Prose, markup: Markup }

// Returns some of the letters that the text now has, and their span.
fn Pair.pick(self, position: Position, count: Few) -> (List<Cell>, Span) {
  letters = only_letters(@model.cells)
  from = position % (letters.size + 1)
  picked = copy letters[from..].first_items(count)
  start: Offset = @model.spell(letters[..from]).size
  (picked, history.follow_quote(@text, [], start, @model.spell(picked)))
}

fn Pair.take_step(edit self, step: Step) {
  count = @model.questions.size
  match step {
    :raise(position, size) => {
      (letters, span) = @pick(position, size)
      expect @markup.raise(span) == count
      if letters.is_empty() {
        var at = 0
        while @model.spell(@model.cells[..at]).size < span.start { at += 1 }
        @model.cells.insert(at, :place(count))
      }

      @model.questions.push(Question { letters })
    }
    :stet(position, size) => {
      (letters, span) = @pick(position, size)
      if letters.is_empty() or @model.stets.has(letters) { return }
      @markup.mark_stet(span)
      @model.stets.push(letters)
    }
    :accept(number, choice) => if count > 0 { @accept(number % count, wordings[choice]) }
    :reject(number) => if count > 0 and @model.questions[number % count].is_open {
      @markup.close(number % count, :rejected)
      @model.questions[number % count].is_open = false
    }
  }
}

fn Pair.accept(edit self, index: Int, wording: Prose) {
  // The route refuses a suggestion to replace nothing with nothing.
  if wording.is_empty() and @model.questions[index].letters.is_empty() { return }
  if @model.accept(index, wording) {
    _ = @markup.accept(edit @text, index, wording)
  } else {
    expect @markup.accept(edit @text, index, wording) fails :already_settled | :overlaps_stet
      | :overlaps_edit
  }
}

fn Pair.check(self) {
  expect @text == @model.spell(@model.cells)
  expect @markup.open_count() == @model.questions.count(question => question.is_open)
  for index, question in @model.questions {
    if question.is_open and @model.extent(index) is some((from, to)) {
      expect @markup.marks[index].span == @span_of(from, to)
    }
  }

  for index, letters in @model.stets {
    from = @model.cells.find(letters[0]) else panic("a stet's letter is gone")
    last = @model.cells.find(letters[letters.size - 1]) else panic("a stet's letter is gone")
    expect only_letters(@model.cells[from..last + 1]) == letters
    expect @markup.stets[index] == @span_of(from, last + 1)
  }
}

fn Pair.span_of(self, from: Int, to: Int) -> Span {
  Span {
    start: @model.spell(@model.cells[..from]).size,
    end: @model.spell(@model.cells[..to]).size,
  }
}

fn compare(steps: [Step]) {
  var pair = Pair { model: Model {}, text: "aé“aab", markup: Markup() }
  pair.model.cells = pair.model.new_letters(pair.text)
  for step in steps {
    pair.take_step(step)
    pair.check()
  }
}

test "the markup agrees with the model" (steps: List<Step>) { compare(steps) }

test "the markup agrees with the model on every three nearby queries, accepted in turn" {
  for code in 0..(4 * 3 * 2).pow(3) {
    var raises = List<Step>(), accepts = List<Step>(), rest = code
    for number in 0..3 {
      raises.push(:raise(rest % 4, rest / 4 % 3))
      accepts.push(:accept(number, rest / 12 % 2 * 2))
      rest /= 24
    }

    compare(raises + accepts)
  }
}
