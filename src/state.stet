// The stored data, and the rules that every change to it has to pass.
part state/terms, state/revision_lemmas

import server/private_rows { Private }
import server/saved_state { Tx }
import server/store
import ./history { Edit, is_elsewhere, place_of, shifted }
import ./markup { follows_edit, has_conflict, Markup }
import ./pages { Pages, stored_text }
import ./spans { has_quote, reads, same_words }
import ./threads { Entry, Thread }

pub const max_manuscripts_per_author = 200

pub type Title = Text where not it.is_blank() and it.size <= 1_000, "must have 1 to 1,000 bytes"
pub type Remark = Text where not it.is_blank() and it.size <= 4_000, "must have 1 to 4,000 bytes"
pub type Words = Text where it.size <= 10_000

// What an editor wrote. Its place and status are in the manuscript's Markup. `raised_by` is a name.
pub data Query { quote: Words, question: Remark, wording: Words?, raised_by: Text }

pub type Role = author | editor | typesetter

// One member's place on one manuscript's team.
pub data Seat { role: Role }

pub data SeatIndexes { member: store.Index<Text>, author: store.Index<Text> }

pub SeatIndexes is store.Indexes<(Text, Text), Seat> {
  fn add_keys(edit self, key: (Text, Text), seat: Seat) {
    @member.add(key.1)
    if seat.role is :author { @author.add(key.1) }
  }
}

// Keys begin with a manuscript's id. That id is also the owner of each `Private` row, so such a row
// can only be read through src/access.stet.
pub type State {
  pub titles: store.Table<Text, Private<Title>> = store.Table(),
  pub pages: Pages = store.Table(),
  pub markups: store.Table<Text, Private<Markup>> = store.Table(),
  // By manuscript and number.
  pub queries: store.Table<(Text, Int), Private<Query>> = store.Table(),
  pub answers: store.Table<(Text, Int), Private<Remark>> = store.Table(),
  // A query has no row here until it has a reply.
  pub threads: store.Table<(Text, Int), Private<Thread>> = store.Table(),
  // By manuscript and the revision that was edited. An older book may lack its first ones.
  pub edits: store.Table<(Text, Int), Private<Edit>> = store.Table(),
  // By manuscript and member.
  pub seats: store.Table<(Text, Text), Seat, store.InMemory, SeatIndexes> = store.Table(),
}

pub State is store.Tables

pub const database = saved_state.Database<State>.new()

pub fn State.role(self, manuscript: Str, member: Str) -> Role? {
  @seats.get((manuscript, member))?.role
}

pub State is saved_state.Stored {
  keeps_members = true

  fn rules(before: State, after: State, edit tx: Tx) {
    // A new table won't compile until it's listed here.
    State { titles, pages, markups, queries, answers, threads, edits, seats } = after

    titles_are_fixed = titles.all_old_rows(before.titles, _ => false)
    kept_titles_are_fixed = tx.keeps_rule("a title never changes", titles_are_fixed)
    proved require kept_titles_are_fixed

    author_is_uploader = seats.all_changes(before.seats, ((id, member), was, now) => {
      is_upload = not before.titles.has(id) and member == tx.user_id
      was?.role != :author and (now?.role != :author or is_upload)
    })

    kept_author_is_uploader =
      tx.keeps_rule("a manuscript's author is whoever uploaded it, for good", author_is_uploader)
    proved require kept_author_is_uploader

    author_chooses_team =
      seats.all_changes(before.seats, ((id, _), _, _) => { after.role(id, tx.user_id) == :author })

    kept_author_chooses_team =
      tx.keeps_rule("only its author chooses a manuscript's team", author_chooses_team)
    proved require kept_author_chooses_team

    editors_raise = queries.all_changes(before.queries, ((id, _), was, _) => {
      was is none and before.role(id, tx.user_id) == :editor
    })

    kept_editors_raise =
      tx.keeps_rule("only an editor raises a query, and its words never change", editors_raise)
    proved require kept_editors_raise

    author_answers = answers.all_changes(before.answers, ((id, _), was, _) => {
      was is none and before.role(id, tx.user_id) == :author
    })

    kept_author_answers =
      tx.keeps_rule("only the author answers a query, and the answer never changes", author_answers)
    proved require kept_author_answers

    replies_are_kept = threads.all_changes(before.threads, ((id, _), was, now) => {
      compare_threads(id, was, now, keeps_replies)
    })

    kept_replies_are_kept = tx.keeps_rule("a reply is never changed or lost", replies_are_kept)
    proved require kept_replies_are_kept

    team_replies = threads.all_changes(before.threads, ((id, number), was, now) => {
      role = before.role(id, tx.user_id)
      is_open(before, id, number)
        and compare_threads(id, was, now, (earlier, later) => adds_only_for(role, earlier, later))
    })

    kept_team_replies = tx.keeps_rule(
      "the author and editors reply for their own side, to open queries",
      team_replies,
    )
    proved require kept_team_replies

    settled_once = markups.all_changes(before.markups, (id, was, now) => {
      compare_markups(id, was, now, keeps_settlements)
    })

    kept_settled_once =
      tx.keeps_rule("no query or stet is dropped, and a query is settled once", settled_once)
    proved require kept_settled_once

    author_settles = markups.all_changes(before.markups, (id, was, now) => {
      before.role(id, tx.user_id) == :author or compare_markups(id, was, now, at_most_withdraws)
    })

    kept_author_settles =
      tx.keeps_rule("only the author accepts, rejects, answers or marks a stet", author_settles)
    proved require kept_author_settles

    name = tx.members.get(tx.user_id)?.name
    raiser_withdraws = markups.all_changes(before.markups, (id, was, now) => {
      editor = if before.role(id, tx.user_id) == :editor { name } else { none }
      compare_markups(
        id,
        was,
        now,
        (earlier, later) => withdraws_only_own(before, id, editor, earlier, later),
      )
    })

    kept_raiser_withdraws =
      tx.keeps_rule("only the editor who raised a query withdraws it", raiser_withdraws)
    proved require kept_raiser_withdraws

    author_keeps_say = markups.all_changes(before.markups, (id, was, now) => {
      before.role(id, tx.user_id) == :author
        or compare_markups(
          id,
          was,
          now,
          (earlier, later) => settles_none_replied_to(after, id, earlier, later),
        )
    })

    kept_author_keeps_say =
      tx.keeps_rule("once the author has replied, nobody else settles a query", author_keeps_say)
    proved require kept_author_keeps_say

    text_follows_edits = pages.all_changes(before.pages, ((id, _), _, _) => {
      not before.markups.has(id)
        or compare_markups(id, before.markups.get(id), markups.get(id), accepts_an_edit)
    })

    kept_text_follows_edits =
      tx.keeps_rule("a text changes only when an edit is accepted", text_follows_edits)
    proved require kept_text_follows_edits

    revision_counts_edits = markups.all_changes(before.markups, (id, was, now) => {
      compare_markups(id, was, now, counts_edits)
    })

    kept_revision_counts_edits =
      tx.keeps_rule("the revision goes up exactly when an edit is accepted", revision_counts_edits)
    proved require kept_revision_counts_edits

    history_is_kept = edits.all_changes(before.edits, ((id, revision), was, _) => {
      was is none
        and compare_markups(
          id,
          before.markups.get(id),
          markups.get(id),
          (earlier, later) => earlier.revision == revision and later.revision > revision,
        )
    })

    kept_history_is_kept =
      tx.keeps_rule("an edit is recorded as it's accepted, and never changed", history_is_kept)
    proved require kept_history_is_kept

    spans_follow_edits = markups.all_changes(before.markups, (id, was, now) => {
      compare_markups(id, was, now, accepts_an_edit) or compare_markups(id, was, now, moves_nothing)
    })

    kept_spans_follow_edits =
      tx.keeps_rule("only an accepted edit moves a span or overtakes a query", spans_follow_edits)
    proved require kept_spans_follow_edits

    queries_start_open = markups.all_changes(before.markups, (id, was, now) => {
      compare_markups(id, was, now, adds_only_open_marks)
    })

    kept_queries_start_open =
      tx.keeps_rule("a new query is open, and isn't overtaken", queries_start_open)
    proved require kept_queries_start_open

    // These would read too much to run at every change, so they're only proved.
    if not tx.skips_proof {
      proved require every id: Text { keeps_protected_words(before, after, id) }
      proved require every id: Text, index: Int { saves_exact_edit(before, after, id, index) }
      proved require if before.queries_have_their_words() { after.queries_have_their_words() }
      proved require if before.marks_have_queries() { after.marks_have_queries() }
    }
  }
}

// Tests a change to one manuscript's row in `markups`. A new row is compared with an empty markup,
// and a row that's removed never passes.
fn compare_markups(
  id: Str,
  was: Private<Markup>?,
  now: Private<Markup>?,
  rule: fn(Markup, Markup) -> Bool,
) -> Bool {
  reader = private_rows.read_as(id)
  after = now?.read(reader) else return false
  rule(was?.read(reader) else Markup(), after)
}

// Tests a change to one query's row in `threads`, as `compare_markups` does.
fn compare_threads(
  id: Str,
  was: Private<Thread>?,
  now: Private<Thread>?,
  rule: fn(Thread, Thread) -> Bool,
) -> Bool {
  reader = private_rows.read_as(id)
  after = now?.read(reader) else return false
  rule(was?.read(reader) else Thread(), after)
}

fn keeps_replies(before: Thread, after: Thread) -> Bool {
  before.replies.size <= after.replies.size
    and every index, reply in before.replies { after.replies[index] == reply }
}

fn adds_only_for(role: Role?, before: Thread, after: Thread) -> Bool {
  every index, reply in after.replies {
    index < before.replies.size or match reply.side {
      :author => role == :author
      :editor => role == :editor
    }
  }
}

fn is_open(state: State, id: Str, number: Int) -> Bool {
  markup = state.markups.get(id)?.read(private_rows.read_as(id)) else return false
  1 <= number <= markup.marks.size and markup.marks[number - 1].status is :open
}

fn withdraws_only_own(state: State, id: Str, editor: Text?, before: Markup, after: Markup) -> Bool {
  every index, mark in before.marks {
    mark.status is not :open
      or after.marks.get(index)?.status != :withdrawn
      or is_raised_by(state, id, index + 1, editor)
  }
}

fn is_raised_by(state: State, id: Str, number: Int, name: Text?) -> Bool {
  query = state.queries.get((id, number))?.read(private_rows.read_as(id)) else return false
  name == query.raised_by
}

fn settles_none_replied_to(state: State, id: Str, before: Markup, after: Markup) -> Bool {
  every index, mark in before.marks {
    after.marks.get(index)?.status == mark.status or not has_author_reply(state, id, index + 1)
  }
}

fn has_author_reply(state: State, id: Str, number: Int) -> Bool {
  thread = state.threads.get((id, number))?.read(private_rows.read_as(id)) else return false
  thread.replies.any(reply => reply.side is :author)
}

fn keeps_settlements(before: Markup, after: Markup) -> Bool {
  before.stets.size <= after.stets.size
    and before.marks.size <= after.marks.size
    and every index, mark in before.marks {
      mark.status is :open or after.marks[index].status == mark.status
    }
}

fn at_most_withdraws(before: Markup, after: Markup) -> Bool {
  after.stets == before.stets and every index, mark in after.marks {
    mark.status is :withdrawn or mark.status == (before.marks.get(index)?.status else :open)
  }
}

fn accepts_an_edit(before: Markup, after: Markup) -> Bool {
  any index, mark in before.marks {
    mark.status is :open and after.marks.get(index)?.status == :accepted
  }
}

fn counts_edits(before: Markup, after: Markup) -> Bool {
  i128(after.revision) - i128(before.revision) == if accepts_an_edit(before, after) { 1 } else { 0 }
}

fn moves_nothing(before: Markup, after: Markup) -> Bool {
  (every index, stet in before.stets { after.stets.get(index) == stet })
    and every index, mark in before.marks {
      after.marks.get(index) is some(now)
        and now.span == mark.span
        and now.is_overtaken == mark.is_overtaken
    }
}

fn adds_only_open_marks(before: Markup, after: Markup) -> Bool {
  every index, mark in after.marks {
    index < before.marks.size or (mark.status is :open and not mark.is_overtaken)
  }
}

// A manuscript's stet words and accepted wording are the same after a change as before it.
spec fn keeps_protected_words(before: State, after: State, id: Str) -> Bool {
  was = before.markup(id) else return true
  now = after.markup(id) else return false
  (old_text, new_text) = (stored_text(before.pages, id), stored_text(after.pages, id))
  was.stets.size <= now.stets.size
    and was.marks.size <= now.marks.size
    and (every i, stet in was.stets { same_words(old_text, stet, new_text, now.stets[i]) })
    and every i, mark in was.marks {
      if mark.status is :accepted { same_words(old_text, mark.span, new_text, now.marks[i].span) }
    }
}

// If a change accepts this query, it saves just what the latest offer makes of the text and the
// markup, and a true record of that edit.
spec fn saves_exact_edit(before: State, after: State, id: Str, index: Int) -> Bool {
  was = before.markup(id) else return true
  now = after.markup(id) else return false
  target = was.marks.get(index) else return true
  if target.status is not :open or now.marks.get(index)?.status != :accepted { return true }

  if before.query(id, index + 1) is none { return false }
  wording = before.wording(id, index + 1) else return false
  (old_text, edited) = (stored_text(before.pages, id), target.span)
  edited.end <= old_text.size
    and stored_text(after.pages, id)
      == old_text[..edited.start] + wording.bytes + old_text[edited.end..]
    and not has_conflict(was, index)
    and follows_edit(was, now, index, wording.size)
    and after.edit_to(id, was.revision) is some(made)
    and (made.replaced, made.size) == (edited, wording.size)
    and has_quote(old_text, edited.start, made.removed.bytes)
    and made.removed.size == edited.end - edited.start
    and has_quote(stored_text(after.pages, id), edited.start, wording.bytes)
}

// An accepted query's span holds its latest offer. Any other's holds the words that its editor
// quoted, unless an edit has overtaken it.
spec fn State.query_has_its_words(self, id: Str, number: Int) -> Bool {
  stored = @queries.row((id, number)) else return true
  query = stored.read(private_rows.read_as(id)) else return false
  mark = @markup(id)?.marks.get(number - 1) else return false
  text = stored_text(@pages, id)
  if mark.status is :accepted {
    @wording(id, number) is some(wording) and reads(text, mark.span, wording.bytes)
  } else {
    mark.is_overtaken or reads(text, mark.span, query.quote.bytes)
  }
}

spec fn State.queries_have_their_words(self) -> Bool {
  every id: Text, number: Int { @query_has_its_words(id, number) }
}

// An open mark holds typesetters back, and without a query nobody could settle it.
spec fn State.marks_have_queries(self) -> Bool {
  every id: Text, number: Int {
    if @markup(id) is some(saved) and 1 <= number <= saved.marks.size {
      @query(id, number) is not none
    }
  }
}

pub proof fn new_state_is_valid() {
  claim State {}.queries_have_their_words() and State {}.marks_have_queries()
}
