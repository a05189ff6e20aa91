// The rules that every change to the stored data has to pass. Each group has its own file.
part of state

pub State is saved_state.Stored {
  keeps_members = true

  // `keeps_rule` refuses a change that breaks a rule, and `proved require` has the prover show that
  // no route could make one. That only works here, so the two lines can't move into a helper.
  fn rules(before: State, after: State, edit tx: Tx) {
    // A new table won't compile until it's listed here, so that its rules aren't forgotten.
    State {
      titles: _,
      pages: _,
      markups: _,
      queries: _,
      answers: _,
      threads: _,
      edits: _,
      seats: _,
    } = after

    // The title and the team, in team_rules.stet.
    var holds = tx.keeps_rule("a title never changes", titles_are_fixed(before, after))
    proved require holds

    holds = tx.keeps_rule(
      "a manuscript's author is whoever uploaded it, for good",
      author_is_uploader(before, after, tx),
    )
    proved require holds

    holds = tx.keeps_rule(
      "only its author chooses a manuscript's team",
      author_chooses_team(before, after, tx),
    )
    proved require holds

    // What's said on a query, in thread_rules.stet.
    holds = tx.keeps_rule(
      "only an editor raises a query, and its words never change",
      editors_raise(before, after, tx),
    )
    proved require holds

    holds = tx.keeps_rule(
      "only the author answers a query, and the answer never changes",
      author_answers(before, after, tx),
    )
    proved require holds

    holds = tx.keeps_rule("a reply is never changed or lost", replies_are_fixed(before, after))
    proved require holds

    holds = tx.keeps_rule(
      "the author and editors reply for their own side, to open queries",
      sides_reply_for_themselves(before, after, tx),
    )
    proved require holds

    // Settlements and stets, in settling_rules.stet.
    holds = tx.keeps_rule(
      "no query or stet is dropped, and a query is settled once",
      settlements_are_final(before, after),
    )
    proved require holds

    holds = tx.keeps_rule(
      "only the author accepts, rejects, answers or marks a stet",
      author_settles(before, after, tx),
    )
    proved require holds

    holds = tx.keeps_rule(
      "only the editor who raised a query withdraws it",
      raiser_withdraws(before, after, tx),
    )
    proved require holds

    holds = tx.keeps_rule(
      "once the author has replied, nobody else settles a query",
      author_keeps_say(before, after, tx),
    )
    proved require holds

    // What only an accepted edit may do, in edit_rules.stet.
    holds = tx.keeps_rule(
      "a text changes only when an edit is accepted",
      text_follows_edits(before, after),
    )
    proved require holds

    holds = tx.keeps_rule(
      "the revision goes up exactly when an edit is accepted",
      revision_counts_edits(before, after),
    )
    proved require holds

    holds = tx.keeps_rule(
      "an edit is recorded as it's accepted, and never changed",
      history_is_fixed(before, after),
    )
    proved require holds

    holds = tx.keeps_rule(
      "only an accepted edit moves a span or overtakes a query",
      spans_follow_edits(before, after),
    )
    proved require holds

    holds =
      tx.keeps_rule("a new query is open, and isn't overtaken", queries_start_open(before, after))
    proved require holds

    // The words that each span holds, in word_rules.stet. These are only proved, and never run.
    if not tx.skips_proof {
      proved require every id: Text { keeps_protected_words(before, after, id) }
      proved require every id: Text, index: Int { saves_exact_edit(before, after, id, index) }
      proved require if before.queries_have_their_words() { after.queries_have_their_words() }
      proved require if before.marks_have_queries() { after.marks_have_queries() }
    }
  }
}

trait StartsEmpty { empty() -> Self }

Markup is StartsEmpty {
  fn empty() -> Markup { Markup() }
}

Thread is StartsEmpty {
  fn empty() -> Thread { Thread() }
}

// Tests a change to one of a manuscript's rows. A new row is compared with an empty one, and a row
// that's removed never passes.
fn compare_rows<Row: StartsEmpty + Copy + Owned>(
  id: Str,
  was: Private<Row>?,
  now: Private<Row>?,
  rule: fn(Row, Row) -> Bool,
) -> Bool {
  reader = private_rows.read_as(id)
  after = now?.read(reader) else return false
  rule(was?.read(reader) else Row.empty(), after)
}
