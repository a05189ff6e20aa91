# Notes

## Rules that must always hold
1. My query keeps pointing at the same words, however the passages before it grow or shrink.
2. Words that I marked stet, and wording that I accepted, are never changed by another edit, even
   when requests arrive together.
3. An edit that's refused changes nothing: the text is as it was, and the query is still open.
4. Accepting an edit puts exactly the offer's wording in place of exactly the queried words.
   Nothing else changes my text.
5. A typesetter never gets the text while a query is unresolved, and can get it once none is.
6. Only the book's author settles a query or marks a stet, except that the editor who raised a query
   may withdraw it. A query is settled once. Only the book's editors raise queries, only they and
   its author reply, and nobody outside its team sees any of it.
7. What the service said it saved is still there after a crash.
8. If I send something with an accept or a reject, the service never says yes while ignoring it.
9. While a join code is set, nobody gets an account without it.
10. Wording gets into my text only if I accepted that very offer, even when requests arrive together.
11. Once I've replied to a query, nobody but me can settle it.
12. A reply that was taken is never changed or lost.
13. An edit that I accept in another part of the book never costs my editor a query, or me a stet,
    even when the requests arrive together.
14. Raising a query or marking a stet never changes my text or its revision.
15. If I say which entry I last read, I never settle a query that has a later one, even when requests
    arrive together.
16. No route for manuscripts says yes while ignoring a name in my query string, or my `from`.
17. A write that's retried under its key within seven days is done once, even across a restart.
18. A query or a stet from an earlier revision gets `stale_revision` if an edit since then changed its
    own words or inserted at its very place. That includes an insertion that a deletion had brought to
    that place, which isn't "another part of the book" in rule 13.

## Other rules
- A manuscript with no queries can be collected at once.
- Whoever uploads a manuscript is its author, and alone chooses its team. Those who are chosen aren't
  asked, and can't leave.
- A stet can't be lifted. Text may be inserted at its edges, even within a word.
- Two open suggestions to insert at the same place are rivals, even if it was a deletion that brought
  them together. Once one is accepted the other is refused, and the editor can raise it again.
- A query or a stet from an earlier revision ends up where it would be if it had been sent then. An
  edit that only touches its edge counts as elsewhere.
- A quote is judged against the revision that it names. If it wasn't there, that's `wrong_quote`,
  even if an edit has since changed that place, or put those very words there.
- Accepted wording can't be corrected, even by a query that's raised later. An edit that reaches
  across the place of an accepted deletion overlaps that deletion.
- An edit that overlaps both a stet and an accepted edit is refused as `overlaps_stet`.
- A query may be raised on a stet span or on accepted wording. It can't be accepted, and its replies
  can only be notes.
- Marking a stet doesn't settle the queries on its words. Marking the same span again changes nothing.
- A suggestion has to differ from the words that it quotes, and a stet can't be empty.
- There's no sign-in by email, and a password can't be changed or reset.
- The join code is compared exactly, and before the name or the password is judged. A `code` that
  isn't text counts as a wrong one. The code is never in a reply, the log or the saved data.
- A token lasts 30 days. Someone has up to 20, and another login ends the least recently used.
- Someone has one role on a manuscript. The author can't be replaced, removed or given another.
- An older account whose name is an email address can log in and be an author, but can't be put on
  another's team. Its owner has to sign up under another name for that.
- A dismissed editor's queries and replies stay, and the queries still have to be settled. If they're
  made an editor again, they can withdraw their own again.
- Someone who is no longer an editor is refused even if they repeat an earlier request to raise,
  reply to or withdraw a query under its `idempotency-key`.
- A retry doesn't extend its key's seven days. Someone has up to 700,000 keys at once, which is 100,000
  a day, and another gets 429.
- A reply is judged in this order: wording that's the same as the quote, `already_settled`, a
  conflict, `too_many_replies`. A field that's null counts as left out.
- The query as raised isn't one of the editors' 20 replies, and a refused reply doesn't count.
- An offer may repeat an earlier one's wording, and is still a new offer. Whether it would make the
  text too long is only judged when it's accepted.
- Any integer but the latest offer's number is a stale `offer`. Null, or anything else, gets 400.
- Any integer but the latest entry's number is a stale `last_reply`, even a negative one or one that's
  too high. The author's own replies count as entries. One that doesn't fit in 64 bits gets 400.
- A name in a query string is matched exactly, once it's percent-decoded, and the first unknown one is
  reported. It's judged after the body and the values of known names, and before the caller's role.
- Each member's list of manuscripts is a list of its own, and a book's list of queries is one list for
  its whole team. A `from` is judged after the caller's role. It never expires and isn't secret: one
  that's built just as the service would build it is taken, and the page begins where it says.
- Another editor's replies don't stop a query from being withdrawn.
- Queries, replies, answers, manuscripts and accounts can't be deleted.
