# Notes

## Rules that must always hold
1. My query keeps pointing at the same words, however the passages before it grow or shrink.
2. Words that I marked stet, and wording that I accepted, are never changed by another edit, even
   when requests arrive together.
3. An edit that's refused changes nothing: the text is as it was, and the query is still open.
4. My text and its revision change only when I accept an offer, so never when a query is raised or a
   stet is marked. Exactly the wording of the very offer that I accepted then takes the place of
   exactly the queried words, even when requests arrive together.
5. A typesetter never gets the text while a query is unresolved, and can get it once none is.
6. Only the book's author settles a query or marks a stet, except that the editor who raised a query
   may withdraw it until the author has replied to it. A query is settled once.
7. Only the book's editors raise queries, only they and its author reply, and nobody outside its team
   sees any of it.
8. What the service said it saved is still there after a crash, and a reply that it took is never
   changed or lost.
9. The service never says yes while ignoring something that I sent with an accept or a reject. Nor does
   any route for manuscripts ignore a name in my query string, or my `from`.
10. While a join code is set, nobody gets an account without it.
11. An edit that I accept in another part of the book never costs my editor a query, or me a stet, even
    when the requests arrive together. But a query or a stet from an earlier revision gets
    `stale_revision` if an edit since then changed its own words or inserted at its very place, even if
    it was a deletion that brought the insertion there.
12. If I say which entry I last read, I never settle a query that has a later one, even when requests
    arrive together.
13. A write that's retried under its key within seven days is done once, even across a restart.

## Other rules

### Accounts and teams
- The join code is checked before the name or the password is judged. A `code` that isn't text counts
  as a wrong one.
- A token lasts 30 days. Someone has up to 20, and another login ends the least recently used.
- Someone has one role on a manuscript. The author can't be replaced, removed or given another.
- Those who are chosen for a team aren't asked, and can't leave.
- An older account whose name is an email address can log in and be an author, but can't be put on
  another's team. Its owner has to sign up under another name for that.
- A dismissed editor's queries and replies stay, and the queries still have to be settled. If they're
  made an editor again, they can withdraw their own again.
- Answers and accounts can't be deleted.

### Queries and stets
- A suggestion has to differ from the words that it quotes, and a stet can't be empty.
- A query or a stet from an earlier revision ends up where it would be if it had been sent then.
- A quote that its revision didn't have gets `wrong_quote` even if an edit has since changed that place,
  or put those very words there.
- Text may be inserted at a stet's edges, even within a word. Marking the same span again changes
  nothing.
- A query may be raised on a stet span or on accepted wording. It can't be accepted, and its replies
  can only be notes.
- An edit that reaches across the place of an accepted deletion overlaps that deletion.
- Two open suggestions to insert at the same place are rivals, even if it was a deletion that brought
  them together. Once one is accepted the other is refused, and the editor can raise it again.
- An edit that overlaps both a stet and an accepted edit is refused as `overlaps_stet`.

### Replying and settling
- A reply is judged in this order: wording that's the same as the quote, `already_settled`, a
  conflict, `too_many_replies`. A field that's null counts as left out.
- The query as raised isn't one of the editors' 20 replies, and a refused reply doesn't count.
- An offer may repeat an earlier one's wording, and is still a new offer. Whether it would make the
  text too long is only judged when it's accepted.
- Any integer but the latest offer's number is a stale `offer`. Null, or anything else, gets 400.
- A `last_reply` that's negative or too high is stale, and one that doesn't fit in 64 bits gets 400.
  The author's own replies count as entries.
- Another editor's replies don't stop a query from being withdrawn.

### Retries, query strings and lists
- Someone who is no longer an editor is refused even if they repeat an earlier request to raise,
  reply to or withdraw a query under its `idempotency-key`.
- A key that's sent again with another method, path or body gets 409 `key_reused`. A refusal doesn't
  use up its key, so that request is judged afresh when it's retried.
- Someone has up to 700,000 keys at once, which is 100,000 a day, and another gets 429.
- A name in a query string is matched exactly, once it's percent-decoded, and the first unknown one is
  reported. It's judged after the body and the values of known names, and before the caller's role.
- Each member's list of manuscripts is a list of its own, and a book's list of queries is one list for
  its whole team. A `from` is judged after the caller's role. It never expires and isn't secret: one
  that's built just as the service would build it is taken, and the page begins where it says.
