# Notes

## Rules that must always hold
1. My query keeps pointing at the same words, however the passages before it grow or shrink.
2. Words that I marked stet, and wording that I accepted, are never changed by another edit, even
   when requests arrive together.
3. An edit that's refused changes nothing: the text is as it was, and the query is still open.
4. Accepting an edit puts exactly the suggested wording in place of exactly the queried words.
   Nothing else changes my text.
5. A typesetter never gets the text while a query is unresolved, and can get it once none is.
6. Only the book's author settles a query or marks a stet, and a query is settled once. Only its
   editors raise queries, and nobody outside its team sees any of it.
7. What the service said it saved is still there after a crash.
8. If I send something with an accept or a reject, the service never says yes while ignoring it.
9. While a join code is set, nobody gets an account without it.

## Other rules
- A manuscript with no queries can be collected at once.
- Whoever uploads a manuscript is its author, and alone chooses its team. Those who are chosen aren't
  asked, and can't leave.
- A stet can't be lifted. Text may be inserted at its edges, even within a word.
- Two open suggestions to insert at the same place are rivals, even if it was a deletion that brought
  them together. Once one is accepted the other is refused, and the editor can raise it again.
- Accepted wording can't be corrected, even by a query that's raised later. An edit that reaches
  across the place of an accepted deletion overlaps that deletion.
- An edit that overlaps both a stet and an accepted edit is refused as `overlaps_stet`.
- A query may be raised on a stet span or on accepted wording. It can only be rejected or answered.
- Marking a stet doesn't settle the queries on its words. Marking the same span again changes nothing.
- A suggestion has to differ from the words that it quotes, and a stet can't be empty.
- There's no sign-in by email, and a password can't be changed or reset.
- The join code is compared exactly, and before the name or the password is judged. A `code` that
  isn't text counts as a wrong one. The code is never in a reply, the log or the saved data.
- A token lasts 30 days. Someone has up to 20, and another login ends the least recently used.
- Someone has one role on a manuscript. The author can't be replaced, removed or given another.
- An older account whose name is an email address can log in and be an author, but can't be put on
  another's team. Its owner has to sign up under another name for that.
- A dismissed editor's queries stay, and still have to be settled.
- Someone who is no longer an editor is refused even if they repeat an earlier request to raise a
  query under its `idempotency-key`.
- Queries, answers, manuscripts and accounts can't be withdrawn or deleted.
