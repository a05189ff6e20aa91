# Notes

## Open questions
- Should sign-up be open to anyone? One stranger can fill the server's memory, since the limits let
  an author store 800 MB of text and far more in queries, and nothing can be deleted. Everyone's
  uploads and answers then get 507, so a question without wording holds its book back until the
  server has more memory. Nothing limits a member's rate of requests either. The alternatives are
  invitations, or a quota in bytes and a way to delete a book.
- Should a manuscript that nobody has queried yet be held back? It has zero unresolved queries, so a
  typesetter can get it at once. An author who wants it edited first adds the typesetter later.
- Can a stet be lifted? The spec says that the span must stay as written, so here it can't. Text can
  still be inserted at its edges, even within a word, so a stet "cafe" can become "decafé".
- Who puts people on a book? The spec doesn't say. Here anyone may sign up, whoever uploads a
  manuscript is its author, and the author names its editors and typesetters. They aren't asked, and
  can't leave, so a stranger can add books to anyone's list.
- Should people sign in by email address? That needs mail, to confirm it. Here they choose a name,
  and nothing checks who they are. Nor can a password be changed or reset, so a book whose author is
  locked out can't be finished.
- Should a deletion make rivals of the insertions on either side of it? In "A. B. C.", with one
  suggested before "B. " and one after it, deleting "B. " first lets only one be accepted. In any
  other order both are. The editor can raise the refused one again. The alternative is to remember
  which came first, and accept both.
- Can accepted wording be corrected? The spec refuses any edit that overlaps an accepted one, so
  here it can't, even by a query that's raised later. That goes for a deletion too: once "colour"
  has lost its "u", no edit can replace "color".

## Rules that must always hold
1. My query keeps pointing at the same words, however the passages before it grow or shrink.
2. Words that I marked stet, and wording that I accepted, are never changed by another edit, even
   when requests arrive together.
3. An edit that's refused changes nothing: the text is as it was, and the query is still open.
4. Accepting an edit puts exactly the suggested wording in place of exactly the queried words.
   Nothing else changes my text.
5. A typesetter never gets the text while a query is unresolved, and can get it once none is.
6. Only the book's author settles a query or marks a stet, and a query is settled once. Only its
   editors raise queries, and nobody outside its team sees any of it.
7. What the service said it saved is still there after a crash.
8. If I send something with an accept or a reject, the service never says yes while ignoring it.

## Other rules
- Two open suggestions to insert at the same place conflict once one is accepted, even if it was a
  deletion that brought them together. One that's raised afterward can be accepted.
- An edit that reaches across the place of an accepted deletion overlaps that deletion.
- An edit that overlaps both a stet and an accepted edit is refused as `overlaps_stet`.
- A query may be raised on a stet span or on accepted wording. It can only be rejected or answered.
- Marking a stet doesn't settle the queries on its words. Marking the same span again changes nothing.
- A suggestion has to differ from the words that it quotes, and a stet can't be empty.
- A token lasts 30 days. Someone has up to 20, and another login ends the least recently used.
- Someone has one role on a manuscript. The author can't be replaced, removed or given another.
- An older account whose name is an email address can log in and be an author, but can't be put on
  another's team. Its owner has to sign up under another name for that.
- A dismissed editor's queries stay, and still have to be settled.
- Someone who is no longer an editor is refused even if they repeat an earlier request to raise a
  query under its `idempotency-key`.
- Queries, answers, manuscripts and accounts can't be withdrawn or deleted.
