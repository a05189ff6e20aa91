# Reviews

## 2027-01-06, at a9fc529
**No bug found.**

### What I tried, on the built server
- 950 books and about 127,000 random queries, stets and accepts, against a model that keeps every
  revision's text. They had late and miscounted quotes, empty quotes and wording, repeated letters,
  multibyte characters, NULs, and edits where two stored pages meet. Every place and refusal matched.
- 25 rounds of 16 callers who raised, accepted and marked stets from revision 0, while the server was
  killed or stopped, and who retried under their keys. Nothing was lost or done twice. Also 100 races
  between a withdrawal and the author's reply.
- A 4,000,000-byte book with 10,000 queries, 9,990 edits and 9,990 stets, all from revision 0, and then
  a restart. No raise, accept or stet took over 30 ms, and refusing a stet on the whole book took
  160 ms. Also the limits on replies, books and the text's size, and paging through both lists.
- Strangers, typesetters and a demoted editor's repeat; odd names, numbers, bodies and join codes. A
  waiting typesetter's refusal took about as long for 3 bytes as for 4 MB.
- Data from the build before edits were recorded, and a data folder behind a link, which both work. A
  second server on the same folder, and a journal cut in half, which both refuse to start.

### For the owner to decide
The first four are as README.md or NOTES.md says, but could hurt a user.

1. **A late query on words that were since edited is refused, and the book can go to the typesetter
   without it.** This is the open question in NOTES.md. ann accepts "stormy" for "dark". ed then
   queries the whole of "It was a dark night." from revision 0, and gets 409 `stale_revision`. His
   question isn't saved, so ty gets the text. A late stet on that sentence is refused too, so one
   accepted comma stops ann from marking its chapter until she fetches the book again.
2. **A deletion can make an insertion elsewhere cost a late query.** In "One. Two. Three.", ann accepts
   deleting "Two. " at 5, and then inserting "New. " at 10. ed's query from revision 0 with an empty
   quote at 5 gets 409 `stale_revision`, though in his copy nothing was inserted there. If she accepts
   the same two in the other order, he gets 201. That follows from the rule about rival insertions in
   NOTES.md, but the deleted passage could be a long one. Is that "another part of the book" (rule 13)?
3. **An answer drops the author's own offer.** ann offers "Monday" for "Tuesday", and then answers "Yes,
   Monday" instead of accepting. The query is settled, and ty gets "Tuesday", with no warning.
4. **Nothing slows guesses at the join code, and one book's replies can fill the memory.** 3,000 wrong
   codes took 0.6 s. With `STET_MEMORY=300M`, replies of the largest size got 507 at the 348th query.
   An accept and a short answer on another book still worked then.
5. **A bad `from` gives the first page, with no warning.** With 120 queries, `?from=51` and a `next` that
   has lost its last character both get 200, starting at query 1. README.md doesn't say what should
   happen. A client that damages its cursor would page for ever, where a 400 would stop it.

### What's called proved
In a scratch copy I made these three slips together, and `stet prove` still passed. The committed
program has none of them, and README.md now says that each of these jobs is only tested.
- Appointing a typesetter makes them an editor, who can read the text while queries are open.
- A query is saved under somebody else's name, so its editor can't withdraw it.
- A former editor who repeats a query under its `idempotency-key` is sent the stored reply and its quote.

## 2027-01-06, a second review, at 4bcc2c4
**No bug found.** I looked where the review above didn't, and left README.md's "What's proved" to it.

### What I tried, on the built server
- Data from the very first release, upgraded directly and by way of the last one. Queries, conflicts,
  stets, tokens, cursors and stored repeats all carried over. The last release refuses to start on
  data that has recorded edits, and leaves it whole.
- A write that the disk refused: 507, nothing half saved, and the retry worked once there was room.
  A flipped byte in each data file, and each file removed: the server refused to start, or had the
  whole book. With its folder replaced while in use, it refused writes.
- A book grown from nothing to 4,000,000 bytes by 400 insertions at its end, and one deleted to nothing.
  The largest text and queries with every byte escaped, for 32 callers at once. A late quote across
  9,990 edits, which was refused in 0.2 s or less.
- 150 four-way races of two overlapping accepts, a stet and a new offer. Each ended as if they had come
  one at a time. About 15,000 reads during 1,500 edits, where every text matched its revision. Races
  for one name, one key, and the last book or reply of a quota. Settling queries while paging them.
- One `idempotency-key` with another body, route, book, editor or token. Chunked, cut-off, gzipped and
  mistyped bodies, repeated fields, odd paths, and HEAD, range and conditional requests from a waiting
  typesetter. Byte order marks, CRLF, half surrogates and combining accents.
- Logging out and a 21st login, across a kill. The log had none of the words, passwords or tokens that
  I looked for. On a simulated clock, a key after 23 and 25 hours, and a token after 29 and 30 days.

### For the owner to decide
1. **A retry is only safe for a day, and README.md doesn't say so.** ed raises a query under a key, ann
   answers it, and ty can collect the book. ed's retry after 23 hours gets query 1 again. After 25 hours
   it raises query 2, and ty gets 409. A client that retries after a weekend would do that.
2. **An answer settles a reply that the author never saw.** ann reads "Which day?". ed adds "The year is
   wrong too", and ann then answers "Tuesday is right". That gets 200, and ty gets the text. An accept
   has to name the latest offer, but nothing names the latest note, and an answer names nothing.
3. **Any member can put a lookalike book in a typesetter's list.** mal uploads his own "Night", and
   appoints ty. In ty's list it differs from ann's "Night" only by its id, and `GET …` names no author
   either. Only `…/team` does, and names can look alike too: "еd" with a Cyrillic "е" can sign up beside
   "ed". NOTES.md says that those who are chosen aren't asked and can't leave.
4. **On a small server, full memory stops a large book from being read, even after a restart.** With
   `STET_MEMORY=200M`, the 30th upload of 4 MB failed. A 4 MB book that was already there then got 503
   when read and 507 on an accept, until the limit was raised. Nothing was lost, and a 600 KB book
   worked. With 1G, both kept working. README.md warns of this, but gives no size to choose.
5. **Some routes ignore a query string that they don't know.** `GET …/queries?state=open` lists settled
   queries too, `GET …?revision=7` gives the latest text, and `POST …/replies?wording=x` with a note
   saves just the note. Accept, reject and withdraw refuse one.
