# Reviews

## 2027-01-06, at a9fc529
**No bug found.**

### What I tried, on the built server
- 950 books and about 127,000 random queries, stets and accepts, against a model that keeps every
  revision's text. They had late and miscounted quotes, empty quotes and wording, repeated letters,
  multibyte characters, NULs, and edits where two stored pages meet. Every place and refusal matched.
- 25 rounds of 16 callers who raised, accepted and marked stets from revision 0, while the server was
  killed or stopped, and who retried under their keys. Nothing was lost or done twice. Also 100 races
  between a withdrawal and the author's reply.
- A 4,000,000-byte book with 10,000 queries, 9,990 edits and 9,990 stets, all from revision 0, and then
  a restart. No raise, accept or stet took over 30 ms, and refusing a stet on the whole book took
  160 ms. Also the limits on replies, books and the text's size, and paging through both lists.
- Strangers, typesetters and a demoted editor's repeat; odd names, numbers, bodies and join codes. A
  waiting typesetter's refusal took about as long for 3 bytes as for 4 MB.
- Data from the build before edits were recorded, and a data folder behind a link, which both work. A
  second server on the same folder, and a journal cut in half, which both refuse to start.

### For the owner to decide
The first four are as README.md or NOTES.md says, but could hurt a user.

1. **A late query on words that were since edited is refused, and the book can go to the typesetter
   without it.** This is the open question in NOTES.md. ann accepts "stormy" for "dark". ed then
   queries the whole of "It was a dark night." from revision 0, and gets 409 `stale_revision`. His
   question isn't saved, so ty gets the text. A late stet on that sentence is refused too, so one
   accepted comma stops ann from marking its chapter until she fetches the book again.
2. **A deletion can make an insertion elsewhere cost a late query.** In "One. Two. Three.", ann accepts
   deleting "Two. " at 5, and then inserting "New. " at 10. ed's query from revision 0 with an empty
   quote at 5 gets 409 `stale_revision`, though in his copy nothing was inserted there. If she accepts
   the same two in the other order, he gets 201. That follows from the rule about rival insertions in
   NOTES.md, but the deleted passage could be a long one. Is that "another part of the book" (rule 13)?
3. **An answer drops the author's own offer.** ann offers "Monday" for "Tuesday", and then answers "Yes,
   Monday" instead of accepting. The query is settled, and ty gets "Tuesday", with no warning.
4. **Nothing slows guesses at the join code, and one book's replies can fill the memory.** 3,000 wrong
   codes took 0.6 s. With `STET_MEMORY=300M`, replies of the largest size got 507 at the 348th query.
   An accept and a short answer on another book still worked then.
5. **A bad `from` gives the first page, with no warning.** With 120 queries, `?from=51` and a `next` that
   has lost its last character both get 200, starting at query 1. README.md doesn't say what should
   happen. A client that damages its cursor would page for ever, where a 400 would stop it.

### What's called proved
In a scratch copy I made these three slips together, and `stet prove` still passed. The committed
program has none of them, and README.md now says that each of these jobs is only tested.
- Appointing a typesetter makes them an editor, who can read the text while queries are open.
- A query is saved under somebody else's name, so its editor can't withdraw it.
- A former editor who repeats a query under its `idempotency-key` is sent the stored reply and its quote.
