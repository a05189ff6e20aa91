# Manuscript Query Settlements

Before a book is typeset, its editors and its author have to settle every open question about the
text. This HTTP service is where they do that. It stores the manuscript, and gives it to a typesetter
only while no question is open.

## How it works
Whoever uploads a manuscript is its **author**, and chooses the **editors** and **typesetters** who make
up the rest of its team.

An editor raises a **query**, which is a question about an exact span of the text, often with suggested
wording. The author and the editors can talk it over in **replies**, which may bring other wording. The
query as raised is **entry** 0 of that thread, and its replies are numbered from 1. An entry that has
wording is an **offer**, and each offer replaces the one before.

The author **settles** a query by accepting its latest offer, rejecting that offer or answering the
question. Until the author replies, the editor who raised it can also withdraw it. Only accepting
changes the text. Each accepted edit makes a new **revision** of the text, counting from 0 for the
upload, and the other queries move with their words.

The author can also mark a span **stet**, a proofreader's word which means that it must stay as written.
An edit that overlaps a stet, or wording that was already accepted, is refused. A stet can't be lifted,
and accepted wording can't be corrected, even by a later query.

A typesetter can collect the text whenever no query is open, even before any has been raised.

## Running it

    stet build
    tmp/main

It listens on `HOST`:`PORT` (127.0.0.1:8080), and keeps its data in the folder `DATA` (data/). Before
you give it real books, see [Memory](#memory).

**Set `JOIN_CODE` if anyone but your own people can reach it,** and give them that code. Without one,
anyone may sign up, and a stranger's uploads can fill the memory and stop every book. Those who have
the code are trusted: they can still fill the memory or flood the service. It needs at least 12
bytes, and with fewer, or an empty one, the service doesn't start. Make it long and random, since
nothing limits guesses at it. Setting or changing it leaves existing accounts and tokens working.

This example takes one book from its author, ann, past its editor, ed, to its typesetter, ty. It needs
curl and jq, and a new service with no join code.

```sh
call() { curl -s -X "$2" "127.0.0.1:8080$3" -H "Authorization: Bearer $1" ${4:+--json "$4"}; echo; }
join() { curl -s 127.0.0.1:8080/join --json '{"name":"'$1'","password":"a long password"}' | jq -r .token; }
ann=$(join ann) ed=$(join ed) ty=$(join ty)

book=/manuscripts/$(call $ann POST /manuscripts '{"title":"Night","text":"It was a dark night. She left on Tuesday."}' | jq -r .id)
call $ann PUT $book/team/ed '{"role":"editor"}'
call $ann PUT $book/team/ty '{"role":"typesetter"}'

call $ed POST $book/queries '{"revision":0,"start":9,"quote":"dark","question":"Stronger?","wording":"stormy"}'
call $ty GET $book                      # 409 unresolved_queries
call $ann POST $book/queries/1/accept

# ed is still reading revision 0, and the response says that the word is now at 35.
call $ed POST $book/queries '{"revision":0,"start":33,"quote":"Tuesday","question":"Which day?"}'
call $ann POST $book/queries/2/replies '{"wording":"Monday"}'   # her own wording, as offer 1
call $ann POST $book/queries/2/accept '{"offer":1}'
call $ty GET $book                      # "It was a stormy night. She left on Monday."
```

## Routes
`POST /join` and `POST /login` take `{name, password}` and return a bearer `token`, which
`POST /logout` ends. While `JOIN_CODE` is set, `/join` also needs exactly that text as `code`, or it
gets 403 `bad_join_code`. A name has up to 64 bytes, and can't be an email address: an `@` after its
first character is refused.

**Keep your password safe.** There's no sign-in by email, and a password can't be changed or reset,
so a book whose author is locked out can't be finished.

Below, `…` is `/manuscripts/ID`.

| Route | Who | Body or response |
|-|-|-|
| `POST /manuscripts` | anyone signed in | `{title, text}` |
| `GET /manuscripts` | anyone signed in | Theirs, each with their `role` and its `open_queries` |
| `GET …` | the team, but a typesetter only while no query is open | `title`, `revision` and `text` |
| `GET …/team` | the team | Names and roles |
| `PUT …/team/NAME` | author | `{role}`, which is `editor` or `typesetter` |
| `DELETE …/team/NAME` | author | No body |
| `POST …/queries` | editor | `{revision, start, quote, question}`, and optionally `wording` |
| `GET …/queries`, `GET …/queries/N` | author, editor | Each query's `status`, its `start` and `end` now, its latest `offer` and that offer's `wording`, its `last_reply`, who it's `waiting_for`, and its `answer`. The list takes `?status=` and `?waiting_for=` |
| `POST …/queries/N/replies` | author, editor | `{note, wording}`, or just one of them. It returns the query, which stays open |
| `GET …/queries/N/replies` | author, editor | Each entry's `number`, `by`, `note` and `wording`, oldest first. Number 0 is the query as raised |
| `POST …/queries/N/accept`, `POST …/queries/N/reject` | author | `{offer}`, which has to be the latest, and optionally `last_reply`. No body, or no `offer`, means offer 0 |
| `POST …/queries/N/answer` | author | `{answer}`, and optionally `last_reply`. This settles any query, and leaves the text alone |
| `POST …/queries/N/withdraw` | the editor who raised it | No body. This settles the query, unless the author has ever replied to it |
| `POST …/stets` | author | `{revision, start, quote}` |
| `GET …/stets` | author, editor | Each stet's `start` and `end` now |

Two books can have the same title, and two people's names can look alike. Anyone can put you on their
team, so go by a book's `id`.

### Naming a span
`start` and `end` count bytes of UTF-8, and `end` isn't included. To name a span, send the `revision` of
the text that you read, where the span starts, and its words as `quote`. An empty `quote` is a place to
insert, and an empty `wording` deletes. Spans that only touch don't overlap, and text that's inserted
at a span's edge stays outside it.

A query is **overtaken** once another's accepted edit overlaps its words, or inserts at the very place
where it's waiting to insert. If the edit overlaps it, its span takes in the new wording. A query has a
**conflict** if it's overtaken, or overlaps a stet or an accepted edit, and it then can't be accepted.

### Working from an earlier copy
A query or a stet may name any earlier `revision`, with `start` and `quote` as they were then. The
response gives its place in the latest text. If that revision didn't have the quote at `start`, it gets
`wrong_quote`. It only gets `stale_revision` if:
- An edit that was accepted since then overlaps the quote, or inserted text at the very place that an
  empty quote names, even if it was a deletion that brought the two together. An edit that only
  touches its edge does no harm.
- The revision is negative, or the book hasn't reached it.
- The revision was already out of date when the service was upgraded to keep a record of edits.

### Replying and settling
A reply's wording has to differ from the quote, and is refused if the query has a conflict, though a
note is still taken. Only accepting changes the text, even if the offer is the author's own: an answer
never does. A query's `status` is `open`, `accepted`, `rejected`, `answered` or `withdrawn`. While it's
open, `waiting_for` is `editor` if its latest entry is the author's, and otherwise `author`.

A query's `last_reply` is the number of its latest entry, which is 0 until someone replies. With an
accept, a reject or an answer, send the number of the last entry that you read as `last_reply`. If that
isn't the latest, you get 409 `stale_reply` and the query stays open, though any other refusal comes
first. **If it's left out or null, it isn't checked,** and you may settle a note that you never saw.
Anything else that isn't an integer gets 400.

### Lists
The lists of manuscripts and queries come in pages: pass a response's `next` as `?from=`, with a `limit`
from 1 to 200. A page of large items can be shorter, so go on until `next` is null. A `next` keeps
working after a restart, with another `limit` or filter, and when the item that it follows has left
the list. An empty `from` is the first page. One that's made up, damaged or from another list gets
400 `bad_request`, with "from" in `field`.

### Retries
Send an `idempotency-key` header to make a write to a manuscript safe to retry. **A key lasts seven
days from the first request,** even across a restart, and a retry after that is a new request. A retry
gets the first response, or 409 `already_done` if that had over 2,000 bytes and memory was half full.

### Refusals
A refusal looks like `{"error":"overlaps_stet","message":"…"}`, and changes nothing. Someone outside
the team gets 404, and the wrong role 403. The main 409s are `overlaps_edit`, `overlaps_stet`,
`already_settled`, `no_wording`, `author_replied`, `too_many_replies`, `unresolved_queries`,
`wrong_quote` and `stale_revision`. `stale_offer` means that the offer you named isn't the latest.

Where the table says "No body", `{}` will do too. Any other body gets 400 (or 413 past 160,000
bytes). A field in it gets `unknown_name`, with its name in `field`. Accept and reject are as strict
about anything but `offer` and `last_reply` in the body.

Only the two paged lists take a query string. On any route at or under `/manuscripts`, a name there
that the route doesn't take gets 400 `unknown_name` too.

## Limits
An author has up to 200 manuscripts. Each has up to 4,000,000 bytes of text, 10,000 queries, 10,000
stets and 100 people. On each query the author has 20 replies, and the editors 20 between them. A title
takes 1,000 bytes, a question, a note or an answer 4,000, and a quote or wording 10,000.

## Memory
Every book is kept in memory with its queries and replies, and none of them can be deleted.
`STET_MEMORY` sets the limit, as in `STET_MEMORY=1G tmp/main`. Without it, that's the container's limit
or the machine's whole memory.

**Give it 300 MB, plus 10 MB for each book of 4 MB, or 2.5 MB for each of 600 KB** (a novel of about
100,000 words).

| `STET_MEMORY` | Choose it for this many 4 MB books | Or this many of 600 KB | Requests began to fail at |
|-|-|-|-|
| `500M` | 20 | 80 | 80 of 4 MB, or 544 of 600 KB |
| `1G` | 70 | 280 | 170, or 1,139 |
| `2G` | 170 | 680 | 346, or 2,307 |

Each choice was measured on the built server, with 100 settled queries on every book. Each query had a
question and a note of 200 bytes, and every write had an `idempotency-key`. After a restart it served
eight readers at once, an accept, a login and the largest upload. The last column is for books with
one query each, so don't plan on it. A query like those takes about 3 KB while its keys last, so add
7 MB for every 1,000 more. Long threads take far more: one query's replies can come to 560 KB.

**If memory fills,** writes get 507, 503 or 500, and a large book can get 503 even when it's only read.
Signing up can fail too. With `200M`, that began at about 30 books of 4 MB. The log warns earlier, with
"half of memory is used". Nothing that was saved is lost, but a restart alone won't help. To recover:
1. Stop the service, and start it on the same `DATA` with a larger `STET_MEMORY`, chosen as above. The
   machine or container has to have that much.
2. Retry each write that failed, under its `idempotency-key`. If it had none, look first, since one
   that got a 500 or a 503 may have been saved.

## What's proved
`stet prove` proves the points below. Those marked † hold for every route, including any that's added
later. The others hold for today's routes, once a request has been read and its fields found valid.
[What the proofs rest on](#what-the-proofs-rest-on) gives their limits.

### If you're the author
- Your title and text are saved as you sent them.
- Only you choose the team, mark stets, and accept, reject or answer queries. Once you've replied to a
  query, nobody else settles it. †
- Your text changes only when you accept an edit. That query's latest offer then takes the place of its
  span, and the rest stays as it was. †
- Stet words and accepted wording never change, and no accepted edit overlaps them. †
- You can accept an offer on an open query exactly when it's the latest, has no conflict and leaves the
  text within its limit. The very offer that you named goes in, and a refusal changes nothing.
- You can reject an open query exactly when you name its latest offer, and you can answer any open query.
- The exception to those two points is a `last_reply` that isn't the number of the query's latest entry.
  With one, you're always refused.
- Marking a stet marks no other words in the book, and settles none of its queries.

### If you're an editor
- Only a book's editors raise queries, and each starts open. †
- Your query's span holds the words that you quoted, until it's accepted or overtaken. Once it's
  accepted, the span holds its latest offer. †
- Your query is overtaken only by an accepted edit on its words or at its place, and that's never
  undone. †
- Only the editor whose name is on a query withdraws it. †
- You can withdraw an open query that has your name exactly when the author hasn't replied to it.

### If you're a typesetter
- You get the book's title, text and revision exactly when no query is open.
- You can't read its text while a query is open, and can never read its edits, queries, replies, answers
  or stets. †
- While you wait, each route for the text, queries, replies and stets refuses you in the same way
  whatever they hold. You can still see the title, the team and how many queries are open.

### For the author and the editors alike
- A book's title, text, edits, queries, replies and stets are read only for its team. †
- Only the author and the editors reply, each for their own side, and only to an open query. A saved
  reply is never changed, moved or dropped. †
- A query is settled once, and no query or stet is dropped. †
- Only an accepted edit moves a query or a stet. Each keeps its own place, even if it's empty or the same
  words stand elsewhere. †
- The revision goes up by one when an edit is accepted, and never changes otherwise. Each edit is
  recorded as it was made, and that record never changes. †
- You can always get the title and the text, with its revision.
- An editor's query or the author's stet is taken exactly when its words can be followed to the latest
  text and the book has room for it. It's saved where those words now stand, and the response says where.
  Neither changes a text or its revision.
- Words in the latest revision are found exactly when the quote is at `start`. They can then be followed
  past an edit, and move with the text around them, unless that edit would overtake a query on them.
- A reply is taken exactly when its query is open, its side has had fewer than 20 there, and any wording
  differs from the quote and has no conflict. It's saved as it was sent, under the sender's name, and
  changes nothing else.
- Each way of settling settles the query that was named, and no other.
- A single query is shown with its saved quote, question, answer, status and place, its latest offer's
  number and wording, its latest entry's number, and whose turn it is. Its entries are shown as they were
  saved, in order.

### If you run the service
- Nobody is signed up until their request has passed the check of the join code. That passes exactly when
  no code was read at startup, or the request's `code` equals it byte for byte.
- Nothing uses the server library's other ways to make an account. The list of those is kept by hand.

### What the proofs rest on
- They trust the server library's store and sign-in, and cover calls that don't panic.
- They go by the roles and names that are saved.
- That a span holds its quote or its accepted offer is proved for data that only this service has
  written, starting from an empty folder.
- Following words is proved for one edit, from the points marked †. That those are the points that it
  needs was checked by reading.
- The points on who may read a book don't cover timing. Nor do they cover a request that's repeated under
  its `idempotency-key`, which gets a stored response.

## What's only tested
`stet test --scripts` tests these points, and no proof covers them.
- Requests that arrive together keep the rules. Each write to a manuscript is saved whole or not at all,
  and outlasts crashes and disk faults once it's acknowledged.
- A write that's retried under its key within seven days is done once. Today's routes refuse a former
  editor's retry, but a new route needs its own check.
- Each route reads its request rightly, including `offer` and `last_reply`, passes it to the proved code
  and sends back the result.
- No write to a manuscript or its team ignores what's in its body, and no route for manuscripts ignores a
  name in its query string.
- A query, a stet, a reply, an accept, a reject, an answer or a withdrawal that's refused gets the right
  refusal.
- The lists of manuscripts, queries, stets and people hold what they should, and a bad `from` is refused.
- An upload or a change to the team is taken when it should be, within its quota. The person whom an
  author names gets the role that was asked for, or loses it.
- Whoever can sign up can be put on a team by their name.
- The name on a query is that of whoever raised it.
- `JOIN_CODE` is read rightly, and a short one stops the service. No route makes an account without the
  code, and the refusal is the same for a name that's taken. The code is in no response, log line or saved
  data.
- On the whole server, nothing that an outsider is sent depends on whether a book exists, and nothing that
  a waiting typesetter is sent depends on its words.

Spans and conflicts are also compared with a model that has no offsets, and late queries with ones
that were raised in time. test/largest.stet takes the largest text, query and thread of replies
through the built server, and slow/longest_history.stet, which is run by hand, the most edits.
