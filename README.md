# Manuscript Query Settlements

An HTTP service where editors raise queries on a manuscript, its author settles them, and
typesetters collect the text once none is open.

## Running it

    stet build
    tmp/main

It listens on `HOST`:`PORT` (127.0.0.1:8080), and keeps its data in the folder `DATA` (data/).
Anyone who can reach it may sign up. With curl and jq:

```sh
call() { curl -s -X "$2" "127.0.0.1:8080$3" -H "Authorization: Bearer $1" ${4:+--json "$4"}; echo; }
join() { curl -s 127.0.0.1:8080/join --json '{"name":"'$1'","password":"a long password"}' | jq -r .token; }
ann=$(join ann) ed=$(join ed) ty=$(join ty)

book=/manuscripts/$(call $ann POST /manuscripts '{"title":"Night","text":"It was a dark night."}' | jq -r .id)
call $ann PUT $book/team/ed '{"role":"editor"}'
call $ann PUT $book/team/ty '{"role":"typesetter"}'

call $ed POST $book/queries '{"revision":0,"start":9,"quote":"dark","question":"Stronger?","wording":"stormy"}'
call $ty GET $book                      # 409 unresolved_queries
call $ann POST $book/queries/1/accept
call $ty GET $book                      # "It was a stormy night."
```

## Routes
`POST /join` and `POST /login` take `{name, password}` and return a bearer `token`, which
`POST /logout` ends. Whoever uploads a manuscript is its author. Below, `…` is `/manuscripts/ID`.

| Route | Who | Body or reply |
|-|-|-|
| `POST /manuscripts` | anyone signed in | `{title, text}` |
| `GET /manuscripts` | anyone signed in | Theirs, each with their `role` and its `open_queries` |
| `GET …` | the team, but a typesetter only while no query is open | `title`, `revision` and `text` |
| `GET …/team` | the team | Names and roles |
| `PUT …/team/NAME` | author | `{role}`, which is `editor` or `typesetter` |
| `DELETE …/team/NAME` | author | |
| `POST …/queries` | editor | `{revision, start, quote, question}`, and optionally `wording` |
| `GET …/queries`, `GET …/queries/N` | author, editor | Each query's `status`, its `start` and `end` now, and its `answer`. The list takes `?status=open` |
| `POST …/queries/N/accept`, `POST …/queries/N/reject` | author | No body. The query must have `wording` |
| `POST …/queries/N/answer` | author | `{answer}`. This settles any query, and leaves the text alone |
| `POST …/stets` | author | `{revision, start, quote}` |
| `GET …/stets` | author, editor | Each stet's `start` and `end` now |

The lists of manuscripts and queries come in pages: pass a reply's `next` as `?from=`, with a `limit`
of up to 200. Send an `idempotency-key` header to make a write to a manuscript safe to retry.

**Spans.** `start` and `end` count bytes of UTF-8, and `end` isn't included. To name a span, send the
`revision` of the text that you read, where the span starts, and its words as `quote`. An empty
`quote` is a place to insert, and an empty `wording` deletes. Spans that only touch don't overlap,
and text that's inserted at a span's edge stays outside it. If an accepted edit overlaps a query,
the query's span takes in the new wording, and it can then only be rejected or answered.

**Refusals** look like `{"error":"overlaps_stet","message":"…"}`, and change nothing. Someone outside
the team gets 404, and the wrong role 403. The main 409s are `overlaps_edit`, `overlaps_stet`,
`already_settled`, `no_wording`, `unresolved_queries`, `wrong_quote`, and `stale_revision`, which
means that an edit was accepted since you read the text.

**Limits.** An author has up to 200 manuscripts. Each has up to 4,000,000 bytes of text, 10,000
queries, 10,000 stets and 100 people. A title takes 1,000 bytes, a question or an answer 4,000, and
a query's quote or wording 10,000.

## What's proved
The proofs trust the server library's store and sign-in, and cover calls that don't panic.

For every route:
- A query's span holds the words that its editor quoted, until an edit overlaps it or takes its
  place to insert. An accepted query's span holds its wording.
- Stet words and accepted wording never change, and a text changes only when an edit is accepted.
- Only a book's editors raise queries. Only its author settles them, marks stets and chooses the
  team. A query is settled once, and no query or stet is dropped.
- A manuscript's title, text, queries and stets are read only for its team, or to check a change.
- The one function that reads a text refuses exactly when a typesetter asks and a query is open.

For the function that accepts an edit:
- It puts the wording in place of the query's span, and changes nothing else in the text.
- It refuses exactly when the query is settled, overlaps a stet or an accepted edit, has lost its
  place to another edit, or would make the text too long. Then it changes nothing.

**Only tested:** that the routes pass those functions the right values and report their results
rightly, that a stet is put where the author asked, that stale revisions are refused, and the
quotas. So are requests that arrive together, and that saved changes outlast crashes and disk
faults. Spans and conflicts are also compared with a model that has no offsets, and
test/largest.stet takes the largest text and query through the built server.
