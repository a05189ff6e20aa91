// The replies to one query. The query as it was raised is entry 0, and its replies count on from 1.
import server/store
import ./refusals { Refusal }
import ./state { Query, Remark, Words }

const max_replies_per_side = 20

// A book's editors are all on one side.
pub type Side = author | editor

// `by` is a name. The side is saved too, since an editor may leave the team.
pub data Entry { by: Text, side: Side, note: Remark?, wording: Words? }

// Replies are shared, so that reading a long thread doesn't copy its words.
pub type Thread { pub readonly replies: List<Frozen<Entry>> = [] }

pub Thread is store.Row
pub Thread is Equal

pub fn Thread.new() -> Thread { Thread {} }

pub fn Thread.add(edit self, take reply: Entry) {
  if @replies.count(earlier => earlier.side == reply.side) >= max_replies_per_side {
    fail Refusal.too_many_replies
  }

  @replies.push(Frozen.of(reply))
}

// The number of the latest entry.
pub fn Thread.last_reply(self) -> Int { @replies.size }

// An entry that has wording, and that entry's number.
pub data Offer { number: Int, wording: Words }

pub fn Thread.latest_offer(self, query: Query) -> Offer? {
  index = @replies.find_last_where(reply => reply.wording is not none)
    else return Offer { number: 0, wording: try query.wording }
  Offer { number: index + 1, wording: try @replies[index].wording }
}

// Whose turn it is, while the query is open.
pub fn Thread.waiting_for(self) -> Side {
  if @replies.last()?.side == :author { :editor } else { :author }
}

pub fn Thread.author_has_replied(self) -> Bool { @replies.any(reply => reply.side is :author) }
