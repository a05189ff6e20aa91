// What a client is told when its request doesn't suit the manuscript as it now is.
import error

pub type Refusal =
  | stale_revision
  | wrong_quote
  | too_many_queries
  | too_many_stets
  | too_many_replies
  | already_settled
  | no_wording
  | stale_offer
  | stale_reply
  | author_replied
  | overlaps_edit
  | overlaps_stet
  | too_long

pub fn explain(refusal: Refusal) -> error.Error {
  match refusal {
    :stale_revision => error.conflict("The text has changed. Get it again.", code: "stale_revision")
    :wrong_quote => error.conflict("The text doesn't have that quote there.", code: "wrong_quote")
    :too_many_queries => error.conflict("There are too many queries.", code: "too_many_queries")
    :too_many_stets => error.conflict("There are too many stets.", code: "too_many_stets")
    :too_many_replies => error.conflict("There are too many replies.", code: "too_many_replies")
    :already_settled => error.conflict("The query is already settled.", code: "already_settled")
    :no_wording => error.conflict("The query suggests no wording. Answer it.", code: "no_wording")
    :stale_offer => error.conflict("That isn't the query's latest offer.", code: "stale_offer")
    :stale_reply => error.conflict("That isn't the query's latest entry.", code: "stale_reply")
    :author_replied => error.conflict("The author has replied to it.", code: "author_replied")
    :overlaps_edit => error.conflict("The edit overlaps an accepted edit.", code: "overlaps_edit")
    :overlaps_stet => error.conflict("The edit overlaps a stet span.", code: "overlaps_stet")
    :too_long => error.conflict("The edit would make the text too long.", code: "too_long")
  }
}
