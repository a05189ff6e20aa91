// Finds the words that a query or a stet names, in whichever revision its sender read.
import ./access { Viewer }
import ./history { Edit }
import ./markup { Markup }
import ./refusals
import ./spans { Offset, Span }
import ./state { State }

// Returns their span in the latest text.
pub fn locate(
  state: State,
  viewer: Viewer,
  markup: Markup,
  revision: Int,
  start: Offset,
  quote: Str,
) -> Span {
  spec id = viewer.manuscript()
  spec place = state.place(id, revision, start, quote)
  claim if viewer.role is not :typesetter and state.markup(id)?.revision == markup.revision {
    succeeds == (place is not none)
      and if succeeds {
        place == result.start and result.end == result.start + quote.size
      }
  }

  edits = edits_between(state, viewer, revision, markup.revision)
    else fail refusals.explain(:stale_revision)
  text = access.text(state, viewer)
  history.follow_quote(text, edits, start, quote) catch e { fail refusals.explain(e) }
}

// Returns none if the book never had `revision`, or left it before edits were recorded.
fn edits_between(state: State, viewer: Viewer, revision: Int, latest: Int) -> List<Edit>? {
  spec id = viewer.manuscript()
  claim if viewer.role is not :typesetter {
    succeeds
      and (result is not none) == state.has_edits(id, revision, latest)
      and if result is some(edits) { edits == state.edits_between(id, revision, latest) }
  }

  if revision > latest { return none }
  var edits = List<Edit>()
  for edited in revision..latest {
    invariant state.has_edits(id, revision, edited)
    invariant edits == state.edits_between(id, revision, edited)

    edits.push(try access.edit_to(state, viewer, edited))
  }

  edits
}
