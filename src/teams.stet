// The routes by which an author chooses a manuscript's editors and typesetters.
import error
import json { Json }
import server/http { Request, Response, SignedIn }
import server/saved_state { Tx }
import server/verbs { Verbs }
import ./access
import ./inputs { NoQueryString, NothingSent }
import ./state { database, Role, Seat, State }

const max_team_size = 100

pub fn add_routes(edit router: http.Router<Text>) {
  // These routes look inside none of a manuscript's private rows.
  claim never uses access.text
  claim never uses access.Viewer.open

  router.read("GET /manuscripts/:id/team", list)
  router.write("PUT /manuscripts/:id/team/:name", appoint)
  router.write("DELETE /manuscripts/:id/team/:name", dismiss)
}

data Teammate is Json { name: Text, role: Role }
data Team is Json { team: List<Teammate> }

fn list(caller: SignedIn<Text>, id: Str, _: NoQueryString) -> Team {
  state = database.state()
  viewer = access.viewer_for(state, caller, id)
  accounts = database.members()
  var team = List<Teammate>()
  for seat in state.seats.all().under(viewer.manuscript()) {
    member = accounts.get(seat.key().1) else panic("accounts are never removed")
    team.push(Teammate { name: member.name, role: seat.value().role })
  }

  Team { team: team.sorted_by(teammate => teammate.name[..]) }
}

data Appointment is Json { role: Role } where role is not :author, "must be editor or typesetter"

fn appoint(
  caller: SignedIn<Text>,
  request: Request,
  id: Str,
  name: Str,
  appointment: Appointment,
  _: NoQueryString,
) -> Response {
  database.write(request, caller, (state, tx) => {
    member = member_to_change(state, tx, id, name)
    if not state.seats.has((id, member)) and state.seats.count_under(id) >= max_team_size {
      fail error.conflict("The team is full.", code: "team_full")
    }

    state.seats.put((id, member), Seat { role: appointment.role })
    http.empty(204)
  })
}

fn dismiss(
  caller: SignedIn<Text>,
  request: Request,
  id: Str,
  name: Str,
  _: NothingSent,
) -> Response {
  database.write(request, caller, (state, tx) => {
    member = member_to_change(state, tx, id, name)
    if not state.seats.has((id, member)) { fail error.not_found() }
    state.seats.remove((id, member))
    http.empty(204)
  })
}

// Returns the named member's id, if the caller may change that member's role on this manuscript.
fn member_to_change(state: State, tx: Tx, id: Str, name: Str) -> Text {
  access.writer_for(state, tx, id).permit(:choose_team)
  member = tx.members.by_name(name)
    else fail error.new(404, "Nobody has that name.", code: "no_such_member")
  if state.role(id, member.id) == :author {
    fail error.conflict("The author can't be given another role or removed.", code: "is_author")
  }

  member.id
}
