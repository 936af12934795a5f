// The routes for the city's manholes.
import error
import json { Json }
import settings
import server/http { Request, Response, SignedIn, Staff }
import server/verbs { Verbs }
import ./deciding
import ./geometry { Coordinate, Distance, Point, is_within, squared_distance }
import ./manhole_search { sites_near }
import ./paging { PageSize, usual_page_size }
import ./queues
import ./requests
import ./segment_views { RowLink }
import ./snapping { Site }
import ./standards { Standards }
import ./state { Manhole, ManholeStatus, State, database }
import ./tie_search { segments_tied_near }

pub fn add_routes(edit router: http.Router<Text>) {
  router.read("GET /manholes", list)
  router.read("GET /manholes/:id*", show)
  router.with(http.Options { max_body: 2 << 20, cpu: 2s }, group => {
    group.write("POST /manholes", register)
    group.write("POST /manholes/:id/confirm", confirm)
    group.write("POST /manholes/:id/reject", reject)
  })
}

type ManholeId = Text where 1 <= it.size <= 100

data NewManhole is Json { id: ManholeId, x: Coordinate, y: Coordinate }
data NewManholes is Json { manholes: List<NewManhole> } where manholes.size <= 10_000
data Registered is Json { added: Int }

// Adds manholes from the city's records, all or none. It's safe to send a list again.
fn register(caller: Staff<Text>, request: Request, new: NewManholes) -> Response {
  database.write(request, caller, (state, tx) => {
    spec before = state
    var added = List<Point>()
    for index, NewManhole { id, x, y } in new.manholes {
      invariant deciding.only_adds_at(before, state, added)
      invariant every known: Text {
        before.manholes.row(known) is none
          or before.manholes.row(known) == state.manholes.row(known)
      }

      manhole = Manhole { at: Point { x, y }, status: :existing, reviewed_by: tx.user_id }
      if state.manholes.get(id) is some(known) {
        if known.at == manhole.at and known.status is :existing { continue }
        fail error.conflict("manholes[{index}] has the id of another manhole", code: "taken")
      }

      state.manholes.insert(id, manhole)
      added.push(manhole.at)
    }

    proof deciding.only_near_ties_go_stale(before, state, added)
    queues.schedule(edit state.queued, edit tx, segments_tied_near(state, added), :resnap)
    http.json_of(200, Registered { added: added.size })
  })
}

data ManholeView is Json {
  id: Text,
  x: Coordinate,
  y: Coordinate,
  status: ManholeStatus,
  proposed_by: RowLink?,
  proposed_at: Point?,
  reviewed_by: Text?,
}

fn view(id: Str, manhole: Manhole) -> ManholeView {
  ManholeView {
    id,
    x: manhole.at.x,
    y: manhole.at.y,
    status: manhole.status,
    proposed_by: manhole.proposed_by.map(RowLink.to),
    proposed_at: manhole.proposed_at,
    reviewed_by: manhole.reviewed_by,
  }
}

data WantedManholes is http.Query {
  status: ManholeStatus = :existing,
  from: Text = "",
  limit: PageSize = usual_page_size,
}

data ManholeList is Json { manholes: List<ManholeView>, next: Text? }

fn list(_: SignedIn<Text>, request: Request, wanted: WantedManholes) -> ManholeList {
  database.read(request, state => {
    rows = state.manholes.all_with_key(it => it.status, wanted.status.name)
    page = rows.page(wanted.from, wanted.limit, (id, manhole) => view(id, manhole))
    ManholeList { manholes: page.items, next: page.next }
  })
}

// A city's ids may have slashes, as in MH-12/3.
fn show(_: SignedIn<Text>, request: Request, id: http.WithSlashes) -> ManholeView {
  database.read(request, state => view(id.text, error.found(state.manholes.get(id.text))))
}

// How far a correction may move a proposal, unless the tolerance is larger.
const max_correction: Distance = 5

data Correction { x: Coordinate?, y: Coordinate? }
  where (x is none) == (y is none), "needs both x and y, or neither"

Correction is Json { null_is_none = false }

fn Correction.point(self) -> Point? { Point { x: try @x, y: try @y } }

// There may be no body, so the correction is read only if there is one.
fn confirm(
  caller: Staff<Text>,
  request: Request,
  id: Str,
  body: http.Body,
  correction: http.Later<Correction>,
) -> Response {
  corrected = if body.bytes.is_empty() { none } else { correction.read().point() }
  decide(caller, request, id, :confirm(corrected))
}

fn reject(caller: Staff<Text>, request: Request, id: Str, body: http.Body) -> Response {
  requests.refuse_body(body)
  decide(caller, request, id, :reject)
}

type Decision = confirm(corrected: Point?) | reject

fn Decision.applied_to(self, proposal: Manhole) -> Manhole {
  match self {
    :confirm(some(at)) if at != proposal.at => Manhole {
      ..proposal,
      status: :existing,
      at,
      proposed_at: proposal.at,
    }
    :confirm(_) => Manhole { ..proposal, status: :existing }
    :reject => Manhole { ..proposal, status: :rejected }
  }
}

// Any number of segments may be waiting for the proposal, so they're taken further by jobs.
fn decide(caller: Staff<Text>, request: Request, id: Str, decision: Decision) -> Response {
  requests.refuse_query(request)
  database.write(request, caller, (state, tx) => {
    proposal = error.found(state.manholes.get(id))
    if proposal.status is not :proposed {
      fail error.conflict("that manhole is already {proposal.status}", code: "decided")
    }

    decided = Manhole { ..decision.applied_to(proposal), reviewed_by: tx.user_id }
    tolerance = settings.Given<Standards>.get().tolerance
    limit = max(max_correction, tolerance)
    if not is_within(proposal.at, decided.at, limit) {
      fail error.conflict("a correction may move a proposal by at most {limit} m", code: "too_far")
    }

    if decided.status is :existing
        and nearest_manhole(state, decided.at, tolerance) is some(manhole) {
      return too_close(manhole, is_corrected: decided.at != proposal.at)
    }

    spec before = state
    state.manholes.put(id, decided)
    queues.schedule(edit state.queued, edit tx, state.segments_awaiting(id))

    added: List<Point> = if decided.status is :existing { [decided.at] } else { [] }
    proof deciding.only_near_ties_go_stale(before, state, added)
    queues.schedule(edit state.queued, edit tx, segments_tied_near(state, added), :resnap)
    http.json_of(200, view(id, decided))
  })
}

// The closest existing manhole within the tolerance.
fn nearest_manhole(state: State, at: Point, tolerance: Distance) -> Site? {
  near = sites_near(state, at, tolerance, :existing)
  near.min_by(site => squared_distance(at, site.at))
}

// This has the form of `http.coded_errors`, whose messages can't hold an id as it's spelled.
data ErrorReply is Json { error: Text, message: Text }

fn too_close(manhole: Site, is_corrected: Bool) -> Response {
  place = if is_corrected { "the corrected position" } else { "that proposal" }
  message = "the manhole {manhole.id} is within the tolerance of {place}"
  http.json(409, json.encode(ErrorReply { error: "too_close", message }))
}
