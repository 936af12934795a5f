// Takes the same actions on the server and on the model, and compares them after each.
import json
import random
import server/scenarios { Peers, Reply, TestClient, kill, set_peer, start, wait }
import ../geometry { Point }
import ../main { with_server }
import ../scenes/helpers/api {
  confirm_at, conflict_code, keep_both, log_in, register, reject, replace_pipe, replace_upload,
  resolve, retire, sheet_of, survey,
}
import ../scenes/helpers/terrain { Terrain }
import ./agreement { expect_agreement, expect_downloads, seen_manholes, seen_segments }
import ./model { Bore, Entry, Hole, Line, Model, Sketch, Spot, model_settings }

with scenarios, Peers = Terrain { height_at: model_height }

fn model_height(point: Point) -> Text {
  level = model.ground(Spot { x: point.x.units / 250, y: point.y.units / 250 })
  level.map(steps => model.meters(steps)) else "null"
}

// A `pick` chooses one of the things that the action could apply to.
type Action =
  | register(Spot)
  | survey([Sketch; 4], meanwhile: Spot?)  // That manhole is added while the ground is fetched.
  | survey_again(pick: u8)
  | send_back(pick: u8)  // A sheet of rejected rows is uploaded unchanged.
  | confirm(pick: u8)
  | correct(pick: u8, place: u8)  // It's confirmed up to four steps from where it was proposed.
  | reject(pick: u8)
  | settle_tie(pick: u8)
  | refuse_waiting(pick: u8)
  | refuse_any(pick: u8)
  | refuse_at_once(pick: u8)  // It's surveyed again, and is refused before the ground is known.
  | retire(pick: u8)
  | survey_lower(pick: u8)  // A pipe is surveyed with other inverts, and perhaps unchanged too.
  | keep_both(pick: u8)
  | replace(pick: u8, rival: u8)
  | replace_upload(pick: u8)
  | crash

fn picked<T: Copy>(options: [T], pick: u8) -> T? {
  if options.is_empty() { none } else { options[pick % options.size] }
}

// Mostly picks an entry that has this status, but sometimes any other.
fn aim_at(plain: Model, status: Str, pick: u8) -> Int? {
  indexes = List.filled_by(plain.entries.size, index => index)
  picked(indexes.filter(index => pick >= 224 or plain.entries[index].status() == status), pick)
}

fn register_in_both(client: TestClient, edit plain: Model, spot: Spot) {
  id = "M{plain.holes.size}"
  register(client, [(id, model.meters(spot.x), model.meters(spot.y))])
  plain.register(id, spot)
}

fn upload_to_both(client: TestClient, edit plain: Model, sketches: [Sketch]) {
  rows = sketches.map(sketch => sketch.line())
  lines = sketches.map(sketch => Line { sketch })
  send_to_both(client, edit plain, survey(rows.map(row => row[..])), lines)
}

fn send_back_to_both(client: TestClient, edit plain: Model, pick: u8) {
  rejected = plain.entries.filter(entry => entry.verdict is :rejected(_, _))
  id = picked(rejected, pick)?.upload else return
  in_sheet = rejected.filter(entry => entry.upload == id)
  lines = in_sheet.map(entry => Line { sketch: entry.sketch, reason: entry.status() })
  send_to_both(client, edit plain, sheet_of(client, id), lines)
}

fn send_to_both(client: TestClient, edit plain: Model, file: Str, lines: [Line]) {
  id = "u{plain.entries.size}"
  expect client.put("/uploads/{id}", file, :text).status() == 201

  proposals = seen_manholes(client, "proposed").map(site => site.id)
  plain.upload(id, file, lines, proposals.filter(new => plain.holes.all(hole => hole.id != new)))
  expect_agreement(client, plain)
}

fn refuse_in_both(client: TestClient, edit entry: Entry) {
  reply = reject(client, entry.upload, entry.row, note: "Survey it again.")
  if entry.is_waiting() {
    expect reply.status() == 200
    entry.verdict = :rejected("by_reviewer", "Survey it again.")
  } else {
    expect conflict_code(reply) == "decided"
  }
}

fn retire_in_both(client: TestClient, edit plain: Model, index: Int) {
  entry = plain.entries[index]
  reply = retire(client, entry.upload, entry.row)
  if entry.verdict is :accepted {
    expect reply.status() == 200
    plain.retire(index)
  } else {
    expect conflict_code(reply) == "not_accepted"
  }
}

fn expect_answer(reply: Reply, refusal: Text?) {
  match refusal {
    some(code) => expect conflict_code(reply) == code
    none => expect reply.status() == 200
  }
}

// Mostly names one of the entry's conflicts, but sometimes any other row.
fn replace_in_both(client: TestClient, edit plain: Model, index: Int, pick: u8) {
  entry = copy plain.entries[index]
  is_aimed = entry.verdict is :conflicting and pick < 192
  former = picked(if is_aimed { plain.conflicts_of(entry) } else { copy plain.entries }, pick)
    else panic("a conflicting entry has a conflict")
  rival = plain.entries.find(former) else panic("it was picked from there")
  reply = replace_pipe(client, entry.upload, entry.row, former.key())
  expect_answer(reply, plain.replace_pipe(index, rival))
}

fn follow_confirmation(reply: Reply, edit plain: Model, proposal: Hole, spot: Spot) {
  rivals = plain.in_the_way(spot)
  if rivals.is_empty() {
    expect reply.status() == 200
    plain.decide(proposal, "existing", spot)
  } else {
    expect conflict_code(reply) == "too_close"
    expect rivals.any(hole => reply.text_at("message").words().has(hole.id))
    blamed = if spot == proposal.spot { "that proposal" } else { "the corrected position" }
    expect reply.text_at("message").ends_with(blamed)
  }
}

fn act_on_both(client: TestClient, edit plain: Model, action: Action) {
  indexes = List.filled_by(plain.entries.size, index => index)
  held = indexes.filter(index => plain.entries[index].status() == "held")
  proposals = plain.holes.filter(hole => hole.status == "proposed")
  match action {
    :register(spot) => register_in_both(client, edit plain, spot)
    :survey(sketches, meanwhile) => {
      upload_to_both(client, edit plain, sketches)
      if meanwhile is some(spot) { register_in_both(client, edit plain, spot) }
    }
    :survey_again(pick) => {
      sketch = picked(plain.entries, pick)?.sketch else return
      upload_to_both(client, edit plain, [sketch])
    }
    :send_back(pick) => send_back_to_both(client, edit plain, pick)
    :confirm(pick) => {
      proposal = picked(proposals, pick) else return
      reply = client.post("/manholes/{proposal.id}/confirm", "")
      follow_confirmation(reply, edit plain, proposal, proposal.spot)
    }
    :correct(pick, place) => {
      proposal = picked(proposals, pick) else return
      spot = Spot { x: (proposal.spot.x + place % 9 - 4).clamp(-6, 6), y: place / 9 % 3 }
      (x, y) = (model.meters(spot.x), model.meters(spot.y))
      reply = confirm_at(client, "/manholes/{proposal.id}", x, y)
      follow_confirmation(reply, edit plain, proposal, spot)
    }
    :reject(pick) => {
      proposal = picked(proposals, pick) else return
      expect client.post("/manholes/{proposal.id}/reject", "").status() == 200
      plain.decide(proposal, "rejected", proposal.spot)
    }
    :settle_tie(pick) => {
      edit entry = plain.entries[picked(held, pick) else return]
      side = picked([0, 1].filter(side => entry.ends[side].is_tied()), pick / 4) else return
      hole = picked(entry.ends[side].holes, pick / 8) else return
      choice = json.object().put(model.sides[side], hole.id).finish()
      expect resolve(client, entry.upload, entry.row, choice).status() == 200
      entry.choose(side, hole)
    }
    :refuse_waiting(pick) => {
      waiting = indexes.filter(index => plain.entries[index].is_waiting())
      refuse_in_both(client, edit plain.entries[picked(waiting, pick) else return])
    }
    :refuse_any(pick) =>
      refuse_in_both(client, edit plain.entries[picked(indexes, pick) else return])
    :refuse_at_once(pick) => {
      sketch = picked(plain.entries, pick)?.sketch else return
      upload_to_both(client, edit plain, [sketch])
      refuse_in_both(client, edit plain.entries[indexes.size])
    }
    :retire(pick) => retire_in_both(client, edit plain, aim_at(plain, "accepted", pick) else return)
    :survey_lower(pick) => {
      sketch = plain.entries[aim_at(plain, "accepted", pick) else return].sketch
      var sketches: List<Sketch> = [Sketch { ..sketch, top: 4, fall: 3 + pick / 16 % 2 }]
      if pick / 32 % 2 == 1 { sketches.push(sketch) }
      upload_to_both(client, edit plain, sketches)
    }
    :keep_both(pick) => {
      index = aim_at(plain, "conflicting", pick) else return
      reply = keep_both(client, plain.entries[index].upload, plain.entries[index].row)
      expect_answer(reply, plain.keep_both(index))
    }
    :replace(pick, rival) => {
      index = aim_at(plain, "conflicting", pick) else return
      replace_in_both(client, edit plain, index, rival)
    }
    :replace_upload(pick) => {
      id = copy plain.entries[aim_at(plain, "conflicting", pick) else return].upload
      expect replace_upload(client, id) == plain.replace_upload(id)
    }
    :crash => {
      kill()
      start([])
    }
  }
}

// Returns every status and reason that came up.
fn compare_with_model(actions: [Action]) -> Set<Text> {
  var plain = Model {}, met = Set<Text>()
  with_server(() => {
    start(model_settings)
    set_peer("elevation", :slow(500ms))
    admin = log_in("admin")
    for action in actions {
      act_on_both(admin, edit plain, action)
      met.extend(plain.entries.map(entry => entry.status()))

      wait(3s)
      accepted = seen_segments(admin, "accepted")
      plain.catch_up(entry => accepted.any(seen => seen.shows(entry)))
      expect_agreement(admin, plain)
    }

    for entries in plain.entries.chunks_by(entry => entry.upload[..]) {
      expect_downloads(admin, plain, entries)
    }
  })

  met
}

fn any_spot(edit rng: random.Rng) -> Spot { Spot { x: rng.below(13) - 6, y: rng.below(3) } }

fn any_sketch(edit rng: random.Rng) -> Sketch {
  Sketch {
    from: any_spot(edit rng),
    to: any_spot(edit rng),
    top: 4 + rng.below(3),
    fall: rng.below(6) - 1,
    bore: Bore.all[rng.below(if rng.chance(0.2) { 5 } else { 3 })],
    is_twin: rng.chance(0.2),
  }
}

fn any_action(edit rng: random.Rng) -> Action {
  pick = u8(rng.below(256))
  match rng.below(32) {
    0 => :register(any_spot(edit rng))
    1..=4 => {
      meanwhile = if rng.chance(0.3) { some(any_spot(edit rng)) } else { none }
      sketches = [
        any_sketch(edit rng),
        any_sketch(edit rng),
        any_sketch(edit rng),
        any_sketch(edit rng),
      ]
      :survey(sketches, meanwhile)
    }
    5..=7 => :survey_again(pick)
    8..=10 => :confirm(pick)
    11 => :reject(pick)
    12..=14 => :settle_tie(pick)
    15 => :refuse_waiting(pick)
    16 => :refuse_any(pick)
    17 => :refuse_at_once(pick)
    18 => :retire(pick)
    19..=21 => :survey_lower(pick)
    22 => :keep_both(pick)
    23 | 24 => :replace(pick, u8(rng.below(256)))
    25..=27 => :correct(pick, u8(rng.below(256)))
    28 | 29 => :send_back(pick)
    else => :replace_upload(pick)
  }
}

type Actions = List<Action> where it.size <= 12

test "the server agrees with a plain model" (actions: Actions) {
  set_time_limit(5m)

  // There's a pipe to begin with, so that even a few actions have something to meet.
  (from, to) = (Spot { x: 0, y: 0 }, Spot { x: 3, y: 0 })
  pipe = Sketch { from, to, top: 5, fall: 2, bore: :usual, is_twin: false }
  opening: List<Action> = [:register(from), :register(to), :survey([pipe; 4], none)]
  _ = compare_with_model(opening + actions)
}

// Generated lists are short, and seldom get as far as a duplicate or a settled tie.
test "the server agrees with the model in long runs, which reach every outcome" {
  set_time_limit(5m)
  var rng = random.new(1), met = Set<Text>()
  for _ in 0..20 {
    met.add_all(compare_with_model(List.filled_by(40, _ => any_action(edit rng))))
  }

  expect met.keys().sorted() == [
    "accepted", "awaiting_elevation", "awaiting_manhole", "bad_row", "by_reviewer", "conflicting",
    "duplicate", "held", "manhole_moved", "manhole_rejected", "no_ground", "resent", "retired",
    "superseded", "too_flat", "too_shallow", "unknown_diameter", "uphill", "zero_length",
  ]
}
