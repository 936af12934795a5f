// A slow, plain version of the service, written from SPEC.md and NOTES.md. It uses none of the
// service's code. runs.tests takes the same steps on both, and compares them after each.

// The map is so small that ties and near misses are common. Everything is counted in steps of
// 0.25 m, so the tolerance is two steps, and the cover is one.
pub const model_settings: List<Text> = [
  "SNAP_TOLERANCE=0.5", "REQUIRED_COVER=0.25", "MIN_SLOPES=200:40,300:10",
]

pub type East = Int where -6 <= it <= 6
pub type North = Int where 0 <= it <= 2
pub data Spot { x: East, y: North }

pub fn meters(steps: Int) -> Text { (F64(steps) / 4.0).to_fixed(3) }

// Neighboring spots mostly differ, so that the ground at the wrong one shows.
pub fn ground(spot: Spot) -> Int? {
  if spot.x == 5 { none } else { 6 + (spot.x + 2 * spot.y).floor_mod(3) }
}

pub table Bore | cell: Str {
  usual        | "200"
  between      | "250"
  wide         | "300"
  too_narrow   | "199"
  unreadable   | "wide"
}

pub type Top = Int where 4 <= it <= 6
pub type Fall = Int where -1 <= it <= 4
pub data Sketch { from: Spot, to: Spot, top: Top, fall: Fall, bore: Bore, is_twin: Bool }

pub fn Sketch.id(self) -> Text {
  if @is_twin { "twin" } else { "S" }
}

pub fn Sketch.line(self) -> Text {
  numbers = [@from.x, @from.y, @top, @to.x, @to.y, @top - @fall].map(steps => meters(steps))
  "{@id()},{numbers.join(",")},{@bore.cell}"
}

pub data Hole { id: Text, spot: Spot, status: Text, proposed_at: Spot? = none }

// An end is on its one manhole, is tied between several, or awaits them as proposals.
pub data End { spot: Spot, holes: List<Hole>, is_proposed: Bool = false, choice: Text? = none }

pub fn End.is_tied(self) -> Bool { not @is_proposed and @holes.size > 1 }

// `mention` is something that the sentence for the crew has to say.
pub type Verdict =
  | waiting
  | conflicting
  | accepted
  | superseded(by: (Text, Int))
  | retired
  | rejected(reason: Text, mention: Text)

// A row that's rejected at once has no ends. `is_due` says that it's going to be looked at again.
pub data Entry {
  upload: Text,
  row: Int,
  sketch: Sketch,
  ends: List<End> = [],
  verdict: Verdict = :waiting,
  is_due: Bool = false,
  replaces: (Text, Int)? = none,
}

pub fn Entry.key(self) -> (Text, Int) { (@upload, @row) }

pub fn Entry.status(self) -> Text {
  match @verdict {
    :conflicting => "conflicting"
    :accepted => "accepted"
    :superseded(_) => "superseded"
    :retired => "retired"
    :rejected(reason, _) => reason
    :waiting if @ends.any(end => end.is_tied()) => "held"
    :waiting if @ends.any(end => end.is_proposed) => "awaiting_manhole"
    :waiting => "awaiting_elevation"
  }
}

pub fn Entry.is_waiting(self) -> Bool { @verdict is :waiting | :conflicting }

// `files` has what was sent for each upload.
pub data Model { holes: List<Hole> = [], entries: List<Entry> = [], files: Map<Text, Text> = Map() }

// A row of a file. It has a reason if the file is a sheet of rejected rows.
pub data Line { sketch: Sketch, reason: Text = "" }

pub const sides: List<Text> = ["upstream", "downstream"]

fn squared(a: Spot, b: Spot) -> Int { (a.x - b.x).pow(2) + (a.y - b.y).pow(2) }

fn Model.near(self, spot: Spot, status: Str) -> List<Hole> {
  @holes.filter(hole => hole.status == status and squared(spot, hole.spot) <= 4)
}

fn Model.closest(self, spot: Spot) -> List<Hole> {
  near = @near(spot, "existing")
  near.filter(hole => near.all(other => squared(spot, hole.spot) <= squared(spot, other.spot)))
}

pub fn Model.register(edit self, id: Str, spot: Spot) {
  @holes.push(Hole { id, spot, status: "existing" })
  @reopen_ties_near(spot)
}

fn Model.reopen_ties_near(edit self, spot: Spot) {
  for edit entry in @entries {
    if entry.ends.any(end => end.is_tied() and squared(end.spot, spot) <= 4) { entry.is_due = true }
  }
}

// The spec doesn't say what a proposal is called, so `new_ids` has the service's names, in order.
pub fn Model.upload(edit self, upload: Str, file: Str, lines: [Line], new_ids: [Text]) {
  @files[upload] = file
  known = @holes.size
  for index, Line { sketch, reason } in lines {
    var entry = Entry { upload, row: index + 2, sketch }
    if reason is "by_reviewer" | "duplicate" | "resent" {
      entry.verdict = :rejected("resent", "afresh")
    } else if sketch.bore is :unreadable {
      entry.verdict = :rejected("bad_row", "diameter_mm")
    } else if sketch.fall < 0 {
      entry.verdict = :rejected("uphill", "above")
    } else if sketch.bore is :too_narrow {
      entry.verdict = :rejected("unknown_diameter", "narrow")
    } else {
      for spot in [sketch.from, sketch.to] {
        is_proposed = @closest(spot).is_empty()
        if is_proposed and @near(spot, "proposed").is_empty() {
          id = new_ids.get(@holes.size - known) else "a proposal that the service didn't make"
          @holes.push(Hole { id, spot, status: "proposed" })
        }

        holes = if is_proposed { @near(spot, "proposed") } else { @closest(spot) }
        entry.ends.push(End { spot, holes, is_proposed })
      }
    }

    entry.is_due = entry.status() == "awaiting_elevation"
    @entries.push(entry)
  }
}

// The manholes that stop a proposal from being confirmed here. The refusal has to name one of them.
pub fn Model.in_the_way(self, spot: Spot) -> List<Hole> { @closest(spot) }

// `spot` is the proposal's own, unless the reviewer corrects it. The map is less than 5 m across,
// so no correction is too far.
pub fn Model.decide(edit self, proposal: Hole, status: Str, spot: Spot) {
  proposed_at = if spot == proposal.spot { none } else { some(proposal.spot) }
  for edit hole in @holes {
    if hole.id == proposal.id { hole = Hole { id: proposal.id, spot, status, proposed_at } }
  }

  for edit entry in @entries {
    if entry.ends.any(end => end.holes.any(hole => hole.id == proposal.id)) { entry.is_due = true }
  }

  if status == "existing" { @reopen_ties_near(spot) }
}

pub fn Entry.choose(edit self, side: Int, hole: Hole) {
  @ends[side] = End { spot: @ends[side].spot, holes: [hole], choice: hole.id }
  @is_due = @status() == "awaiting_elevation"
}

pub fn Model.retire(edit self, index: Int) {
  @entries[index].verdict = :retired
  @reopen_conflicts(copy @entries[index])
}

fn Model.is_outdated(self, entry: Entry) -> Bool {
  entry.ends.any(end => @placed_again(end) != end)
}

// Returns the code of the refusal, if there is one.
pub fn Model.keep_both(edit self, index: Int) -> Text? {
  entry = copy @entries[index]
  if entry.verdict is not :conflicting or @conflicts_of(entry).any(other => is_same(other, entry)) {
    return "no_conflict"
  }

  if @is_outdated(entry) {
    @entries[index].is_due = true
    return "outdated"
  }

  @entries[index].verdict = :accepted
  @reopen_conflicts(entry)
  none
}

pub fn Model.replace_pipe(edit self, index: Int, rival: Int) -> Text? {
  (entry, former) = (copy @entries[index], copy @entries[rival])
  if entry.verdict is not :conflicting or not @conflicts_of(entry).has(former) {
    return "no_conflict"
  }

  if @keep_both(index) is some(refusal) { return refusal }
  @entries[index].replaces = former.key()
  @entries[rival].verdict = :superseded(entry.key())
  none
}

// Returns how many were replaced, and how many were left.
pub fn Model.replace_upload(edit self, upload: Str) -> (Int, Int) {
  before = copy self
  own = before.entries.filter(entry => entry.upload == upload and entry.verdict is :conflicting)
  earlier = before.entries[..before.entries.find_where(entry => entry.upload == upload) else 0]
  var replaced = 0
  for index, entry in before.entries {
    if not own.has(entry) { continue }
    if @is_outdated(entry) { @entries[index].is_due = true }

    id = entry.sketch.id()
    [pipe] = before.conflicts_of(entry).filter(other => other.sketch.id() == id) else continue
    if own.count(other => other.sketch.id() == id and share_holes(other, entry)) > 1 { continue }
    if before.entries.any(it => it.upload == upload and it.verdict == duplicate_of(pipe)) {
      continue
    }

    if @replace_pipe(index, earlier.find(pipe) else continue) is none { replaced += 1 }
  }

  (replaced, own.size - replaced)
}

fn Model.reopen_conflicts(edit self, changed: Entry) {
  for edit entry in @entries {
    if entry.verdict is :conflicting and share_holes(entry, changed) { entry.is_due = true }
  }
}

// Does the background work. The spec doesn't say which of two rival pipes is let in if both are
// checked at once, so the entries that `goes_first` picks are checked first.
pub fn Model.catch_up(edit self, goes_first: fn(Entry) -> Bool) {
  for is_first_pass in [true, false] {
    for index in 0..@entries.size {
      var entry = @entries[index]
      if entry.is_due and entry.is_waiting() and goes_first(entry) == is_first_pass {
        entry.verdict = :waiting
        entry.ends = entry.ends.map(end => @placed_again(end))
        entry.verdict = @verdict_on(entry, were: @entries[index].ends)
        entry.is_due = false
        @entries[index] = entry
      }
    }
  }
}

fn Model.placed_again(self, end: End) -> End {
  open = @near(end.spot, "proposed")
  if end.is_proposed and not open.is_empty() { return End { ..end, holes: open } }

  closest = @closest(end.spot)
  chosen = closest.filter(hole => end.choice == hole.id)
  if chosen.is_empty() { End { spot: end.spot, holes: closest } } else { end }
}

// `were` has its ends as they stood before they were placed again.
fn Model.verdict_on(self, entry: Entry, were: [End]) -> Verdict {
  if entry.ends.find_where(end => end.holes.is_empty()) is some(side) {
    awaited = @holes.filter(hole => were[side].holes.any(proposal => proposal.id == hole.id))
    is_moved = awaited.any(hole => hole.proposed_at is not none)
    reason = if is_moved { "manhole_moved" } else { "manhole_rejected" }
    return :rejected(reason, "the {sides[side]} end")
  }

  if entry.status() != "awaiting_elevation" { return :waiting }
  (sketch, holes) = (entry.sketch, entry.ends.map(end => end.holes[0]))
  if holes.first_where(hole => ground(hole.spot) is none) is some(hole) {
    return :rejected("no_ground", "at {hole.id}.")
  }

  length = F64(squared(holes[0].spot, holes[1].spot)).sqrt()
  if length == 0.0 { return :rejected("zero_length", "same place") }

  percent = if sketch.bore is :wide { 10 } else { 40 }
  if F64(sketch.fall * 100) / length < F64(percent) {
    return :rejected("too_flat", "from {holes[0].id} to {holes[1].id} is less than {percent}%")
  }

  for side, invert in [sketch.top, sketch.top - sketch.fall] {
    if ground(holes[side].spot) is some(level) and invert > level - 1 {
      return :rejected("too_shallow", "{sides[side]} invert")
    }
  }

  conflicts = @conflicts_of(entry)
  if conflicts.first_where(other => is_same(other, entry)) is some(original) {
    return duplicate_of(original)
  }

  if conflicts.is_empty() { :accepted } else { :conflicting }
}

fn duplicate_of(original: Entry) -> Verdict {
  :rejected("duplicate", "row {original.row} of the upload {original.upload}.")
}

pub fn Model.conflicts_of(self, entry: Entry) -> List<Entry> {
  @entries.filter(other => other.verdict is :accepted and share_holes(other, entry))
}

fn Entry.hole_ids(self) -> List<Text> { @ends.map(end => end.holes[0].id) }

fn share_holes(a: Entry, b: Entry) -> Bool { Set.of(a.hole_ids()) == Set.of(b.hole_ids()) }

fn is_same(a: Entry, b: Entry) -> Bool {
  Sketch { ..a.sketch, from: b.sketch.from, to: b.sketch.to } == b.sketch
    and a.hole_ids() == b.hole_ids()
}
