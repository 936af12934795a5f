// These tests break each rule in `State.rules` on purpose. The routes never do, so nothing else
// would notice if a rule were weakened or removed.
import ./access { Role }
import ./geometry { Meters }
import ./pipes { Junction, Survey, SurveyedEnd }
import ./standards { Criteria }
import ./survey_file { Cells }

with settings.Given = settings.give(Standards { tolerance: 0.5 })

fn manhole(x: geometry.Coordinate, status: ManholeStatus) -> Manhole {
  Manhole { at: Point { x, y: 0 }, status }
}

fn upload(crew: Str, row_count: Size) -> Upload {
  Upload { crew, at: Moment.epoch(), file: attachments.fake_file(), row_count }
}

pub fn row_with(outcome: Outcome) -> Segment {
  Segment { cells: Cells { texts: List.filled(8, Text()) }, outcome }
}

fn add_upload(edit state: State, id: Str, crew: Str, row_count: Size) {
  state.uploads.put(id, upload(crew, row_count))
  for row in 0..row_count {
    state.segments.put((id, row), row_with(:rejected(:unknown_diameter)))
  }
}

fn city() -> State {
  var state = State {}
  state.manholes.put("A", manhole(0, :existing))
  state.manholes.put("B", manhole(50, :existing))
  state.manholes.put("P", manhole(100, :proposed))
  state.manholes.put("R", manhole(150, :rejected))
  add_upload(edit state, "elm", "ann", 3)
  state
}

// Returns the first rule that stops someone with this role from making this edit to `city()`, or ""
// if none does. The tests name the rule, so that another one can't hide its loss.
fn refusal(role: Role, make_edit: fn(edit State)) -> Text { refusal_after(city(), role, make_edit) }

fn refusal_after(before: State, role: Role, make_edit: fn(edit State)) -> Text {
  var after = copy before, tx = saved_state.fake_tx("ann", Moment.epoch(), role.rank)
  make_edit(edit after)
  saved_state.run_rules(before, after, edit tx)
  tx.broken_rule.map(broken => Text("{broken.text()}")) else Text()
}

fn corrected(from: geometry.Coordinate, to: geometry.Coordinate) -> Manhole {
  Manhole { ..manhole(to, :existing), proposed_at: Point { x: from, y: 0 } }
}

test "a manhole is never removed, and moves only as it's confirmed" {
  rule = "a manhole is never removed, and moves only as it's confirmed"
  expect refusal(:admin, state => state.manholes.put("A", manhole(1, :existing))) == rule
  expect refusal(:admin, state => state.manholes.remove("P")) == rule

  expect refusal(:reviewer, state => state.manholes.put("P", corrected(100, 101))) == ""
  expect refusal(:admin, state => state.manholes.put("A", corrected(0, 1))) == rule
  expect refusal(:admin, state => state.manholes.put("R", corrected(150, 151))) == rule
  for status in [ManholeStatus.proposed, ManholeStatus.rejected] {
    moved = Manhole { ..corrected(100, 101), status }
    expect refusal(:admin, state => state.manholes.put("P", moved)) == rule
  }
}

test "just a corrected manhole records where it was proposed" {
  rule = "just a corrected manhole records where it was proposed"
  for wrong in [manhole(101, :existing), corrected(99, 101), corrected(100, 100)] {
    expect refusal(:admin, state => state.manholes.put("P", wrong)) == rule
  }

  expect refusal(:admin, state => state.manholes.put("N", corrected(8, 9))) == rule

  var before = city()
  before.manholes.put("P", corrected(100, 101))
  forgetful = manhole(101, :existing)
  expect refusal_after(before, :admin, state => state.manholes.put("P", forgetful)) == rule
}

test "only a reviewer decides that a manhole exists, and that's final" {
  rule = "only a reviewer decides that a manhole exists, and that's final"
  expect refusal(:crew, state => state.manholes.put("N", manhole(9, :proposed))) == ""
  for id in ["N", "P"] {
    status = each(ManholeStatus.existing, ManholeStatus.rejected)
    expect refusal(:reviewer, state => state.manholes.put(id, manhole(100, status))) == ""
    expect refusal(:crew, state => state.manholes.put(id, manhole(100, status))) == rule
  }

  expect refusal(:admin, state => state.manholes.put("A", manhole(0, :rejected))) == rule
  expect refusal(:admin, state => state.manholes.put("R", manhole(150, :existing))) == rule
}

test "a manhole moves by at most 5 m, or the tolerance" {
  rule = "a manhole moves by at most 5 m, or the tolerance"
  expect refusal(:admin, state => state.manholes.put("P", corrected(100, 105))) == ""
  expect refusal(:admin, state => state.manholes.put("P", corrected(100, 105.001))) == rule
}

test "no proposal is confirmed within the tolerance of a manhole" {
  rule = "no proposal is confirmed within the tolerance of a manhole"
  for (x, broken) in [(Meters.units(100_500), rule), (Meters.units(100_501), "")] {
    var before = city()
    before.manholes.put("N", manhole(x, :existing))
    confirmed = manhole(100, :existing)
    expect refusal_after(before, :admin, state => state.manholes.put("P", confirmed)) == broken
    expect refusal_after(before, :admin, state => state.manholes.put("M", confirmed)) == ""
  }

  var before = city()
  before.manholes.put("P", manhole(55, :proposed))
  moved = corrected(55, 50.5)
  expect refusal_after(before, :admin, state => state.manholes.put("P", moved)) == rule
}

test "an upload is never changed or removed" {
  rule = "an upload is never changed or removed"
  expect refusal(:admin, state => state.uploads.put("elm", upload("bo", 3))) == rule
  expect refusal(:admin, state => state.uploads.remove("elm")) == rule
}

test "an account stays within its quota" {
  var before = city()
  before.uploads.put("oak", upload("ann", 499_996))
  expect refusal_after(before, :crew, state => add_upload(edit state, "ash", "ann", 1)) == ""
  expect refusal_after(before, :crew, state => add_upload(edit state, "ash", "ann", 2))
    == "This account has uploaded too many segments."
}

test "an upload has a segment for each of its rows" {
  rule = "an upload has a segment for each of its rows"
  expect refusal(:crew, state => add_upload(edit state, "oak", "ann", 2)) == ""
  expect refusal(:crew, state => state.uploads.put("oak", upload("ann", 2))) == rule
}

test "a segment is only added along with its upload" {
  key: SegmentKey = (each("elm", "oak"), 9)
  expect refusal(:admin, state => state.segments.put(key, row_with(:rejected(:unknown_diameter))))
    == "a segment is only added along with its upload"
}

test "a segment is never removed, and a decision on it is final" {
  rule = "a segment is never removed, and a decision on it is final"
  expect refusal(:admin, state => state.segments.remove(("elm", 0))) == rule
  another_reason = row_with(:rejected(:defect(:uphill)))
  expect refusal(:admin, state => state.segments.put(("elm", 0), another_reason)) == rule
}

pub fn site_at(id: Str, x: geometry.Coordinate) -> Site { Site { id, at: Point { x, y: 0 } } }

// A segment from A to an endpoint at `x`.
pub fn pending_to(x: geometry.Coordinate, downstream: Placement) -> Pending {
  Pending {
    survey: Survey {
      upstream: SurveyedEnd { at: Point { x: 0, y: 0 }, invert: 98 },
      downstream: SurveyedEnd { at: Point { x, y: 0 }, invert: 97 },
      diameter: 200,
    },
    criteria: Criteria { tolerance: 0.5, cover: 1, min_slope: 0.4 },
    upstream: :snapped(site_at("A", 0)),
    downstream,
  }
}

// B2 is 0.6 m east of B.
fn city_with(pending: Pending) -> State {
  var state = city()
  state.manholes.put("B2", manhole(50.6, :existing))
  state.segments.put(("elm", 0), row_with(:pending(pending)))
  state
}

// Returns the rule that stops this role from taking the segment from `was` to `now`.
fn step_refusal(role: Role, was: Pending, now: Outcome) -> Text {
  refusal_after(city_with(was), role, state => state.segments.put(("elm", 0), row_with(now)))
}

fn refusal_to_accept(pending: Pending, to: Site) -> Text {
  top = Junction { manhole: site_at("A", 0), ground: 100 }
  pipe = pipes.check(pending.survey, pending.criteria, top, Junction { manhole: to, ground: 100 })
  step_refusal(:admin, pending, :accepted(pipe))
}

test "a pipe joins the nearest existing manholes, or ones chosen from a tie" {
  rule = "a pipe joins the nearest existing manholes, or ones chosen from a tie"
  (b, b2, p) = (site_at("B", 50), site_at("B2", 50.6), site_at("P", 100))
  expect refusal_to_accept(pending_to(50.299, :snapped(b)), b) == ""
  expect refusal_to_accept(pending_to(50.299, :chosen(b2)), b2) == rule
  expect refusal_to_accept(pending_to(50.3, :snapped(b)), b) == rule
  expect refusal_to_accept(pending_to(50.3, :chosen(b)), b) == ""
  expect refusal_to_accept(pending_to(50.3, :chosen(b)), b2) == rule
  expect refusal_to_accept(pending_to(100, :snapped(p)), p) == rule
}

test "a pipe joins a corrected manhole only at the corrected position" {
  rule = "a pipe joins the nearest existing manholes, or ones chosen from a tie"
  pending = pending_to(100, :proposed([site_at("P", 100)]))
  var before = city_with(pending)
  before.manholes.put("P", corrected(100, 100.2))
  top = Junction { manhole: site_at("A", 0), ground: 100 }
  for (site, broken) in [(site_at("P", 100.2), ""), (site_at("P", 100), rule)] {
    bottom = Junction { manhole: site, ground: 100 }
    saved = row_with(:accepted(pipes.check(pending.survey, pending.criteria, top, bottom)))
    expect refusal_after(before, :admin, state => state.segments.put(("elm", 0), saved)) == broken
  }
}

test "a segment keeps its row's measurements, and its first criteria" {
  rule = "a segment keeps its row's measurements, and its first criteria"
  pending = pending_to(100, :proposed([site_at("P", 100)]))
  for (invert, broken) in [("97", ""), ("97.001", rule)] {
    cells = Cells { texts: ["S1", "0", "0", "98", "100", "0", invert, "200"] }
    expect broken == refusal(:crew, state => {
      state.uploads.put("oak", upload("ann", 1))
      state.segments.put(("oak", 2), Segment { cells, outcome: :pending(pending) })
    })
  }

  var altered = pending
  if each(true, false) { altered.survey.diameter = 900 } else { altered.criteria.cover = 0 }
  expect step_refusal(:admin, pending, :pending(altered)) == rule
}

test "only a reviewer settles a tie, or rejects by hand" {
  rule = "only a reviewer settles a tie, or rejects by hand"
  (b, b2) = (site_at("B", 50), site_at("B2", 50.6))
  (held, settled) = (pending_to(50.3, :tied([b, b2])), pending_to(50.3, :chosen(b)))
  expect step_refusal(:reviewer, held, :pending(settled)) == ""
  expect step_refusal(:crew, held, :pending(settled)) == rule
  expect step_refusal(:reviewer, held, :pending(pending_to(50.3, :chosen(site_at("A", 0))))) == rule

  untied = pending_to(50.3, :snapped(b))
  expect step_refusal(:reviewer, untied, :pending(settled)) == rule

  refused = Outcome.rejected(:by_reviewer("Survey it again."))
  for waiting in [held, untied, pending_to(100, :proposed([site_at("P", 100)]))] {
    expect step_refusal(:reviewer, waiting, refused) == ""
    expect step_refusal(:crew, waiting, refused) == rule
  }
}

// A sound pipe between A and B, whose upstream invert is `top`.
fn pipe_at(top: geometry.Elevation, is_reversed: Bool = false) -> Pipe {
  var pending = pending_to(50, :snapped(site_at("B", 50)))
  var from = site_at("A", 0)
  var to = site_at("B", 50)
  pending.survey.upstream.invert = top
  if is_reversed {
    swap(edit from, edit to)
    swap(edit pending.survey.upstream.at, edit pending.survey.downstream.at)
  }

  (first, second) = (Junction { manhole: from, ground: 100 }, Junction { manhole: to, ground: 100 })
  pipes.check(pending.survey, pending.criteria, first, second) catch _ { panic("it's sound") }
}

fn contender(pipe: Pipe) -> segment.Contender {
  segment.Contender { pipe, is_upstream_chosen: false, is_downstream_chosen: false }
}

// The rows of "elm" have these outcomes.
fn city_of(outcomes: [Outcome]) -> State {
  var state = city()
  for row, outcome in outcomes { state.segments.put(("elm", row), row_with(outcome)) }
  state
}

test "only a reviewer lets a pipe in beside another" {
  rule = "only a reviewer lets a pipe in beside another"
  (first, second) = (pipe_at(98), pipe_at(98.1, is_reversed: each(false, true)))
  accepted = row_with(:accepted(second))
  conflict = city_of([:accepted(first), :conflicting(contender(second))])
  expect refusal_after(conflict, :reviewer, state => state.segments.put(("elm", 1), accepted)) == ""
  expect refusal_after(conflict, :crew, state => state.segments.put(("elm", 1), accepted)) == rule

  // Nobody has been shown this one's conflict.
  unchecked = city_of([:accepted(first), :pending(contender(second).pending())])
  expect refusal_after(unchecked, :admin, state => state.segments.put(("elm", 1), accepted)) == rule

  unjoined = city_of([:conflicting(contender(first)), :conflicting(contender(second))])
  expect refusal_after(unjoined, :crew, state => state.segments.put(("elm", 1), accepted)) == ""
  expect rule == refusal_after(unjoined, :crew, state => {
    state.segments.put(("elm", 0), row_with(:accepted(first)))
    state.segments.put(("elm", 1), accepted)
  })
}

fn reviewed(outcome: Outcome) -> Segment { Segment { ..row_with(outcome), reviewed_by: "ann" } }

// Returns the rule that stops this role from giving the first of these rows a new record.
fn refusal_of_first(role: Role, outcomes: [Outcome], now: Segment) -> Text {
  refusal_after(city_of(outcomes), role, state => state.segments.put(("elm", 0), now))
}

test "only a reviewer takes a pipe out, and its record is kept" {
  rule = "only a reviewer takes a pipe out, and its record is kept"
  pipe = pipe_at(98)
  (accepted, retired) = (Outcome.accepted(pipe), Outcome.retired(pipe, "dug up"))
  expect refusal_of_first(:reviewer, [accepted], reviewed(retired)) == ""
  expect refusal_of_first(:crew, [accepted], reviewed(retired)) == rule
  expect refusal_of_first(:admin, [accepted], row_with(retired)) == rule
  expect refusal_of_first(:admin, [:conflicting(contender(pipe))], reviewed(retired)) == rule

  others: List<Outcome> = [
    :retired(pipe_at(98.1), "dug up"),
    :conflicting(contender(pipe)),
    :rejected(:by_reviewer("no")),
    accepted,
  ]

  for other in others {
    expect refusal_of_first(:admin, [accepted], reviewed(other)) == rule
  }

  expect refusal_of_first(:admin, [retired], reviewed(accepted))
    == "a segment is never removed, and a decision on it is final"
}

test "a replacement takes one pipe out and lets the other in" {
  rule = "a replacement takes one pipe out and lets the other in"
  (former, new) = (pipe_at(98), pipe_at(98.1))
  before = city_of([:accepted(former), :conflicting(contender(new))])
  outgoing = reviewed(:superseded(former, ("elm", 1)))
  incoming = Segment { ..reviewed(:accepted(new)), replaces: ("elm", 0) }

  // Each has the new records of rows 0 and 1, if they change.
  changes: List<(Segment?, Segment?, Text)> = [
    (outgoing, incoming, ""),
    (outgoing, none, rule),
    (none, incoming, rule),
    (outgoing, reviewed(:accepted(new)), rule),
    (outgoing, Segment { ..incoming, outcome: :rejected(:by_reviewer("no")) }, rule),
    (reviewed(:retired(former, "dug up")), incoming, rule),
    (reviewed(:superseded(former, ("elm", 2))), incoming, rule),
  ]

  for (first, second, broken) in changes {
    expect broken == refusal_after(before, :reviewer, state => {
      if first is some(saved) { state.segments.put(("elm", 0), saved) }
      if second is some(saved) { state.segments.put(("elm", 1), saved) }
    })
  }
}

test "uploads are in the order of saving, and an older release's are in the order of their times" {
  saved_at = [(0, 5), (0, 9), (3, 9), (4, 9), (5, 1)].map(((number, seconds)) => {
    Upload { ..upload("ann", 1), number, at: Moment.from_seconds(seconds) }
  })

  for i, one in saved_at {
    for j, other in saved_at { expect one.is_before(other) == (i < j) }
  }
}
