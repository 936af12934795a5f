// The stored data, and the rules that every change to it has to pass.
import settings
import server/attachments
import server/saved_state { Tx }
import server/store
import ./access
import ./deciding
import ./geometry { Distance, Point, is_within, lies_within, squared_distance }
import ./manhole_search { ManholeGrid, sites_near }
import ./pipes { Pipe, Span }
import ./placement { Placement }
import ./queues { Queued }
import ./segment { Outcome, Pending, Segment, SegmentKey }
import ./snapping { Site, has_no_repeats }
import ./standards { Standards }
import ./tie_search { Square }

const max_rows_per_account = 500_000

pub type ManholeStatus = existing | proposed | rejected

pub data Manhole {
  at: Point,
  status: ManholeStatus,
  proposed_by: SegmentKey? = none,
  reviewed_by: Text? = none,   // the member who registered, confirmed or rejected it
  proposed_at: Point? = none,  // only if it was confirmed somewhere else
}

pub data ManholeIndexes {
  status: store.Index<Text>,
  square: store.Index<(Text, Int, Int, Int)>,  // by status, width, column and row
}

pub ManholeIndexes is store.Indexes<Text, Manhole> {
  fn add_keys(edit self, _id: Text, manhole: Manhole) {
    claim every key: (Text, Int, Int, Int) {
      @square.has(key)
        == ((old @square).has(key) or any grid: ManholeGrid { key == grid.key_of(manhole) })
    }

    @status.add(manhole.status.name)
    for grid in ManholeGrid.all { @square.add(grid.key_of(manhole)) }
  }
}

// `crew` is the id of the member who sent the file. `number` counts from 1 in the order of saving,
// since two uploads can share a time and the clock can go back. It's 0 if an older release saved
// it.
pub data Upload { crew: Text, at: Moment, file: attachments.File, row_count: Size, number: Int = 0 }

pub fn Upload.is_before(self, other: Upload) -> Bool { (@number, @at) < (other.number, other.at) }

pub data UploadIndexes { time: store.Index<Moment>, rows_by_crew: store.Index<Text> }

pub UploadIndexes is store.Indexes<Text, Upload> {
  fn add_keys(edit self, _id: Text, upload: Upload) {
    @time.add(upload.at)
    @rows_by_crew.add_amount(upload.crew, upload.row_count)
  }
}

// Two accepted segments that agree in all of this would be one pipe, recorded twice.
pub data Fingerprint {
  from: Text,
  to: Text,
  id: Text,
  diameter: Int,
  upstream_invert: Int,
  downstream_invert: Int,
}

pub Fingerprint is Ordered

// Returns none unless the segment is accepted.
pub fn Fingerprint.of(saved: Segment) -> Fingerprint? {
  :accepted(pipe) = saved.outcome else return none
  Fingerprint.new(saved.cells.get(:id), pipe)
}

fn Fingerprint.new(id: Str, pipe: Pipe) -> Fingerprint {
  Fingerprint {
    from: pipe.upstream.manhole.id,
    to: pipe.downstream.manhole.id,
    id,
    diameter: pipe.survey.diameter,
    upstream_invert: pipe.survey.upstream.invert.units,
    downstream_invert: pipe.survey.downstream.invert.units,
  }
}

pub data SegmentIndexes {
  status: store.Index<Text>,
  fingerprint: store.Index<Fingerprint>,
  proposal: store.Index<Text>,  // the proposed manholes that it's waiting for
  tie: store.Index<Square>,     // where a new manhole could change one of its ties
  joins: store.Index<Span>,     // its manholes, if it's accepted
  contests: store.Index<Span>,  // its manholes, if it's conflicting
}

pub SegmentIndexes is store.Indexes<SegmentKey, Segment> {
  fn add_keys(edit self, _key: SegmentKey, saved: Segment) {
    claim every name: Text {
      @status.has(name) == ((old @status).has(name) or name == saved.outcome.status().name)
    }

    claim every print: Fingerprint {
      @fingerprint.has(print) == ((old @fingerprint).has(print) or Fingerprint.of(saved) == print)
    }

    claim every id: Text {
      @proposal.has(id) == ((old @proposal).has(id) or saved.outcome.awaits(id))
    }

    claim every square: Square {
      @tie.has(square)
        == ((old @tie).has(square) or tie_search.squares_of(saved.outcome).has(square))
    }

    claim every span: Span {
      @joins.has(span) == ((old @joins).has(span) or saved.outcome.joins(span))
    }

    claim every span: Span {
      @contests.has(span) == ((old @contests).has(span) or saved.outcome.contests(span))
    }

    @status.add(saved.outcome.status().name)
    if saved.outcome is :accepted(pipe) { @joins.add(pipe.span()) }
    if saved.outcome is :conflicting(contender) { @contests.add(contender.pipe.span()) }
    for square in tie_search.squares_of(saved.outcome) { @tie.add(square) }
    if Fingerprint.of(saved) is some(fingerprint) { @fingerprint.add_unique(fingerprint) }
    if saved.outcome is :pending(pending) {
      for site in pending.upstream.proposals() { @proposal.add(site.id) }
      for site in pending.downstream.proposals() { @proposal.add(site.id) }
    }
  }
}

pub type State {
  pub manholes: store.Table<Text, Manhole, store.InMemory, ManholeIndexes> = store.Table(),
  pub uploads: store.Table<Text, Upload, store.InMemory, UploadIndexes> = store.Table(),
  pub segments: store.Table<SegmentKey, Segment, store.InMemory, SegmentIndexes> = store.Table(),
  pub queued: Queued = Queued.empty(),
}

pub State is store.Tables

// Whether `site` is a stored manhole that has this status.
pub spec fn State.has_site(self, site: Site, status: ManholeStatus) -> Bool {
  @manholes.row(site.id) is some(manhole) and manhole.at == site.at and manhole.status == status
}

// The segments that are listed as waiting for this proposal.
pub fn State.segments_awaiting(self, id: Str) -> List<SegmentKey> {
  claim every key: SegmentKey {
    result.has(key) == (@segments.row(key) is some(saved) and saved.outcome.awaits(id))
  }

  @segments.all_with_key(it => it.proposal, id).keys()
}

// The accepted pipes between two manholes.
pub fn State.pipes_at(self, span: Span) -> List<(SegmentKey, Segment)> {
  @segments.all_with_key(it => it.joins, span).to_list()
}

pub fn State.is_joined(self, span: Span) -> Bool {
  claim result == any key: SegmentKey {
    @segments.row(key) is some(saved) and saved.outcome.joins(span)
  }

  spec keys = @segments.rows_with(it => it.joins, span).keys()
  prove if keys.size > 0 {
    @segments.row(keys[0]) is some(saved) and saved.outcome.joins(span)
  }

  @segments.count_by(it => it.joins, span) > 0
}

// The segments that conflict between two manholes.
pub fn State.contenders_at(self, span: Span) -> List<SegmentKey> {
  claim every key: SegmentKey {
    result.has(key) == (@segments.row(key) is some(saved) and saved.outcome.contests(span))
  }

  @segments.all_with_key(it => it.contests, span).keys()
}

// The accepted pipe that this one would repeat, under this id.
pub fn State.original_of(self, id: Str, pipe: Pipe) -> SegmentKey? {
  claim match result {
    some(key) => deciding.is_copy(@segments.row(key), id, pipe)
    none => not deciding.repeats_a_pipe(self, id, pipe)
  }

  @segments.find(it => it.fingerprint, Fingerprint.new(id, pipe))?.0
}

pub const database = saved_state.Database<State>.new()

pub State is saved_state.Stored {
  keeps_members = true
  keeps_files = true
  keeps_jobs = true

  fn rules(before: State, after: State, edit tx: Tx) {
    // A new table won't compile until it's listed here.
    State { manholes, uploads, segments, queued: _ } = after
    by_reviewer = access.is_reviewer(tx.role)

    stay_put = manholes.all_changes(before.manholes, (_, was, now) => {
      was is none or was?.at == now?.at or (was?.status == :proposed and now?.status == :existing)
    })

    kept_stay_put =
      tx.keeps_rule("a manhole is never removed, and moves only as it's confirmed", stay_put)
    proved require kept_stay_put

    traceable = manholes.all_changes(before.manholes, (_, was, now) => {
      has_moved = was is not none and was?.at != now?.at
      now?.proposed_at == if has_moved { was?.at } else { was?.proposed_at }
    })

    kept_traceable =
      tx.keeps_rule("just a corrected manhole records where it was proposed", traceable)
    proved require kept_traceable

    reviewed = manholes.all_changes(before.manholes, (_, was, now) => {
      is_manhole_step(was?.status, now?.status, by_reviewer)
    })

    kept_reviewed =
      tx.keeps_rule("only a reviewer decides that a manhole exists, and that's final", reviewed)
    proved require kept_reviewed

    tolerance = settings.Given<Standards>.get().tolerance
    moved_little = manholes.all_changes(before.manholes, (_, was, now) => {
      (some(proposal), some(manhole)) = (was, now) else return true
      is_within(proposal.at, manhole.at, 5) or is_within(proposal.at, manhole.at, tolerance)
    })

    kept_moved_little =
      tx.keeps_rule("a manhole moves by at most 5 m, or the tolerance", moved_little)
    proved require kept_moved_little

    stands_apart = manholes.all_changes(before.manholes, (id, was, now) => {
      some(Manhole { at, status: :existing, .. }) = now else return true
      was?.status != :proposed
        or sites_near(after, at, tolerance, :existing).all(site => site.id == id)
    })

    kept_stands_apart =
      tx.keeps_rule("no proposal is confirmed within the tolerance of a manhole", stands_apart)
    proved require kept_stands_apart

    uploads_stay = uploads.all_old_rows(before.uploads, _ => false)
    kept_uploads_stay = tx.keeps_rule("an upload is never changed or removed", uploads_stay)
    proved require kept_uploads_stay

    complete = uploads.all_changes(before.uploads, (id, _, now) => {
      now?.row_count == segments.count_under(id)
    })

    tx.guard_rule("an upload has a segment for each of its rows", complete)

    in_an_upload = segments.all_changes(before.segments, (key, was, _) => {
      was is not none or (uploads.has(key.0) and not before.uploads.has(key.0))
    })

    tx.guard_rule("a segment is only added along with its upload", in_an_upload)

    settled_once = segments.all_changes(before.segments, (_, was, now) => {
      is_open = is_waiting(was?.outcome) or was?.outcome is some(:accepted(_))
      was is none or (is_open and was?.cells == now?.cells)
    })

    kept_settled_once =
      tx.keeps_rule("a segment is never removed, and a decision on it is final", settled_once)
    proved require kept_settled_once

    left_by_review = segments.all_changes(before.segments, (_, was, now) => {
      some(Segment { outcome: :accepted(pipe), .. }) = was else return former_pipe(now) is none
      by_reviewer and former_pipe(now) == pipe and now?.reviewed_by == tx.user_id
    })

    kept_left_by_review =
      tx.keeps_rule("only a reviewer takes a pipe out, and its record is kept", left_by_review)
    proved require kept_left_by_review

    as_surveyed = segments.all_changes(before.segments, (_, was, now) => keeps_terms(was, now))
    kept_as_surveyed =
      tx.keeps_rule("a segment keeps its row's measurements, and its first criteria", as_surveyed)
    proved require kept_as_surveyed

    snapped_right = segments.all_changes(before.segments, (_, was, now) => {
      some(:accepted(pipe)) = now?.outcome else return true
      pending = was?.outcome.waiting() else return false
      after.is_snapped_right(pipe, pending)
    })

    kept_snapped_right = tx.keeps_rule(
      "a pipe joins the nearest existing manholes, or ones chosen from a tie",
      snapped_right,
    )
    proved require kept_snapped_right

    chosen_in_review = segments.all_changes(before.segments, (_, was, now) => {
      is_reviewed_right(was?.outcome, now?.outcome, by_reviewer)
    })

    kept_chosen_in_review =
      tx.keeps_rule("only a reviewer settles a tie, or rejects by hand", chosen_in_review)
    proved require kept_chosen_in_review

    joins_alone = segments.all_changes(before.segments, (key, was, now) => {
      some(:accepted(pipe)) = now?.outcome else return true
      (by_reviewer and was?.outcome is some(:conflicting(_)))
        or segments.all_with_key(it => it.joins, pipe.span()).keys().all(other => other == key)
    })

    kept_joins_alone = tx.keeps_rule("only a reviewer lets a pipe in beside another", joins_alone)
    proved require kept_joins_alone

    swapped_whole = segments.all_changes(before.segments, (key, was, now) => {
      saved = now else return true
      if saved.outcome is :superseded(_, successor) and not is_swap(before, after, key, successor) {
        return false
      }

      saved.replaces == was?.replaces
        or (saved.replaces is some(rival) and is_swap(before, after, rival, key))
    })

    kept_swapped_whole =
      tx.keeps_rule("a replacement takes one pipe out and lets the other in", swapped_whole)
    proved require kept_swapped_whole

    // Segments are kept in memory, so one account mustn't be able to fill it.
    within_quota = uploads.all_new_values(
      before.uploads,
      upload => upload.crew,
      crew => {
        uploads.sum_by(it => it.rows_by_crew, crew) <= max_rows_per_account
      },
    )
    tx.guard_rule(
      "an account stays within its quota",
      within_quota,
      message: "This account has uploaded too many segments.",
    )

    // These two aren't guarded, since one decision can affect any number of segments.
    if not tx.skips_proof {
      proved require every key: SegmentKey {
        if deciding.is_stranded(after, key) { deciding.is_stranded(before, key) }
      }

      proved require if deciding.is_valid(before) { deciding.is_valid(after) }
    }
  }
}

fn is_manhole_step(was: ManholeStatus?, now: ManholeStatus?, by_reviewer: Bool) -> Bool {
  match was {
    none | some(:proposed) => now == :proposed or by_reviewer
    some(:existing) | some(:rejected) => now == was
  }
}

fn is_waiting(outcome: Outcome?) -> Bool { outcome is some(:pending(_) | :conflicting(_)) }

// The record of a pipe that has left the network.
fn former_pipe(saved: Segment?) -> Pipe? {
  if saved?.outcome is some(:superseded(pipe, _) | :retired(pipe, _)) { pipe } else { none }
}

// Whether a change put one segment in the place of a pipe between the same manholes, and linked
// them.
fn is_swap(before: State, after: State, outgoing: SegmentKey, incoming: SegmentKey) -> Bool {
  some(:accepted(former)) = before.segments.get(outgoing)?.outcome else return false
  some(:conflicting(contender)) = before.segments.get(incoming)?.outcome else return false
  former.span() == contender.pipe.span()
    and after.segments.get(outgoing)?.outcome == :superseded(former, incoming)
    and after.segments.get(incoming) is some(saved)
    and saved.outcome == :accepted(contender.pipe)
    and saved.replaces == outgoing
}

fn keeps_terms(was: Segment?, now: Segment?) -> Bool {
  saved = now else return true
  (survey, criteria) = saved.outcome.terms() else return true
  earlier = was else return saved.cells.say(survey)
  earlier.outcome.terms() == (survey, criteria)
}

pub fn State.is_snapped_right(self, pipe: Pipe, was: Pending) -> Bool {
  (survey, tolerance) = (was.survey, was.criteria.tolerance)
  pipe.survey == survey
    and pipe.criteria == was.criteria
    and @is_best_site(pipe.upstream.manhole, survey.upstream.at, tolerance, was.upstream)
    and @is_best_site(pipe.downstream.manhole, survey.downstream.at, tolerance, was.downstream)
}

// This checks the result of snapping, so it mustn't call that code.
fn State.is_best_site(self, site: Site, point: Point, tolerance: Distance, was: Placement) -> Bool {
  near = sites_near(self, point, tolerance, :existing)
  near.has(site) and near.all(other => {
    lead = squared_distance(point, other.at) - squared_distance(point, site.at)
    other == site or lead > 0 or (lead == 0 and was.choice() == site)
  })
}

// Whether any new choice is a reviewer's, from a tie, and any rejection by hand is a reviewer's, of
// a waiting segment.
fn is_reviewed_right(was: Outcome?, now: Outcome?, by_reviewer: Bool) -> Bool {
  if now is some(:rejected(:by_reviewer(_))) { return by_reviewer and is_waiting(was) }

  (before, after) = (ends_of(was), ends_of(now))
  is_chosen_right(before?.0, after?.0, by_reviewer)
    and is_chosen_right(before?.1, after?.1, by_reviewer)
}

fn ends_of(outcome: Outcome?) -> (Placement, Placement)? {
  pending = try outcome?.waiting()
  (pending.upstream, pending.downstream)
}

fn is_chosen_right(was: Placement?, now: Placement?, by_reviewer: Bool) -> Bool {
  some(:chosen(site)) = now else return true
  was == now or (by_reviewer and was is some(:tied(sites)) and sites.has(site))
}
