// The stored tables, and their indexes. rules/ has what every change to them has to pass.
part rules/manhole_rules, rules/upload_rules, rules/segment_rules

import settings
import server/attachments
import server/saved_state { Tx }
import server/store
import ./access
import ./deciding
import ./geometry { Distance, Point, is_within, squared_distance }
import ./manhole_search { ManholeGrid, sites_near }
import ./pipes { Pipe, Span }
import ./placement { Placement }
import ./queues { Queued }
import ./segment { Outcome, Pending, Segment, SegmentKey }
import ./snapping { Site }
import ./standards { Standards }
import ./tie_search { Square }

pub type ManholeStatus = existing | proposed | rejected

pub data Manhole {
  at: Point,
  status: ManholeStatus,
  proposed_by: SegmentKey? = none,
  reviewed_by: Text? = none,   // the member who registered, confirmed or rejected it
  proposed_at: Point? = none,  // only if it was confirmed somewhere else
}

pub data ManholeIndexes {
  status: store.Index<Text>,
  square: store.Index<(Text, Int, Int, Int)>,  // by status, width, column and row
}

pub ManholeIndexes is store.Indexes<Text, Manhole> {
  fn add_keys(edit self, _id: Text, manhole: Manhole) {
    claim every key: (Text, Int, Int, Int) {
      @square.has(key)
        == ((old @square).has(key) or any grid: ManholeGrid { key == grid.key_of(manhole) })
    }

    @status.add(manhole.status.name)
    for grid in ManholeGrid.all { @square.add(grid.key_of(manhole)) }
  }
}

// `crew` is the id of the member who sent the file. `number` counts from 1 in the order of saving,
// since two uploads can share a time and the clock can go back. It's 0 if an older release saved
// it.
pub data Upload { crew: Text, at: Moment, file: attachments.File, row_count: Size, number: Int = 0 }

pub fn Upload.is_before(self, other: Upload) -> Bool { (@number, @at) < (other.number, other.at) }

pub data UploadIndexes { time: store.Index<Moment>, rows_by_crew: store.Index<Text> }

pub UploadIndexes is store.Indexes<Text, Upload> {
  fn add_keys(edit self, _id: Text, upload: Upload) {
    @time.add(upload.at)
    @rows_by_crew.add_amount(upload.crew, upload.row_count)
  }
}

// Two accepted segments that agree in all of this would be one pipe, recorded twice.
pub data Fingerprint {
  from: Text,
  to: Text,
  id: Text,
  diameter: Int,
  upstream_invert: Int,
  downstream_invert: Int,
}

pub Fingerprint is Ordered

// Returns none unless the segment is accepted.
pub fn Fingerprint.of(saved: Segment) -> Fingerprint? {
  :accepted(pipe) = saved.outcome else return none
  Fingerprint.new(saved.cells.get(:id), pipe)
}

fn Fingerprint.new(id: Str, pipe: Pipe) -> Fingerprint {
  Fingerprint {
    from: pipe.upstream.manhole.id,
    to: pipe.downstream.manhole.id,
    id,
    diameter: pipe.survey.diameter,
    upstream_invert: pipe.survey.upstream.invert.units,
    downstream_invert: pipe.survey.downstream.invert.units,
  }
}

pub data SegmentIndexes {
  status: store.Index<Text>,
  fingerprint: store.Index<Fingerprint>,
  proposal: store.Index<Text>,  // the proposed manholes that it's waiting for
  tie: store.Index<Square>,     // where a new manhole could change one of its ties
  joins: store.Index<Span>,     // its manholes, if it's accepted
  contests: store.Index<Span>,  // its manholes, if it's conflicting
}

pub SegmentIndexes is store.Indexes<SegmentKey, Segment> {
  fn add_keys(edit self, _key: SegmentKey, saved: Segment) {
    claim every name: Text {
      @status.has(name) == ((old @status).has(name) or name == saved.outcome.status().name)
    }

    claim every print: Fingerprint {
      @fingerprint.has(print) == ((old @fingerprint).has(print) or Fingerprint.of(saved) == print)
    }

    claim every id: Text {
      @proposal.has(id) == ((old @proposal).has(id) or saved.outcome.awaits(id))
    }

    claim every square: Square {
      @tie.has(square)
        == ((old @tie).has(square) or tie_search.squares_of(saved.outcome).has(square))
    }

    claim every span: Span {
      @joins.has(span) == ((old @joins).has(span) or saved.outcome.joins(span))
    }

    claim every span: Span {
      @contests.has(span) == ((old @contests).has(span) or saved.outcome.contests(span))
    }

    @status.add(saved.outcome.status().name)
    if saved.outcome is :accepted(pipe) { @joins.add(pipe.span()) }
    if saved.outcome is :conflicting(contender) { @contests.add(contender.pipe.span()) }
    for square in tie_search.squares_of(saved.outcome) { @tie.add(square) }
    if Fingerprint.of(saved) is some(fingerprint) { @fingerprint.add_unique(fingerprint) }
    if saved.outcome is :pending(pending) {
      for site in pending.upstream.proposals() { @proposal.add(site.id) }
      for site in pending.downstream.proposals() { @proposal.add(site.id) }
    }
  }
}

pub type State {
  pub manholes: store.Table<Text, Manhole, store.InMemory, ManholeIndexes> = store.Table(),
  pub uploads: store.Table<Text, Upload, store.InMemory, UploadIndexes> = store.Table(),
  pub segments: store.Table<SegmentKey, Segment, store.InMemory, SegmentIndexes> = store.Table(),
  pub queued: Queued = Queued.empty(),
}

pub State is store.Tables

// Whether `site` is a stored manhole that has this status.
pub spec fn State.has_site(self, site: Site, status: ManholeStatus) -> Bool {
  @manholes.row(site.id) is some(manhole) and manhole.at == site.at and manhole.status == status
}

// The segments that are listed as waiting for this proposal.
pub fn State.segments_awaiting(self, id: Str) -> List<SegmentKey> {
  claim every key: SegmentKey {
    result.has(key) == (@segments.row(key) is some(saved) and saved.outcome.awaits(id))
  }

  @segments.all_with_key(it => it.proposal, id).keys()
}

// The accepted pipes between two manholes.
pub fn State.pipes_at(self, span: Span) -> List<(SegmentKey, Segment)> {
  @segments.all_with_key(it => it.joins, span).to_list()
}

pub fn State.is_joined(self, span: Span) -> Bool {
  claim result == any key: SegmentKey {
    @segments.row(key) is some(saved) and saved.outcome.joins(span)
  }

  spec keys = @segments.rows_with(it => it.joins, span).keys()
  prove if keys.size > 0 {
    @segments.row(keys[0]) is some(saved) and saved.outcome.joins(span)
  }

  @segments.count_by(it => it.joins, span) > 0
}

// The segments that conflict between two manholes.
pub fn State.contenders_at(self, span: Span) -> List<SegmentKey> {
  claim every key: SegmentKey {
    result.has(key) == (@segments.row(key) is some(saved) and saved.outcome.contests(span))
  }

  @segments.all_with_key(it => it.contests, span).keys()
}

// The accepted pipe that this one would repeat, under this id.
pub fn State.original_of(self, id: Str, pipe: Pipe) -> SegmentKey? {
  claim match result {
    some(key) => deciding.is_copy(@segments.row(key), id, pipe)
    none => not deciding.repeats_a_pipe(self, id, pipe)
  }

  @segments.find(it => it.fingerprint, Fingerprint.new(id, pipe))?.0
}

pub const database = saved_state.Database<State>.new()

pub State is saved_state.Stored {
  keeps_members = true
  keeps_files = true
  keeps_jobs = true

  fn rules(before: State, after: State, edit tx: Tx) {
    // A new table won't compile until it's listed here.
    State { manholes: _, uploads: _, segments: _, queued: _ } = after

    manhole_moves_only_when_confirmed(before, after, edit tx)
    manhole_records_its_correction(before, after, edit tx)
    manhole_is_decided_by_a_reviewer(before, after, edit tx)
    manhole_moves_little(before, after, edit tx)
    manhole_is_confirmed_clear_of_others(before, after, edit tx)

    upload_never_changes(before, after, edit tx)
    upload_has_all_its_segments(before, after, edit tx)
    upload_stays_within_quota(before, after, edit tx)

    segment_comes_with_its_upload(before, after, edit tx)
    segment_is_decided_once(before, after, edit tx)
    segment_leaves_only_by_review(before, after, edit tx)
    segment_stays_as_surveyed(before, after, edit tx)
    segment_joins_the_nearest_manholes(before, after, edit tx)
    segment_is_settled_by_a_reviewer(before, after, edit tx)
    segment_is_doubled_only_by_review(before, after, edit tx)
    segment_is_replaced_in_one_step(before, after, edit tx)

    // These two aren't guarded, since one decision can affect any number of segments.
    if not tx.skips_proof {
      proved require every key: SegmentKey {
        if deciding.is_stranded(after, key) { deciding.is_stranded(before, key) }
      }

      proved require if deciding.is_valid(before) { deciding.is_valid(after) }
    }
  }
}
