// The saved queues of segments that have a step to take. A job is saved with the change that calls
// for it, so a crash or an outage only delays a segment. checks.stet runs the jobs.
import json { Json }
import server/jobs
import server/saved_state { Tx }
import server/store
import ./segment { SegmentKey }

pub const batch_size = 100

pub data Batch { segments: List<SegmentKey> }
pub Batch is Json { is_saved = true }

// A batch's segments are all from one upload.
pub fn Batch.upload(self) -> Str { @segments[0].0 }

// Most segments go here, to have their ground fetched.
pub data Checks {}

pub Checks is jobs.Queue {
  name = "checks"
  Value = Batch
}

// A tie needs no ground to be snapped again, nor a conflict to be judged again, so they don't queue
// behind the calls that are failing.
pub data Resnaps {}

pub Resnaps is jobs.Queue {
  name = "resnaps"
  Value = Batch
}

// A queue slows down while its calls fail, so a segment that fails by itself is moved to this one.
pub data Retries {}

pub Retries is jobs.Queue {
  name = "retries"
  Value = Batch
}

// Which of the three queues a job goes in.
pub type Work = check | resnap | retry

// The segments that have a job, for the proof that none is stranded, since that can't see the jobs
// themselves. It holds nothing at run time. A State can't have a proof-only field, so the set is
// the one row of a table that isn't saved.
pub type Queued {
  cell: store.Table<Int, ProofOnly<SpecSet<SegmentKey>>, store.Unsaved> = store.Table(),
}

pub Queued is store.Tables { may edit }

pub spec fn Queued.keys(self) -> SpecSet<SegmentKey> { @cell.row(0) else SpecSet<SegmentKey>() }

pub fn Queued.empty() -> Queued { Queued {} }

// Uploads take turns, so a large one doesn't hold up the others.
pub fn schedule(edit queued: Queued, edit tx: Tx, keys: [SegmentKey], work: Work = :check) {
  claim queued.has_gained(old queued, keys)

  uploads = keys.chunks_by(key => key.0[..])
  for done, in_upload in uploads {
    invariant queued.has_gained(old queued, uploads[..done].flat_map(run => run))

    add_batches(edit queued, edit tx, in_upload, work)
  }
}

pub fn schedule_halves(edit queued: Queued, edit tx: Tx, keys: [SegmentKey], work: Work) {
  claim queued.has_gained(old queued, keys)

  half = keys.size / 2
  schedule(edit queued, edit tx, keys[..half], work)
  schedule(edit queued, edit tx, keys[half..], work)
}

fn add_batches(edit queued: Queued, edit tx: Tx, keys: [SegmentKey], work: Work) {
  claim queued.has_gained(old queued, keys)

  for batch in keys.chunks(batch_size) {
    invariant every key: SegmentKey {
      (queued.keys().has(key) or _rest.remaining().any(later => later.has(key)))
        == ((old queued).keys().has(key) or keys.has(key))
    }

    add_batch(edit queued, edit tx, batch, work)
  }
}

// This is the only way into `queued`, so keep it too short to be wrong.
fn add_batch(edit queued: Queued, edit tx: Tx, keys: [SegmentKey], work: Work) {
  claim queued.has_gained(old queued, keys)
  claim jobs.Queue.add returned _

  batch = Batch { segments: copy keys }
  upload = batch.upload()
  match work {
    :check => Checks {}.add(edit tx, upload, batch)
    :resnap => Resnaps {}.add(edit tx, upload, batch)
    :retry => Retries {}.add(edit tx, upload, batch)
  }

  queued.cell.put(0, proof_only(queued.keys().union(SpecSet.of(keys))))
}

// The change that saves a job's result removes the job, so each has to begin with this.
pub fn end_job(edit queued: Queued, batch: Batch) {
  queued.cell.put(0, proof_only(queued.keys().difference(SpecSet.of(batch.segments))))
}

spec fn Queued.has_gained(self, before: Queued, keys: [SegmentKey]) -> Bool {
  every key: SegmentKey {
    @keys().has(key) == (before.keys().has(key) or keys.has(key))
  }
}
