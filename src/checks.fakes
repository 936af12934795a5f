// What a job would do if it forgot one of its segments.
pub fn fake_job_end(edit queued: Queued, key: SegmentKey) { queued.keys.remove(key) }
