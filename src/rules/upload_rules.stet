// What every change to the uploads has to pass.
part of state

// Segments are kept in memory, so one account mustn't be able to fill it.
const max_rows_per_account = 500_000

fn upload_never_changes(before: State, after: State, edit tx: Tx) {
  uploads_stay = after.uploads.all_old_rows(before.uploads, _ => false)
  kept = tx.keeps_rule("an upload is never changed or removed", uploads_stay)
  proved require kept
}

fn upload_has_all_its_segments(before: State, after: State, edit tx: Tx) {
  complete = after.uploads.all_changes(before.uploads, (id, _, now) => {
    now?.row_count == after.segments.count_under(id)
  })

  tx.guard_rule("an upload has a segment for each of its rows", complete)
}

fn upload_stays_within_quota(before: State, after: State, edit tx: Tx) {
  within_quota = after.uploads.all_new_values(
    before.uploads,
    upload => upload.crew,
    crew => after.uploads.sum_by(it => it.rows_by_crew, crew) <= max_rows_per_account,
  )

  tx.guard_rule(
    "an account stays within its quota",
    within_quota,
    message: "This account has uploaded too many segments.",
  )
}
