// The stored data, and the rules that every change to it has to pass.
import server/attachments
import server/saved_state { Tx }
import server/store
import ./access
import ./geometry { Point }

const max_rows_per_account = 500_000

pub type ManholeStatus = existing | proposed | rejected

pub data Manhole { at: Point, status: ManholeStatus }

// `crew` is the id of the member who sent the file.
pub data Upload { crew: Text, at: Moment, file: attachments.File, row_count: Size }

pub data UploadIndexes { time: store.Index<Moment>, rows_by_crew: store.Index<Text> }

pub UploadIndexes is store.Indexes<Text, Upload> {
  fn add_keys(edit self, _id: Text, upload: Upload) {
    @time.add(upload.at)
    @rows_by_crew.add_amount(upload.crew, upload.row_count)
  }
}

pub type State {
  pub manholes: store.Table<Text, Manhole> = store.Table(),
  pub uploads: store.Table<Text, Upload, store.InMemory, UploadIndexes> = store.Table(),
}

pub State is store.Tables

pub const database = saved_state.Database<State>.new()

pub State is saved_state.Stored {
  keeps_members = true
  keeps_files = true

  fn rules(before: State, after: State, edit tx: Tx) {
    // A new table won't compile until it's listed here.
    State { manholes, uploads } = after
    by_reviewer = access.is_reviewer(tx.role)

    stay_put =
      manholes.all_changes(before.manholes, (_, was, now) => { was is none or was?.at == now?.at })
    tx.guard_rule("a manhole is never moved or removed", stay_put)

    reviewed = manholes.all_changes(before.manholes, (_, was, now) => {
      is_manhole_step(was?.status, now?.status, by_reviewer)
    })

    tx.guard_rule("only a reviewer decides that a manhole exists, and that's final", reviewed)

    uploads_stay = uploads.all_old_rows(before.uploads, _ => false)
    tx.guard_rule("an upload is never changed or removed", uploads_stay)

    // Segments are kept in memory, so one account mustn't be able to fill it.
    within_quota = uploads.all_new_values(
      before.uploads,
      upload => upload.crew,
      crew => {
        uploads.sum_by(it => it.rows_by_crew, crew) <= max_rows_per_account
      },
    )
    tx.guard_rule(
      "an account stays within its quota",
      within_quota,
      message: "This account has uploaded too many segments.",
    )
  }
}

fn is_manhole_step(was: ManholeStatus?, now: ManholeStatus?, by_reviewer: Bool) -> Bool {
  match was {
    none | some(:proposed) => now == :proposed or by_reviewer
    some(:existing) | some(:rejected) => now == was
  }
}
