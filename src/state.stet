// The stored data, and the rules that every change to it has to pass.
import server/saved_state { Tx }
import server/store
import ./access
import ./geometry { Point }

pub type ManholeStatus = existing | proposed | rejected

pub data Manhole { at: Point, status: ManholeStatus }

pub type State { pub manholes: store.Table<Text, Manhole> = store.Table() }
pub State is store.Tables

pub const database = saved_state.Database<State>.new()

pub State is saved_state.Stored {
  keeps_members = true

  fn rules(before: State, after: State, edit tx: Tx) {
    // A new table won't compile until it's listed here.
    State { manholes } = after
    by_reviewer = access.is_reviewer(tx.role)

    stay_put =
      manholes.all_changes(before.manholes, (_, was, now) => { was is none or was?.at == now?.at })
    tx.guard_rule("a manhole is never moved or removed", stay_put)

    reviewed = manholes.all_changes(before.manholes, (_, was, now) => {
      is_manhole_step(was?.status, now?.status, by_reviewer)
    })

    tx.guard_rule("only a reviewer decides that a manhole exists, and that's final", reviewed)
  }
}

fn is_manhole_step(was: ManholeStatus?, now: ManholeStatus?, by_reviewer: Bool) -> Bool {
  match was {
    none | some(:proposed) => now == :proposed or by_reviewer
    some(:existing) | some(:rejected) => now == was
  }
}
