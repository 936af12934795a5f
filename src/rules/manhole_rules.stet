// What every change to the manholes has to pass.
part of state

fn manhole_moves_only_when_confirmed(before: State, after: State, edit tx: Tx) {
  stay_put = after.manholes.all_changes(before.manholes, (_, was, now) => {
    was is none or was?.at == now?.at or (was?.status == :proposed and now?.status == :existing)
  })

  kept = tx.keeps_rule("a manhole is never removed, and moves only as it's confirmed", stay_put)
  proved require kept
}

fn manhole_records_its_correction(before: State, after: State, edit tx: Tx) {
  traceable = after.manholes.all_changes(before.manholes, (_, was, now) => {
    has_moved = was is not none and was?.at != now?.at
    now?.proposed_at == if has_moved { was?.at } else { was?.proposed_at }
  })

  kept = tx.keeps_rule("just a corrected manhole records where it was proposed", traceable)
  proved require kept
}

fn manhole_is_decided_by_a_reviewer(before: State, after: State, edit tx: Tx) {
  by_reviewer = access.is_reviewer(tx.role)
  reviewed = after.manholes.all_changes(before.manholes, (_, was, now) => {
    is_manhole_step(was?.status, now?.status, by_reviewer)
  })

  kept = tx.keeps_rule("only a reviewer decides that a manhole exists, and that's final", reviewed)
  proved require kept
}

fn is_manhole_step(was: ManholeStatus?, now: ManholeStatus?, by_reviewer: Bool) -> Bool {
  match was {
    none | some(:proposed) => now == :proposed or by_reviewer
    some(:existing) | some(:rejected) => now == was
  }
}

fn manhole_moves_little(before: State, after: State, edit tx: Tx) {
  tolerance = settings.Given<Standards>.get().tolerance
  moved_little = after.manholes.all_changes(before.manholes, (_, was, now) => {
    (some(proposal), some(manhole)) = (was, now) else return true
    is_within(proposal.at, manhole.at, 5) or is_within(proposal.at, manhole.at, tolerance)
  })

  kept = tx.keeps_rule("a manhole moves by at most 5 m, or the tolerance", moved_little)
  proved require kept
}

fn manhole_is_confirmed_clear_of_others(before: State, after: State, edit tx: Tx) {
  tolerance = settings.Given<Standards>.get().tolerance
  stands_apart = after.manholes.all_changes(before.manholes, (id, was, now) => {
    some(Manhole { at, status: :existing, .. }) = now else return true
    was?.status != :proposed
      or sites_near(after, at, tolerance, :existing).all(site => site.id == id)
  })

  kept = tx.keeps_rule("no proposal is confirmed within the tolerance of a manhole", stands_apart)
  proved require kept
}
