// Terms that only help the prover. One search runs out if it has to prove `run`'s promises, or
// `State.rules`, of every command at once. So each command's function says enough of itself "for
// the proof" that those can be proved without looking inside it.
part of commands

// A change to the catalog leaves the restore just as far along, and on its way to the same moment.
// If it brings a new plan, that waits. Only a restore that isn't under way may go.
spec fn keeps_progress(before: State, after: State, database: Name) -> Bool {
  was = before.restore_row(database) else return after.restore_row(database) is none
  now = after.restore_row(database) else return not was.is_under_way()
  now.loaded() == was.loaded()
    and now.is_under_way() == was.is_under_way()
    and now.is_finished() == was.is_finished()
    and now.is_reopened == was.is_reopened
    and now.plan.chain.target == was.plan.chain.target
    and (now == was or not now.is_confirmed)
}

// The step in hand stays there, and a suspended one stays for as long as its piece does.
spec fn keeps_step(before: State, after: State, database: Name) -> Bool {
  was = before.restore_row(database) else return true
  now = after.restore_row(database) else return true
  if not before.catalog.is_valid() { return true }
  if was.current_step() is some(step) and before.has_readable_routes() {
    return now.current_step() == step
  }

  if was.suspended_step() is some(step) and before.suspends_only_damaged() {
    is_gone = after.catalog.row(database, step.piece.name) is none
    return now.suspended_step() == if is_gone { none } else { step }
  }

  true
}

// A step outlasts its plan, as it was given. It's suspended if it was, or if its piece is damaged.
spec fn keeps_given_step(before: State, after: State, database: Name) -> Bool {
  was = before.restore_row(database) else return false
  now = after.restore_row(database) else return false
  step = was.current_step()
    else return now.current_step() is none and now.suspended_step() == was.suspended_step()
  if before.catalog.is_valid() {
    step
      == if before.catalog.can_read(database, step.piece) {
        now.current_step()
      } else {
        now.suspended_step()
      }
  }
}
