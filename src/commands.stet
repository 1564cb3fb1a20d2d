// The requests that write. Each edits a draft of the State, which is discarded if it's refused.
import ./chain { Target }
import ./piece { Name }
import ./protocol { Command }
import ./rejection { Rejection }
import ./reply { Reply }
import ./restore { Restore }
import ./state { State }
import ./wording

pub fn run(edit state: State, database: Name, command: Command) -> Reply {
  match command {
    :add(piece) => {
      state.catalog.add(database, piece)
      Reply("added: {piece.name}")
    }
    :plan(target) => propose(edit state, database, target)
    :confirm(number, consent) => {
      var restore = state.restore_of(database)
      restore.confirm(number, consent)
      save(edit state, database, restore)
    }
    :done(name) => {
      var restore = state.restore_of(database)
      restore.finish_step(name)
      save(edit state, database, restore)
    }
    :cancel => {
      done = state.restore_of(database).done
      state.restores.remove(database)
      Reply("canceled: {done.with_noun("piece", "pieces")} had been loaded into {database}.")
    }
  }
}

fn propose(edit state: State, database: Name, target: Target) -> Reply {
  if state.restores.get(database) is some(previous) and previous.is_under_way() {
    fail Rejection.under_way(database)
  }

  restore = Restore(state.new_plan_number(), state.catalog.entries_of(database), target)
  if restore.plan.reach is :nowhere { fail Rejection.no_route }
  save(edit state, database, restore)
}

fn save(edit state: State, database: Name, take restore: Restore) -> Reply {
  reply = wording.show_restore(database, restore)
  state.restores.put(database, restore)
  reply
}
