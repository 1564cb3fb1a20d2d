// All that the server saves. promises/state has the rules that every change to it keeps.
part promises/state, proofs/state

import server/saved_state
import server/store
import ./catalog { Catalog, Entry }
import ./piece { Name, Piece }
import ./rejection { Rejection }
import ./restore { Restore }

pub type State {
  pub catalog: Catalog = Catalog(),

  // Each database's latest restore. Only a database in the catalog has one.
  restores: store.Table<Name, Restore> = store.Table(),

  // How many pieces a confirmed, unfinished restore has loaded, if that's changed since its row was
  // saved. So a step saves only this number.
  progress: store.Table<Name, Size> = store.Table(),
  plans_made: Int = 0,
}

pub State is store.Tables

pub const saved = saved_state.Database<State>.new()

pub fn State.new() -> State { State {} }

// ## Reading a restore

// A database's restore, with its progress.
pub spec fn State.restore_row(self, database: Name) -> Restore? {
  restore = try @restores.row(database)
  if @progress.row(database) is some(done) { restore.resumed_at(done) } else { restore }
}

pub spec fn State.has_restore_under_way(self, database: Name) -> Bool {
  @restore_row(database) is some(restore) and restore.is_under_way()
}

pub fn State.find_restore(self, database: Name) -> Restore? {
  claim result == @restore_row(database)

  var restore = try @restores.get(database)
  if @progress.get(database) is some(done) { restore.resume_at(done) }
  restore
}

pub fn State.restore_of(self, database: Name) -> Restore {
  @find_restore(database) else fail Rejection.no_restore(database)
}

// These three don't copy the restore.
pub fn State.is_restoring(self, database: Name) -> Bool {
  @restores.read(database, restore => restore.is_under_way()) == true
}

pub fn State.has_plan_disproved_by(self, database: Name, piece: Piece) -> Bool {
  @restores.read(database, restore => restore.plan.is_disproved_by(piece)) == true
}

pub fn State.has_suspended_step(self, database: Name, name: Name) -> Bool {
  @restores.read(database, restore => restore.suspended_step()?.piece.name == name) == true
}

// ## Saving a restore

pub fn State.save_restore(edit self, database: Name, take restore: Restore) {
  claim @restore_row(database) == restore
  claim every other: Name {
    other == database or @restore_row(other) == (old self).restore_row(other)
  }

  is_same_route = @restores.read(database, was => was.is_confirmed and was.plan == restore.plan)
  if is_same_route == true and restore.is_confirmed and not restore.is_finished() {
    @progress.put(database, restore.done)
  } else {
    @restores.put(database, restore)
    @progress.remove(database)
  }
}

pub fn State.remove_restore(edit self, database: Name) {
  @restores.remove(database)
  @progress.remove(database)
}

pub fn State.new_plan_number(edit self) -> Int {
  @plans_made += 1
  @plans_made
}
