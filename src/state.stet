// All that the server saves.
import server/saved_state
import server/store
import ./catalog { Catalog, Entry }
import ./piece { Name, Piece }
import ./rejection { Rejection }
import ./restore { Restore }

pub type State {
  pub catalog: Catalog = Catalog(),

  // Each database's latest restore. Only a database in the catalog has one.
  restores: store.Table<Name, Restore> = store.Table(),

  // How many pieces a confirmed, unfinished restore has loaded, if that's changed since its row was
  // saved. So a step saves only this number.
  progress: store.Table<Name, Size> = store.Table(),
  plans_made: Int = 0,
}

pub State is store.Tables

pub const saved = saved_state.Database<State>.new()

pub fn State.new() -> State { State {} }

pub State is saved_state.Stored {
  fn rules(before: State, after: State, edit tx: saved_state.Tx) {
    plans_are_fresh = after.restores.all_changes(before.restores, (_, was, now) => {
      restore = now else return true
      was?.plan == restore.plan
        or (not restore.is_confirmed
          and before.plans_made < restore.plan.number <= after.plans_made)
    })

    kept_plans_are_fresh =
      tx.keeps_rule("a new plan has a new number, and waits for confirmation", plans_are_fresh)
    proved require kept_plans_are_fresh

    kept_count =
      tx.keeps_rule("the count of plans never falls", before.plans_made <= after.plans_made)
    proved require kept_count

    kept_pieces =
      tx.keeps_rule("a piece is never altered", after.catalog.keeps_pieces_of(before.catalog))
    proved require kept_pieces

    if not tx.skips_proof {
      proved require if before.catalog.is_valid() { after.catalog.is_valid() }
      proved require if before.catalog.is_valid() and before.has_readable_routes() {
        after.has_readable_routes()
      }

      proved require if before.catalog.is_valid() and before.hides_no_loss() {
        after.hides_no_loss()
      }

      proved require if before.catalog.is_valid() and before.supports_exact_plans() {
        after.supports_exact_plans()
      }

      proved require if before.catalog.is_valid()
          and before.has_readable_routes()
          and before.suspends_only_damaged() {
        after.suspends_only_damaged()
      }

      proved require if before.catalog.is_valid() { after.offers_best_plans(before) }
      proved require if before.catalog.is_valid() { after.settles_only_for_latest(before) }
      proved require if before.has_unique_numbers() { after.has_unique_numbers() }
      proved require if before.has_unique_numbers() { after.saves_chains_sparingly(before) }
    }
  }
}

// The rules above that take the longest to prove.
pub spec fn State.keeps_rules_of(self, before: State) -> Bool {
  opaque
  (if before.catalog.is_valid() and before.has_readable_routes() { @has_readable_routes() })
    and @keeps_plans_sound(before)
    and @makes_fresh_plans(before)
    and (if before.catalog.is_valid()
        and before.has_readable_routes()
        and before.suspends_only_damaged() {
          @suspends_only_damaged()
        })
    and (if before.catalog.is_valid() { @offers_best_plans(before) })
    and (if before.has_unique_numbers() {
      @has_unique_numbers() and @saves_chains_sparingly(before)
    })
}

// The two rules about "as requested".
pub spec fn State.keeps_plans_sound(self, before: State) -> Bool {
  (if before.catalog.is_valid() and before.hides_no_loss() { @hides_no_loss() })
    and (if before.catalog.is_valid() and before.supports_exact_plans() { @supports_exact_plans() })
}

// A new plan has a new number, and waits for confirmation.
spec fn State.makes_fresh_plans(self, before: State) -> Bool {
  before.plans_made <= @plans_made and every database: Name {
    if @restores.row(database) is some(now) and before.restores.row(database)?.plan != now.plan {
      not now.is_confirmed and before.plans_made < now.plan.number <= @plans_made
    }
  }
}

// No unfinished restore leads to a piece that's damaged or has left the catalog, either by its plan
// or by the step in hand.
pub spec fn State.has_readable_routes(self) -> Bool {
  every database: Name { @has_readable_route(database) }
}

spec fn State.has_readable_route(self, database: Name) -> Bool {
  if @restore_row(database) is some(restore) and not restore.is_finished() {
    every step in restore.plan.chain.steps { @catalog.can_read(database, step.piece) }
      and if restore.current_piece() is some(piece) { @catalog.can_read(database, piece) }
  }
}

// An unfinished restore never says "as requested" while the catalog, as it is now, lists a piece
// from within its moment that gets further than it does.
pub spec fn State.hides_no_loss(self) -> Bool {
  every database: Name { @hides_no_loss_in(database) }
}

spec fn State.hides_no_loss_in(self, database: Name) -> Bool {
  every name: Name {
    if @restore_row(database) is some(restore)
        and not restore.is_finished()
        and restore.plan.reach is :exact
        and restore.plan.chain.steps.last()?.piece is some(end)
        and @catalog.row(database, name) is some(entry) {
      entry.piece.last <= end.last or match restore.plan.chain.target {
        :transaction(number) => entry.piece.last > number
        :time(moment) => entry.piece.as_of > moment
      }
    }
  }
}

// Nor does it say so without grounds. For a time, the catalog as it is now lists a piece from then
// or later that gets no further than the restore does.
pub spec fn State.supports_exact_plans(self) -> Bool {
  every database: Name { @supports_exact_plan(database) }
}

spec fn State.supports_exact_plan(self, database: Name) -> Bool {
  if @restore_row(database) is some(restore)
      and not restore.is_finished()
      and restore.plan.reach is :exact
      and restore.plan.chain.steps.last()?.piece is some(end) {
    match restore.plan.chain.target {
      :transaction(number) => end.last >= number
      :time(moment) => any name: Name {
        @catalog.row(database, name) is some(entry)
          and entry.piece.as_of >= moment
          and entry.piece.last <= end.last
      }
    }
  }
}

// Those three rules, for one database.
pub spec fn State.has_sound_restore(self, database: Name) -> Bool {
  @has_readable_route(database) and @hides_no_loss_in(database) and @supports_exact_plan(database)
}

// A step is suspended only while its very piece is in the catalog, and marked as damaged.
pub spec fn State.suspends_only_damaged(self) -> Bool {
  every database: Name {
    if @restore_row(database)?.suspended_step()?.piece is some(piece) {
      @catalog.row(database, piece.name) == Entry { piece, is_damaged: true }
    }
  }
}

// A new plan is the best that its own database's catalog allows, as that's saved with it.
pub spec fn State.offers_best_plans(self, before: State) -> Bool {
  every database: Name {
    if @restore_row(database) is some(restore)
        and before.restore_row(database)?.plan != restore.plan {
      any entries: List<Entry> {
        @catalog.is_listed_in(database, entries) and restore.has_best_plan(entries)
      }
    }
  }
}

// No short plan is accepted while a later moment is in reach.
spec fn State.settles_only_for_latest(self, before: State) -> Bool {
  every database: Name {
    if @restore_row(database) is some(restore)
        and restore.is_confirmed
        and restore.plan.reach is not :exact
        and before.restore_row(database)?.is_confirmed != true {
      any entries: List<Entry> {
        @catalog.is_listed_in(database, entries) and not restore.is_outdated(entries)
      }
    }
  }
}

// Each saved plan's number has been counted, and no other database's plan has it.
pub spec fn State.has_unique_numbers(self) -> Bool {
  every database: Name {
    if @restore_row(database) is some(restore) {
      restore.plan.number <= @plans_made and every other: Name {
        other == database or @restore_row(other)?.plan.number != restore.plan.number
      }
    }
  }
}

// A chain may be long, so it's saved again only when its plan is replaced, confirmed or finished,
// or a suspended step is given up. Doing that at each step would take the square of its length in
// disk.
spec fn State.saves_chains_sparingly(self, before: State) -> Bool {
  every database: Name {
    if @restores.row(database) is some(now) and before.restores.row(database) is some(was) {
      now == was
        or now.plan != was.plan
        or now.is_confirmed != was.is_confirmed
        or now.is_finished()
        or (was.suspended_step() is not none and now.suspended_step() is none)
    }
  }
}

pub proof fn new_state_is_valid() {
  claim State().catalog.is_valid()
    and State().has_readable_routes()
    and State().hides_no_loss()
    and State().supports_exact_plans()
    and State().suspends_only_damaged()
    and State().has_unique_numbers()
}

// ## Restores

// A database's restore, with its progress.
pub spec fn State.restore_row(self, database: Name) -> Restore? {
  restore = try @restores.row(database)
  if @progress.row(database) is some(done) { restore.resumed_at(done) } else { restore }
}

pub spec fn State.has_restore_under_way(self, database: Name) -> Bool {
  @restore_row(database) is some(restore) and restore.is_under_way()
}

pub fn State.find_restore(self, database: Name) -> Restore? {
  claim result == @restore_row(database)

  var restore = try @restores.get(database)
  if @progress.get(database) is some(done) { restore.resume_at(done) }
  restore
}

pub fn State.restore_of(self, database: Name) -> Restore {
  @find_restore(database) else fail Rejection.no_restore(database)
}

// These three don't copy the restore.
pub fn State.is_restoring(self, database: Name) -> Bool {
  @restores.read(database, restore => restore.is_under_way()) == true
}

pub fn State.has_plan_disproved_by(self, database: Name, piece: Piece) -> Bool {
  @restores.read(database, restore => restore.plan.is_disproved_by(piece)) == true
}

pub fn State.has_suspended_step(self, database: Name, name: Name) -> Bool {
  @restores.read(database, restore => restore.suspended_step()?.piece.name == name) == true
}

pub fn State.save_restore(edit self, database: Name, take restore: Restore) {
  claim @restore_row(database) == restore
  claim every other: Name {
    other == database or @restore_row(other) == (old self).restore_row(other)
  }

  is_same_route = @restores.read(database, was => was.is_confirmed and was.plan == restore.plan)
  if is_same_route == true and restore.is_confirmed and not restore.is_finished() {
    @progress.put(database, restore.done)
  } else {
    @restores.put(database, restore)
    @progress.remove(database)
  }
}

pub fn State.remove_restore(edit self, database: Name) {
  @restores.remove(database)
  @progress.remove(database)
}

pub fn State.new_plan_number(edit self) -> Int {
  @plans_made += 1
  @plans_made
}
