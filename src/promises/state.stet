// What's promised of the saved data. `State.rules` is the whole list, and the rest spells it out.
part of state

pub State is saved_state.Stored {
  fn rules(before: State, after: State, edit tx: saved_state.Tx) {
    // These three are proved, and also checked at each save.
    plans_are_fresh = after.restores.all_changes(before.restores, (_, was, now) => {
      restore = now else return true
      was?.plan == restore.plan
        or (not restore.is_confirmed
          and before.plans_made < restore.plan.number <= after.plans_made)
    })

    kept_plans_are_fresh =
      tx.keeps_rule("a new plan has a new number, and waits for confirmation", plans_are_fresh)
    proved require kept_plans_are_fresh

    kept_count =
      tx.keeps_rule("the count of plans never falls", before.plans_made <= after.plans_made)
    proved require kept_count

    kept_pieces =
      tx.keeps_rule("a piece is never altered", after.catalog.keeps_pieces_of(before.catalog))
    proved require kept_pieces

    if not tx.skips_proof {
      // These hold of a new State, and each change keeps them. Each assumes no more than it needs,
      // so an older build's data that breaks one still has the others.
      proved require if before.catalog.is_valid() { after.catalog.is_valid() }
      proved require if before.catalog.is_valid() and before.has_readable_routes() {
        after.has_readable_routes()
      }

      proved require if before.catalog.is_valid() and before.hides_no_loss() {
        after.hides_no_loss()
      }

      proved require if before.catalog.is_valid() and before.supports_exact_plans() {
        after.supports_exact_plans()
      }

      proved require if before.catalog.is_valid()
          and before.has_readable_routes()
          and before.suspends_only_damaged() {
        after.suspends_only_damaged()
      }

      proved require if before.has_unique_numbers() { after.has_unique_numbers() }

      // These say what one change may do.
      proved require if before.catalog.is_valid() { after.offers_best_plans(before) }
      proved require if before.catalog.is_valid() { after.settles_only_for_latest(before) }
      proved require if before.has_unique_numbers() { after.saves_chains_sparingly(before) }
    }
  }
}

// ## What always holds

pub proof fn new_state_is_valid() {
  claim State().catalog.is_valid()
    and State().has_readable_routes()
    and State().hides_no_loss()
    and State().supports_exact_plans()
    and State().suspends_only_damaged()
    and State().has_unique_numbers()
}

// No unfinished restore leads to a piece that's damaged or has left the catalog, either by its plan
// or by the step in hand.
pub spec fn State.has_readable_routes(self) -> Bool {
  every database: Name { @has_readable_route(database) }
}

spec fn State.has_readable_route(self, database: Name) -> Bool {
  if @restore_row(database) is some(restore) and not restore.is_finished() {
    every step in restore.plan.chain.steps { @catalog.can_read(database, step.piece) }
      and if restore.current_piece() is some(piece) { @catalog.can_read(database, piece) }
  }
}

// An unfinished restore never says "as requested" while the catalog, as it is now, lists a piece
// from within its moment that gets further than it does.
pub spec fn State.hides_no_loss(self) -> Bool {
  every database: Name { @hides_no_loss_in(database) }
}

spec fn State.hides_no_loss_in(self, database: Name) -> Bool {
  every name: Name {
    if @restore_row(database) is some(restore)
        and not restore.is_finished()
        and restore.plan.reach is :exact
        and restore.plan.chain.steps.last()?.piece is some(end)
        and @catalog.row(database, name) is some(entry) {
      entry.piece.last <= end.last or match restore.plan.chain.target {
        :transaction(number) => entry.piece.last > number
        :time(moment) => entry.piece.as_of > moment
      }
    }
  }
}

// Nor does it say so without grounds. For a time, the catalog as it is now lists a piece from then
// or later that gets no further than the restore does.
pub spec fn State.supports_exact_plans(self) -> Bool {
  every database: Name { @supports_exact_plan(database) }
}

spec fn State.supports_exact_plan(self, database: Name) -> Bool {
  if @restore_row(database) is some(restore)
      and not restore.is_finished()
      and restore.plan.reach is :exact
      and restore.plan.chain.steps.last()?.piece is some(end) {
    match restore.plan.chain.target {
      :transaction(number) => end.last >= number
      :time(moment) => any name: Name {
        @catalog.row(database, name) is some(entry)
          and entry.piece.as_of >= moment
          and entry.piece.last <= end.last
      }
    }
  }
}

// A step is suspended only while its very piece is in the catalog, and marked as damaged.
pub spec fn State.suspends_only_damaged(self) -> Bool {
  every database: Name {
    if @restore_row(database)?.suspended_step()?.piece is some(piece) {
      @catalog.row(database, piece.name) == Entry { piece, is_damaged: true }
    }
  }
}

// Each saved plan's number has been counted, and no other database's plan has it.
pub spec fn State.has_unique_numbers(self) -> Bool {
  every database: Name {
    if @restore_row(database) is some(restore) {
      restore.plan.number <= @plans_made and every other: Name {
        other == database or @restore_row(other)?.plan.number != restore.plan.number
      }
    }
  }
}

// ## What one change may do

// A new plan is the best that its own database's catalog allows, as that's saved with it.
pub spec fn State.offers_best_plans(self, before: State) -> Bool {
  every database: Name {
    if @restore_row(database) is some(restore)
        and before.restore_row(database)?.plan != restore.plan {
      any entries: List<Entry> {
        @catalog.is_listed_in(database, entries) and restore.has_best_plan(entries)
      }
    }
  }
}

// No short plan is accepted while a later moment is in reach.
spec fn State.settles_only_for_latest(self, before: State) -> Bool {
  every database: Name {
    if @restore_row(database) is some(restore)
        and restore.is_confirmed
        and restore.plan.reach is not :exact
        and before.restore_row(database)?.is_confirmed != true {
      any entries: List<Entry> {
        @catalog.is_listed_in(database, entries) and not restore.is_outdated(entries)
      }
    }
  }
}

// A chain may be long, so it's saved again only when its plan is replaced, confirmed or finished,
// or a suspended step is given up. Doing that at each step would take the square of its length in
// disk.
spec fn State.saves_chains_sparingly(self, before: State) -> Bool {
  every database: Name {
    if @restores.row(database) is some(now) and before.restores.row(database) is some(was) {
      now == was
        or now.plan != was.plan
        or now.is_confirmed != was.is_confirmed
        or now.is_finished()
        or (was.suspended_step() is not none and now.suspended_step() is none)
    }
  }
}
