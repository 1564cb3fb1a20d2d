// Terms that only help the prover. They promise nothing that `State.rules` doesn't.
part of state

// All of `State.rules` that's about restores and their plans, as one fact for each command's
// function to claim. A rule that's added there will usually need adding here too.
pub spec fn State.keeps_restore_rules(self, before: State) -> Bool {
  opaque
  is_valid = before.catalog.is_valid()
  @makes_fresh_plans(before)
    and (if is_valid and before.has_readable_routes() { @has_readable_routes() })
    and (if is_valid and before.hides_no_loss() { @hides_no_loss() })
    and (if is_valid and before.supports_exact_plans() { @supports_exact_plans() })
    and (if is_valid and before.has_readable_routes() and before.suspends_only_damaged() {
      @suspends_only_damaged()
    })
    and (if before.has_unique_numbers() { @has_unique_numbers() })
    and (if is_valid { @offers_best_plans(before) })
    and (if is_valid { @settles_only_for_latest(before) })
    and (if before.has_unique_numbers() { @saves_chains_sparingly(before) })
}

// The first two rules that are checked at each save, as the prover needs them said.
spec fn State.makes_fresh_plans(self, before: State) -> Bool {
  before.plans_made <= @plans_made and every database: Name {
    if @restores.row(database) is some(now) and before.restores.row(database)?.plan != now.plan {
      not now.is_confirmed and before.plans_made < now.plan.number <= @plans_made
    }
  }
}

// The rules that compare a plan with the catalog, for one database. A change to the catalog may
// break these for a moment, and a new plan then mends them.
pub spec fn State.plan_fits_catalog(self, database: Name) -> Bool {
  @has_readable_route(database) and @hides_no_loss_in(database) and @supports_exact_plan(database)
}
