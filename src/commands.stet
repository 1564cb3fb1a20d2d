// The requests that write. Each edits a draft of the State, which is discarded if it's refused.
//
// promises/commands spells out what `run` promises. A claim that's marked "for the proof" promises
// nothing more, and proofs/commands says why it's there.
part promises/commands, proofs/commands

import ./catalog { Catalog, Entry, expires_by }
import ./chain { Target }
import ./piece { Name, Piece }
import ./protocol { Command }
import ./rejection { Rejection }
import ./reply { Reply }
import ./restore { Consent, Restore }
import ./state { State }
import ./wording

pub fn run(edit state: State, database: Name, command: Command) -> Reply {
  // What a command may do to the catalog, and to other databases.
  claim leaves_others(old state, state, database)
  claim if succeeds { removes_only_as_told(old state, state, database, command) }
  claim keeps_marks_of_damage(old state, state, database, command)

  // It never refuses a report of damage.
  claim if command is :damaged(name) and (old state).catalog.row(database, name) is not none {
    succeeds and state.catalog.is_damaged(database, name)
  }

  // What it may do to the plan.
  claim if succeeds { keeps_moment(old state, state, database, command) }
  claim if succeeds and command is :move(_) { gives_no_new_step(old state, state, database) }
  claim confirms_only_as_told(old state, state, database, command)

  // What it may do to the restore's progress.
  claim if succeeds { tracks_loaded(old state, state, database, command) }
  claim if succeeds { tracks_under_way(old state, state, database, command) }
  claim if succeeds { tracks_reopened(old state, state, database, command) }

  // It neither replaces a restore that's under way, nor takes its database out of the catalog.
  claim if succeeds and (old state).has_restore_under_way(database) {
    command is not :plan(_)
      and ((old state).catalog.count(database) == 0 or state.catalog.count(database) > 0)
  }

  // What it may do to the step in hand.
  claim if succeeds { holds_step_in_hand(old state, state, database, command) }
  claim if succeeds { suspends_damaged_step(old state, state, database, command) }
  claim if succeeds { holds_suspended_step(old state, state, database, command) }

  // What it replies. If it changes a restore, it shows that as it's saved, after a line about why
  // any plan is off. Giving up a suspended step leaves nothing new to show.
  claim if succeeds
      and state.restore_row(database) is some(restore)
      and (old state).restore_row(database) != restore
      and (old state).restore_row(database)?.without_suspended_step() != restore {
    shown = wording.show_restore(database, restore)
    result.summary == shown.summary
      and result.details.last_items(shown.details.size) == shown.details
  }

  // If it carries a restore on, it never shows one that it didn't save.
  claim if succeeds and carries_restore_on(command) {
    state.restore_row(database) is some(restore)
      and result == wording.show_restore(database, restore)
  }

  // For the proof.
  claim if succeeds { state.keeps_restore_rules(old state) }

  match command {
    :add(piece) => add(edit state, database, piece)
    :forget(name) => forget(edit state, database, name)
    :forget_through(moment) => forget_through(edit state, database, moment)
    :plan(target) => propose(edit state, database, target)
    :move(target) => move(edit state, database, target)
    :confirm(number, consent) => confirm(edit state, database, number, consent)
    :done(name) => report_done(edit state, database, name)
    :unbegun(name) => report_unbegun(edit state, database, name)
    :damaged(name) => report_damage(edit state, database, name)
    :readable(name) => report_readable(edit state, database, name)
    :replan => replan(edit state, database)
    :restart => restart(edit state, database)
    :cancel => cancel(edit state, database)
  }
}

// ## Changing the catalog

fn add(edit state: State, database: Name, piece: Piece) -> Reply {
  // For the proof.
  claim if succeeds { state.keeps_restore_rules(old state) }
  claim if succeeds { keeps_progress(old state, state, database) }
  claim leaves_others(old state, state, database)
  claim if succeeds { keeps_step(old state, state, database) }

  state.catalog.add(database, piece)
  if not state.has_plan_disproved_by(database, piece) { return wording.show_added(piece.name) }

  restore = state.restore_of(database)
  if restore.is_finished() { return wording.show_missed(piece.name) }
  wording.with_cause(:added(piece.name, restore.plan.number), replan(edit state, database))
}

fn forget(edit state: State, database: Name, name: Name) -> Reply {
  // For the proof.
  claim if succeeds { state.keeps_restore_rules(old state) }
  claim if succeeds { keeps_progress(old state, state, database) }
  claim leaves_others(old state, state, database)
  claim if succeeds { keeps_step(old state, state, database) }

  piece = state.catalog.entry(database, name).piece
  latest = state.find_restore(database)
  if latest is some(restore) and restore.needs(piece) { fail Rejection.in_use(name) }

  state.catalog.forget(database, name)
  finish_forgetting(edit state, database, latest, if_none_left: :last_piece(database))
  if latest is some(restore) and was_only_support(piece, restore, state.catalog, database) {
    return wording.with_cause(:forgotten(name, restore.plan.number), replan(edit state, database))
  }

  wording.show_forgotten(name)
}

// Whether a forgotten piece was all that showed an unfinished plan to reach its moment. If it was
// its database's last piece, the restore has gone with it.
fn was_only_support(piece: Piece, restore: Restore, catalog: Catalog, database: Name) -> Bool {
  not restore.is_finished()
    and restore.plan.is_supported_by(piece)
    and catalog.count(database) > 0
    and not catalog.entries_of(database).any(entry => restore.plan.is_supported_by(entry.piece))
}

fn forget_through(edit state: State, database: Name, moment: Target) -> Reply {
  // Just the pieces that are due are forgotten.
  claim if succeeds and (old state).catalog.is_valid() {
    state.catalog.is_left_from((old state).catalog, database, moment)
  }

  // It's refused just for an unknown database, or if a restore would suffer.
  claim if (old state).catalog.is_valid() {
    was = (old state).catalog
    is_needed = (old state).restore_row(database) is some(restore)
      and not restore.is_finished()
      and is_harmed_by_expiry(restore, was, database, moment)

    takes_all = every name: Name {
      was.row(database, name) is none or was.is_due(database, name, moment)
    }

    fails
      == (was.count(database) == 0
        or is_needed
        or (takes_all and (old state).has_restore_under_way(database)))
  }

  // The counts are how far the catalog shrank, and what it has now.
  claim if succeeds {
    left = state.catalog.count(database)
    gone = ((old state).catalog.count(database) - left).with_noun("piece", "pieces")
    result.summary == "forgotten: {gone}. {database} has {left.with_commas()} left."
  }

  // It only removes this database's pieces, its suspended step, and its restore if no piece is
  // left.
  claim every owner: Name, name: Name {
    state.catalog.row(owner, name) == (old state).catalog.row(owner, name)
      or (owner == database and state.catalog.row(owner, name) is none)
  }

  claim every owner: Name {
    state.restore_row(owner) == (old state).restore_row(owner)
      or (owner == database
        and state.restore_row(owner) == (old state).restore_row(owner)?.without_suspended_step())
      or (owner == database
        and state.restore_row(owner) is none
        and state.catalog.count(owner) == 0)
  }

  // A database that's being restored stays in the catalog.
  claim if succeeds and (old state).has_restore_under_way(database) {
    state.catalog.count(database) > 0
  }

  // For the proof.
  claim if succeeds { state.keeps_restore_rules(old state) }
  claim if succeeds { keeps_progress(old state, state, database) }
  claim leaves_others(old state, state, database)
  claim if succeeds { keeps_step(old state, state, database) }

  latest = state.find_restore(database)
  if latest is some(restore) and not restore.is_finished() {
    check_expiry(restore, state.catalog, database, moment)
  }

  had = state.catalog.count(database)
  kept = state.catalog.forget_through(database, moment)
  finish_forgetting(edit state, database, latest, if_none_left: :every_piece(database))
  left = state.catalog.count(database)
  wording.show_expiry(database, had - left, left, kept)
}

fn check_expiry(restore: Restore, catalog: Catalog, database: Name, moment: Target) {
  claim if catalog.is_valid() and catalog.count(database) > 0 {
    fails == is_harmed_by_expiry(restore, catalog, database, moment)
  }

  needed = restore.first_relied_on(piece => catalog.would_forget(database, piece, moment))
  if needed is some(piece) { fail Rejection.in_use(piece.name) }

  support = catalog.entries_of(database).filter(entry => restore.plan.is_supported_by(entry.piece))
  if support.first() is some(first)
      and support.all(entry => catalog.would_forget(database, entry.piece, moment)) {
    fail Rejection.supports_plan(first.piece.name, restore.plan.number)
  }
}

// Brings a database's latest restore into line with a catalog that has just lost pieces.
fn finish_forgetting(edit state: State, database: Name, latest: Restore?, if_none_left: Rejection) {
  if state.catalog.count(database) == 0 {
    // The database leaves the catalog, and would take its restore along.
    if latest?.is_under_way() == true { fail if_none_left }
    state.remove_restore(database)
  } else if latest is some(restore)
      and restore.suspended_step() is some(step)
      and not state.catalog.has(database, step.piece) {
    // The step goes with its piece, or it could come back with another copy of that.
    state.save_restore(database, restore.without_suspended_step())
  }
}

fn report_damage(edit state: State, database: Name, name: Name) -> Reply {
  // For the proof.
  claim if succeeds { state.keeps_restore_rules(old state) }
  claim if (old state).catalog.row(database, name) is not none {
    succeeds and state.catalog.is_damaged(database, name)
  }

  claim if succeeds { keeps_progress(old state, state, database) }
  claim leaves_others(old state, state, database)
  claim if succeeds
      and (old state).catalog.is_valid()
      and (old state).has_readable_routes()
      and (old state).restore_row(database)?.current_step() is some(step)
      and step.piece.name == name {
    state.restore_row(database)?.suspended_step() == step
  }

  claim if succeeds and (old state).restore_row(database)?.current_piece()?.name != name {
    keeps_step(old state, state, database)
  }

  state.catalog.set_damaged(database, name, true)
  piece = state.catalog.entry(database, name).piece
  latest = state.find_restore(database)
  if latest is some(restore) and restore.needs(piece) {
    return wording.with_cause(:damaged(name, restore.plan.number), replan(edit state, database))
  }

  wording.show_damaged(piece, latest)
}

fn report_readable(edit state: State, database: Name, name: Name) -> Reply {
  // For the proof.
  claim if succeeds { state.keeps_restore_rules(old state) }
  claim if succeeds { keeps_progress(old state, state, database) }
  claim leaves_others(old state, state, database)
  claim if succeeds
      and (old state).catalog.is_valid()
      and (old state).suspends_only_damaged()
      and (old state).restore_row(database)?.suspended_step() is some(step)
      and step.piece.name == name {
    state.restore_row(database)?.current_step() == step
  }

  claim if succeeds and (old state).restore_row(database)?.suspended_step()?.piece.name != name {
    keeps_step(old state, state, database)
  }

  state.catalog.set_damaged(database, name, false)
  if not state.has_suspended_step(database, name) { return wording.show_readable(name) }

  var restore = state.restore_of(database)
  restore.reinstate_step(state.new_plan_number(), state.catalog.entries_of(database))
  proposal = save(edit state, database, restore)

  // This reminds the prover that the new plan was made after the mark was cleared.
  prove if (old state).catalog.is_valid() { state.plan_fits_catalog(database) }
  wording.with_cause(:readable(name), proposal)
}

// ## Carrying a restore on

fn propose(edit state: State, database: Name, target: Target) -> Reply {
  // For the proof.
  claim if succeeds { state.keeps_restore_rules(old state) }

  if state.find_restore(database) is some(previous) and previous.is_under_way() {
    fail Rejection.under_way(database)
  }

  restore = Restore(state.new_plan_number(), state.catalog.entries_of(database), target)
  if restore.is_stuck() { fail Rejection.no_route }
  save(edit state, database, restore)
}

fn move(edit state: State, database: Name, target: Target) -> Reply {
  // A new moment changes neither what's loaded nor whether the restore is under way.
  claim if succeeds {
    (old state).restore_row(database) is some(was)
      and state.restore_row(database) is some(restore)
      and restore.loaded() == was.loaded()
      and restore.is_under_way() == was.is_under_way()
      and restore.is_reopened == (was.is_finished() or was.is_reopened)
  }

  // For the proof.
  claim if succeeds { state.keeps_restore_rules(old state) }
  claim if succeeds { keeps_given_step(old state, state, database) }

  var restore = state.restore_of(database)
  restore.move_to(target, state.new_plan_number(), state.catalog.entries_of(database))
  if restore.is_stuck() { fail Rejection.no_route }
  save(edit state, database, restore)
}

fn confirm(edit state: State, database: Name, number: Int, consent: Consent) -> Reply {
  // Accepting the waiting plan by the right word is refused just when it's short and a later moment
  // is in reach, or when it goes on from what's loaded without the step in hand as its next.
  claim if (old state).restore_row(database) is some(waiting)
      and not waiting.is_confirmed
      and waiting.plan.number == number
      and (waiting.plan.reach, consent) is (:exact, :confirm) | (:earlier(_, _), :settle)
      and (old state).catalog.is_valid()
      and (old state).catalog.entries_of(database) returns entries {
    skips_step = waiting.current_step() is some(step)
      and waiting.plan.kept > 0
      and waiting.plan.chain.steps.get(waiting.done) != step
    fails == (waiting.is_outdated(entries) or skips_step)
  }

  // For the proof.
  claim if succeeds { state.keeps_restore_rules(old state) }

  var restore = state.restore_of(database)

  // Confirming replaces the step in hand, so that's looked at first. But it's the last reason to
  // refuse, since reporting on the step wouldn't help with a wrong number, word or plan.
  in_the_way = restore.piece_in_the_way()
  restore.confirm(number, consent)
  if consent is :settle and restore.can_get_further(state.catalog.entries_of(database)) {
    fail Rejection.outdated(database)
  }

  if in_the_way is some(piece) { fail Rejection.step_in_hand(database, piece.name) }
  save(edit state, database, restore)
}

fn report_done(edit state: State, database: Name, name: Name) -> Reply {
  // Under a confirmed plan, it's accepted for just the piece in hand.
  claim if (old state).restore_row(database) is some(was) and was.is_confirmed {
    succeeds == (was.current_piece()?.name == name)
  }

  // For the proof.
  claim if succeeds { state.keeps_restore_rules(old state) }

  var restore = state.restore_of(database)
  restore.check_is_in_hand(name, listed: state.catalog.find_piece(database, name))
  if restore.is_confirmed {
    restore.finish_step()
  } else {
    restore.finish_interrupted_step(state.new_plan_number(), state.catalog.entries_of(database))
  }

  save(edit state, database, restore)
}

fn report_unbegun(edit state: State, database: Name, name: Name) -> Reply {
  // For the proof.
  claim if succeeds { state.keeps_restore_rules(old state) }

  var restore = state.restore_of(database)
  number = state.new_plan_number()
  restore.withdraw_interrupted_step(name, number, state.catalog.entries_of(database))
  save(edit state, database, restore)
}

fn replan(edit state: State, database: Name) -> Reply {
  // For the proof.
  claim if succeeds { state.keeps_restore_rules(old state) }

  // Whatever was amiss with the old plan, the new one suits the catalog.
  claim if succeeds and (old state).catalog.is_valid() { state.plan_fits_catalog(database) }
  claim identical(state.catalog, (old state).catalog)
  claim every other: Name {
    other == database or state.restore_row(other) == (old state).restore_row(other)
  }

  claim if succeeds { keeps_progress(old state, state, database) }
  claim if succeeds {
    state.restore_row(database) is some(restore)
      and not restore.is_confirmed
      and result == wording.show_restore(database, restore)
  }

  claim if succeeds { keeps_given_step(old state, state, database) }
  claim if (old state).restore_row(database)?.is_finished() == false
      and any name: Name { (old state).catalog.row(database, name) is not none } {
    succeeds
  }

  var restore = state.restore_of(database)
  restore.replan(state.new_plan_number(), state.catalog.entries_of(database))
  save(edit state, database, restore)
}

fn restart(edit state: State, database: Name) -> Reply {
  // For the proof.
  claim if succeeds { state.keeps_restore_rules(old state) }

  var restore = state.restore_of(database)
  restore.restart(state.new_plan_number(), state.catalog.entries_of(database))
  save(edit state, database, restore)
}

fn cancel(edit state: State, database: Name) -> Reply {
  // For the proof.
  claim if succeeds { state.keeps_restore_rules(old state) }

  reply = wording.show_cancellation(database, state.restore_of(database))
  state.remove_restore(database)
  reply
}

// Saves a restore, and shows it.
fn save(edit state: State, database: Name, take restore: Restore) -> Reply {
  // For the proof.
  claim state.restore_row(database) == restore and result == wording.show_restore(database, restore)

  // A new plan that was made from the catalog keeps the rules about that catalog.
  claim every entries: List<Entry> {
    if state.catalog.is_listed_in(database, entries)
        and restore.is_fresh_proposal(restore.plan.number, entries)
        and restore.has_best_plan(entries) {
      state.plan_fits_catalog(database)
    }
  }

  claim every other: Name {
    other == database or state.restore_row(other) == (old state).restore_row(other)
  }

  reply = wording.show_restore(database, restore)
  state.save_restore(database, restore)
  reply
}
