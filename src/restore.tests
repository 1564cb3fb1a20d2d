import random
import ./model
import ./piece { Transaction }
import ./samples { entries_of, week }

fn proposed(target: Transaction) -> Restore { Restore(1, entries_of(week), :transaction(target)) }

fn Restore.load(edit self, name: Name) {
  @check_is_in_hand(name, listed: none)
  @finish_step()
}

test "steps begin after confirmation, and go in order" {
  var restore = proposed(35)
  expect restore.check_is_in_hand("f", listed: none) fails :out_of_turn("f")
  expect restore.confirm(2, :confirm) fails :stale_plan
  expect restore.confirm(1, :settle) fails :nothing_to_settle(1)
  restore.confirm(1, :confirm)
  restore.load("f")
  expect restore.confirm(1, :confirm) fails :already_confirmed
  expect restore.check_is_in_hand("f", listed: none) fails :wrong_piece("p")
  expect restore.check_is_in_hand("c", listed: none) fails :out_of_turn("c")
  restore.load("p")
  expect not restore.is_finished()
  restore.load("c")
  expect restore.is_finished()
  expect restore.check_is_in_hand("p", listed: none) fails :no_step
  expect restore.check_is_in_hand("c", listed: none) fails :past_stop("c", :transaction(35))
}

test "a plan that ends early has to be settled for" {
  var restore = proposed(41)
  expect restore.confirm(1, :confirm) fails :must_settle(1)
  restore.confirm(1, :settle)
  expect restore.current_piece()?.name == "f"
}

test "a plan with no chain can't be accepted" {
  var restore = proposed(9)
  expect restore.confirm(1, each(Consent.all)) fails :no_route
  expect not restore.is_finished()
}

test "having settled once doesn't cover a still earlier moment" {
  var restore = proposed(35)
  restore.replan(2, entries_of(week, damaged: ["c"]))
  restore.confirm(2, :settle)
  restore.load("f")
  restore.replan(3, entries_of(week, damaged: ["c", "p", "b"]))
  expect restore.plan.reach is :earlier(20, _)
  expect restore.current_piece() is none
  expect restore.confirm(2, :settle) fails :stale_plan
  restore.confirm(3, :settle)
  expect restore.current_piece()?.name == "a"
}

test "a finished restore can't be replanned, since its database may be in use" {
  var restore = proposed(10)
  restore.confirm(1, :confirm)
  restore.load("f")
  expect restore.replan(2, entries_of(week)) fails :finished
  expect restore.restart(2, entries_of(week)) fails :finished
}

// Follows a restore to its end, while pieces are reported as damaged before, during and after use.
fn work_a_night(edit rng: random.Rng) {
  var world = model.random_world(edit rng)
  var restore = Restore(1, world.entries, world.target)
  var database: model.Database? = none, loaded = List<Step>()
  while not restore.is_finished() {
    number = restore.plan.number
    if not restore.is_confirmed {
      expect world.score_of(restore.plan.chain.steps.map(step => step.piece), restore.plan.kept)
        == world.best_score_from(loaded)
      if restore.plan.reach is :nowhere { return }
      restore.confirm(number, if restore.plan.reach is :exact { :confirm } else { :settle })
      continue
    }

    step = restore.current_step() else panic("an unfinished restore has a step")
    piece = step.piece
    action = restore.plan.chain.action(restore.done)
    expect world.entries.has(Entry { piece })

    // Loading a full backup wipes the database, even if the backup then proves unreadable.
    if piece.kind is :full {
      loaded.clear()
      database = none
    }

    if rng.below(2) == 0 {
      edit entry = world.entries[rng.below(world.entries.size)]
      entry.is_damaged = true
      damaged = entry.piece
      if restore.relies_on(damaged) { restore.replan(number + 1, world.entries) }
      if damaged == piece { continue }
    }

    database = world.obey(database, piece, action)
    expect database is some(state) and state.last <= world.wanted()
    loaded.push(step)
    restore.check_is_in_hand(piece.name, listed: piece)
    if restore.is_confirmed {
      restore.finish_step()
    } else {
      restore.finish_interrupted_step(number + 2, world.entries)
    }
  }

  expect database?.last
    == if restore.plan.reach is :earlier(last, _) { last } else { world.wanted() }
}

test "whatever is damaged, each plan is the best there is, and the database ends where it says" {
  var rng = random.new(2)
  for _ in 0..5_000 { work_a_night(edit rng) }
}
