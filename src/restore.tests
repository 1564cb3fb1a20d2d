import ./piece { Transaction }
import ./samples { entries_of, week }

fn proposed(target: Transaction) -> Restore {
  Restore(Plan(1, entries_of(week), :transaction(target)))
}

test "steps begin after confirmation, and go in order" {
  var restore = proposed(35)
  expect restore.finish_step("f") fails :no_step
  expect restore.confirm(2, :confirm) fails :stale_plan
  expect restore.confirm(1, :settle) fails :nothing_to_settle(1)
  restore.confirm(1, :confirm)
  restore.finish_step("f")
  expect restore.confirm(1, :confirm) fails :already_confirmed
  expect restore.finish_step(each("f", "c")) fails :wrong_piece("p")
  restore.finish_step("p")
  expect not restore.is_finished()
  restore.finish_step("c")
  expect restore.is_finished()
  expect restore.finish_step("c") fails :no_step
}

test "a plan that ends early has to be settled for" {
  var restore = proposed(41)
  expect restore.confirm(1, :confirm) fails :must_settle(1)
  restore.confirm(1, :settle)
  expect restore.current_piece()?.name == "f"
}

test "a plan with no chain can't be accepted" {
  var restore = proposed(9)
  expect restore.confirm(1, each(Consent.all)) fails :no_route
  expect not restore.is_finished()
}
