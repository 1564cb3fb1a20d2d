// These tests break the rules in `State.rules` on purpose, which the commands never do.
import ./samples { entries_of, full, week }

fn propose(edit state: State, number: Int, last: u8) {
  state.restores.put("shop", Restore(number, entries_of(week), :transaction(last)))
}

// Whether the rules allow an edit to a State in which plan 1 uses the pieces f, p and c.
fn is_allowed(make_edit: fn(edit State) fails Rejection) -> Bool {
  var before = State()
  for piece in week { before.catalog.add("shop", piece) }
  number = before.new_plan_number()
  propose(edit before, number, 35)

  var after = copy before, tx = saved_state.fake_tx("", Moment.epoch())
  make_edit(edit after)
  saved_state.run_rules(before, after, edit tx)
  tx.broken_rule is none
}

test "a new plan needs a new number" {
  expect not is_allowed(state => propose(edit state, 1, 20))
  expect is_allowed(state => {
    number = state.new_plan_number()
    propose(edit state, number, 20)
  })
}

test "a plan can't be made and confirmed at once" {
  expect not is_allowed(state => {
    number = state.new_plan_number()
    propose(edit state, number, 20)
    _ = state.restores.update("shop", restore => restore.confirm(number, :confirm))
  })
}

test "the count of plans can't be wound back, even if no plan is left" {
  expect is_allowed(state => state.restores.remove("shop"))
  expect not is_allowed(state => {
    state.restores.remove("shop")
    state.plans_made = 0
  })
}

test "a base can be marked as damaged, but not swapped for another backup" {
  expect is_allowed(state => state.catalog.set_damaged("shop", "f", true))
  expect not is_allowed(state => {
    for name in ["p", "f"] { state.catalog.forget("shop", name) }
    for piece in [full("f", 9), week[3]] { state.catalog.add("shop", piece) }
  })
}
