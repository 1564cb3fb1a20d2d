import ./samples { chain_of, full, log, minute, partial }

// Both kinds of target, for the same moment.
fn targets_at(n: Transaction) -> List<Target> { [:transaction(n), :time(minute(n))] }

test "a chain starts with a full backup from no later than the target" {
  empty = Chain(each(targets_at(10)))
  expect empty.accepts(full("f", 10))
  expect not empty.accepts(each(full("f", 11), partial("p", "f", 5), log("l", 1, 5)))
}

test "a log has to hold the next transaction" {
  chain = chain_of(each(targets_at(50)), [full("f", 10)])
  expect chain.accepts(each(log("l", 11, 11), log("l", 3, 20), log("l", 11, 99)))
  expect not chain.accepts(each(log("l", 12, 20), log("l", 3, 10)))
}

test "a partial goes only on its own untouched base, and only if it's within the target" {
  target = each(targets_at(20))
  base = full("f", 10)
  expect chain_of(target, [base]).accepts(partial("p", "f", 20))
  expect not chain_of(target, [base]).accepts(partial("p", "f", 21))
  expect not chain_of(target, [full("twin", 10)]).accepts(partial("p", "f", 20))
  expect not chain_of(target, [base, log("l", 11, 12)]).accepts(partial("p", "f", 20))
}

test "a replay skips what's loaded and stops at the target" {
  target = each(targets_at(25))
  chain = chain_of(target, [full("f", 10), log("a", 5, 20), log("b", 21, 30)])
  expect chain.action(0) == :load_whole
  expect chain.action(1) == :replay(11, :transaction(20))
  expect chain.action(2) == :replay(21, target)
  expect not chain.accepts(log("c", 31, 40))
}
