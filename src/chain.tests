import ./samples { chain_of, full, log, minute, partial }

// Both kinds of target, for the same moment.
fn targets_at(n: Transaction) -> List<Target> { [:transaction(n), :time(minute(n))] }

test "a chain starts with a full backup from no later than the target" {
  empty = Chain(each(targets_at(10)))
  expect empty.accepts(full("f", 10))
  expect not empty.accepts(each(full("f", 11), partial("p", "f", 5), log("l", 1, 5)))
}

test "a log has to hold the next transaction" {
  chain = chain_of(each(targets_at(50)), [full("f", 10)])
  expect chain.accepts(each(log("l", 11, 11), log("l", 3, 20), log("l", 11, 99)))
  expect not chain.accepts(each(log("l", 12, 20), log("l", 3, 10)))
}

test "a partial goes only on its own untouched base, and only if it's within the target" {
  target = each(targets_at(20))
  base = full("f", 10)
  expect chain_of(target, [base]).accepts(partial("p", "f", 20))
  expect not chain_of(target, [base]).accepts(partial("p", "f", 21))
  expect not chain_of(target, [full("twin", 10)]).accepts(partial("p", "f", 20))
  expect not chain_of(target, [base, log("l", 11, 12)]).accepts(partial("p", "f", 20))
}

test "a replay skips what's loaded and stops at the target" {
  target = each(targets_at(25))
  chain = chain_of(target, [full("f", 10), log("a", 5, 20), log("b", 21, 30)])
  expect chain.action(0) == :load_whole
  expect chain.action(1) == :replay(:transaction(10), :transaction(20))
  expect chain.action(2) == :replay(:transaction(20), target)
  expect not chain.accepts(log("c", 31, 40))
}

// The log a was stopped at 15.
fn stopped(at: Target) -> Chain { chain_of(at, [full("f", 10), log("a", 11, 20)]) }

test "a stopped log is within any later moment of the same kind, and otherwise only as a whole" {
  (stop_kind, kind, n) = (each(0, 1), each(0, 1), each(9, 14, 15, 16, 19, 20))
  moved = stopped(targets_at(15)[stop_kind]).moved_to(targets_at(n)[kind])
  expect moved.steps.size == if n >= (if kind == stop_kind { 15 } else { 20 }) { 2 } else { 0 }
}

test "after a stop at a transaction, any log that holds the next one may go on" {
  var chain = stopped(:transaction(15)).moved_to(each(targets_at(30)))
  expect not chain.accepts(each(log("l", 17, 25), log("l", 11, 15), partial("p", "f", 25)))
  next = each(log("a", 11, 20), log("l", 16, 16), log("l", 1, 25))
  if not chain.accepts(next) { panic("the log holds the next transaction") }
  chain.push(next)
  expect chain.action(2) == :replay(:transaction(15), :transaction(next.last))
}

test "after a stop at a time, only the same log may go on" {
  var chain = stopped(:time(minute(15))).moved_to(:time(minute(18)))
  expect not chain.accepts(each(log("twin", 11, 20), log("next", 21, 30)))
  if not chain.accepts(log("a", 11, 20)) { panic("the same log may go on") }
  chain.push(log("a", 11, 20))
  expect chain.action(2) == :replay(:time(minute(15)), :time(minute(18)))
}

test "nothing follows a stop at the very target" {
  target = each(targets_at(15))
  expect not stopped(target).moved_to(target).accepts(each(log("a", 11, 20), log("l", 16, 16)))
}
