import ./piece { Piece }
import ./samples { chain_of, entries_of, full, log, minute }

test "a chain is exact once it holds the target" {
  target: Target = each(:transaction(15), :time(minute(15)))
  pieces = [full("f", 10), log("l", 11, 20)]
  entries = entries_of(pieces)
  expect reach_of(entries, Chain(target)) == :nowhere
  expect reach_of(entries, chain_of(target, pieces[..1])) == :earlier(10, minute(10))
  expect reach_of(entries, chain_of(target, pieces)) == :exact
}

test "a later piece with the same last transaction shows that nothing happened in between" {
  quiet = Piece { ..full("quiet", 10), as_of: minute(60) }
  entries = entries_of([full("f", 10), quiet], damaged: ["quiet"])
  expect reach_of(entries, chain_of(:time(minute(60)), [full("f", 10)])) == :exact
  expect reach_of(entries, chain_of(:time(minute(61)), [full("f", 10)])) == :earlier(10, minute(60))
}

test "of two pieces dated at the target, only the further one is exact" {
  further = Piece { ..full("further", 12), as_of: minute(10) }
  entries = entries_of([further, full("f", 10)])
  expect reach_of(entries, chain_of(:time(minute(10)), [further])) == :exact
  expect reach_of(entries, chain_of(:time(minute(10)), [full("f", 10)])) is :earlier(10, _)
}

test "a short chain's time is its own transaction's, in a tie or for a far target" {
  pieces = [
    full("later", 30),
    Piece { ..full("tie", 12), as_of: minute(10) },
    full("f", 10),
    full("old", 5),
  ]
  target: Target =
    each(:time(minute(10)), :time(minute(4_000_000_000)), :transaction(Int.max_value()))
  expect reach_of(entries_of(pieces), chain_of(target, [full("f", 10)])) == :earlier(10, minute(10))
}
