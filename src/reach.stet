// Whether a chain gets all the way to its target. Damaged pieces count here, since what the catalog
// says of their times is still true.
import ./catalog { Entry, is_one_history }
import ./chain { Chain, Target }
import ./piece { Transaction }

// Where a chain ends. For `earlier`, `as_of` is the latest time known to have had that state.
pub type Reach = exact | earlier(last: Transaction, as_of: Moment) | nowhere

// The catalog shows that a database with the transactions through `last` misses nothing.
pub spec fn is_enough(entries: [Entry], target: Target, last: Transaction) -> Bool {
  match target {
    :transaction(number) => last >= number
    :time(moment) => entries.any(entry => entry.piece.as_of >= moment and entry.piece.last <= last)
      and entries.all(entry => entry.piece.as_of > moment or entry.piece.last <= last)
  }
}

// `as_of` is the latest date that the catalog gives to a database whose last transaction is `last`,
// and no piece from before then has a later one.
spec fn is_date_of(entries: [Entry], last: Transaction, as_of: Moment) -> Bool {
  any entry in entries { entry.piece.last == last and entry.piece.as_of == as_of }
    and every entry in entries {
      if entry.piece.last <= last { entry.piece.as_of <= as_of } else { entry.piece.as_of >= as_of }
    }
}

// A short chain is said to reach the last transaction of its last piece. All of that piece is
// within the target, so it's loaded to its end. The time is that transaction's, and is within it
// too.
pub spec fn is_reach_of(entries: [Entry], chain: Chain, reach: Reach) -> Bool {
  end = chain.steps.last()?.piece else return reach is :nowhere
  if is_enough(entries, chain.target, end.last) { return reach is :exact }
  reach is :earlier(last, as_of)
    and last == end.last
    and is_date_of(entries, last, as_of)
    and match chain.target {
      :transaction(number) => last < number
      :time(moment) => end.as_of <= as_of <= moment
    }
}

// A chain arrives if it holds this transaction. It's none for a time after every piece, since
// nobody knows what was committed by then.
pub fn last_needed(entries: [Entry], target: Target) -> Transaction? {
  claim every last: Transaction {
    is_enough(entries, target, last) == (result is some(needed) and last >= needed)
  }

  match target {
    :transaction(number) => number
    :time(moment) => {
      next =
        try entries.filter(entry => entry.piece.as_of >= moment).min_by(entry => entry.piece.last)

      // Several pieces may be dated at the very moment, and then the furthest is needed.
      var needed = next.piece.last
      for entry in entries {
        if entry.piece.as_of <= moment { needed = max(needed, entry.piece.last) }
      }

      needed
    }
  }
}

pub fn reach_of(entries: [Entry], chain: Chain) -> Reach {
  claim (result is :nowhere) == chain.steps.is_empty()

  // A chain is called exact just when the catalog shows that it misses nothing.
  claim if chain.steps.last()?.piece is some(end) {
    (result is :exact) == is_enough(entries, chain.target, end.last)
  }

  claim if is_one_history(entries) and every step in chain.steps {
    any entry in entries { entry.piece == step.piece }
  } {
    is_reach_of(entries, chain, result)
  }

  end = chain.steps.last()?.piece else return :nowhere
  if last_needed(entries, chain.target) is some(needed) and end.last >= needed { return :exact }

  var as_of = end.as_of
  for entry in entries {
    if entry.piece.last == end.last { as_of = max(as_of, entry.piece.as_of) }
  }

  :earlier(end.last, as_of)
}
