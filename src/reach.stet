// Whether a chain gets all the way to its target. Damaged pieces count here, since what the catalog
// says of their times is still true.
import ./catalog { Entry }
import ./chain { Chain, Target }
import ./piece { Transaction }

// Where a chain ends. For `earlier`, `as_of` is the latest time known to have had that state.
pub type Reach = exact | earlier(last: Transaction, as_of: Moment) | nowhere

// A chain arrives if it holds this transaction. It's none for a time after every piece, since
// nobody knows what was committed by then.
pub fn last_needed(entries: [Entry], target: Target) -> Transaction? {
  match target {
    :transaction(number) => number
    :time(moment) => {
      next =
        try entries.filter(entry => entry.piece.as_of >= moment).min_by(entry => entry.piece.last)

      // Several pieces may be dated at the very moment, and then the furthest is needed.
      var needed = next.piece.last
      for entry in entries {
        if entry.piece.as_of <= moment { needed = max(needed, entry.piece.last) }
      }

      needed
    }
  }
}

pub fn reach_of(entries: [Entry], chain: Chain) -> Reach {
  claim (result is :nowhere) == chain.pieces.is_empty()

  // A chain is called exact just when the catalog shows that it misses nothing.
  claim if chain.pieces.last() is some(end) {
    (result is :exact) == match chain.target {
      :transaction(number) => end.last >= number
      :time(moment) => entries.any(
        entry => entry.piece.as_of >= moment and entry.piece.last <= end.last
      ) and entries.all(entry => entry.piece.as_of > moment or entry.piece.last <= end.last)
    }
  }

  end = chain.pieces.last() else return :nowhere
  if last_needed(entries, chain.target) is some(needed) and end.last >= needed { return :exact }

  var as_of = end.as_of
  for entry in entries {
    if entry.piece.last == end.last { as_of = max(as_of, entry.piece.as_of) }
  }

  :earlier(end.last, as_of)
}
