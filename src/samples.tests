// Pieces of a database in which transaction n was committed at minute n.
import ./catalog { Entry }
import ./chain { Chain, Target }
import ./piece { LoadTime, Name, Piece, Transaction }

pub fn minute(n: Int) -> Moment { Moment.epoch() + 1m * n }

pub fn full(name: Name, last: Transaction, load_time: LoadTime = 30m) -> Piece {
  Piece { name, kind: :full, last, as_of: minute(last), load_time }
}

pub fn partial(name: Name, base: Name, last: Transaction, load_time: LoadTime = 5m) -> Piece {
  Piece { name, kind: :partial(base), last, as_of: minute(last), load_time }
}

pub fn log(name: Name, first: Transaction, last: Transaction, load_time: LoadTime = 4m) -> Piece {
  Piece { name, kind: :log(first), last, as_of: minute(last), load_time }
}

pub fn chain_of(target: Target, pieces: [Piece]) -> Chain {
  var built = Chain(target)
  for piece in pieces {
    if not built.accepts(piece) { panic("the pieces aren't a chain") }
    built.push(piece)
  }

  built
}

pub fn entries_of(pieces: [Piece], damaged: [Str] = []) -> List<Entry> {
  pieces.map(piece => Entry { piece, is_damaged: damaged.has(piece.name) })
}

// The partial backup is a shortcut past the first two logs.
pub const week: List<Piece> = [
  full("f", 10),
  log("a", 11, 20),
  log("b", 21, 30),
  partial("p", "f", 30),
  log("c", 31, 40),
]
