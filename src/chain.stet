// Which pieces may be loaded in which order, and how much of each.
import bytes { Bytes }
import ./piece { Piece, Transaction }

// A requested moment: all of a database's history up to and including a transaction or a time.
pub type Target = transaction(Transaction) | time(Moment)

// Whether loading all of a piece would take the database past the target.
pub fn passes(piece: Piece, target: Target) -> Bool {
  match target {
    :transaction(number) => piece.last > number
    :time(moment) => piece.as_of > moment
  }
}

pub fn can_start(piece: Piece, target: Target) -> Bool {
  piece.kind is :full and not passes(piece, target)
}

// Only a log can be stopped partway, so only a log may pass the target, and it ends the chain.
pub fn can_follow(previous: Piece, piece: Piece, target: Target) -> Bool {
  if passes(previous, target) { return false }
  match piece.kind {
    :full => false
    :partial(base) => previous.kind is :full
      and previous.name == base
      and previous.last <= piece.last
      and not passes(piece, target)
    :log(first) => first - 1 <= previous.last < piece.last
  }
}

// These claims don't call the functions above, so a slip in one of those can't hide behind them.
pub type Chain { pub readonly target: Target, pub readonly pieces: List<Piece> = [] }
  // A chain starts with a full backup, and has no other.
  claim every at, piece in @pieces { (piece.kind is :full) == (at == 0) }

  // Each log holds the very next transaction.
  claim every at in 1..@pieces.size {
    if @pieces[at].kind is :log(first) { first - 1 <= @pieces[at - 1].last < @pieces[at].last }
  }

  // A partial backup comes straight after its own base.
  claim every at, piece in @pieces {
    if piece.kind is :partial(base) { at == 1 and @pieces[0].name == base }
  }

  // Nothing but a final log holds anything from after the target.
  claim every at, piece in @pieces {
    (at == @pieces.size - 1 and piece.kind is :log(_)) or match @target {
      :transaction(number) => piece.last <= number
      :time(moment) => piece.as_of <= moment
    }
  }

pub Chain is Bytes

pub fn Chain.new(target: Target) -> Chain { Chain { target } }

pub fn Chain.accepts(self, piece: Piece) -> Bool {
  previous = @pieces.last() else return can_start(piece, @target)
  can_follow(previous, piece, @target)
}

pub fn Chain.push(edit self, take piece: Piece) {
  proved require @accepts(piece)
  claim @pieces == old @pieces + [piece]

  @pieces.push(piece)
}

pub fn Chain.prefix(self, size: Int) -> Chain {
  require 0 <= size <= @pieces.size

  Chain { target: @target, pieces: @pieces[..size] }
}

// A replay begins at transaction `from`, and includes nothing after `through`.
pub type Action = load_whole | replay(from: Transaction, through: Target)

// What the technician is told to do with one piece.
pub fn Chain.action(self, at: Int) -> Action {
  require 0 <= at < @pieces.size

  // A log is replayed from the very next transaction, so none is skipped or repeated.
  claim (result is :load_whole) == (@pieces[at].kind is not :log(_))
  claim if result is :replay(from, _) {
    from == @pieces[at - 1].last + 1
      and @pieces[at].kind is :log(first)
      and first <= from <= @pieces[at].last
  }

  // A replay runs to the end of its log, unless it's the last step and stops right at the target.
  claim if result is :replay(_, through) {
    through == :transaction(@pieces[at].last) or (at == @pieces.size - 1 and through == @target)
  }

  // No step takes the database past the target.
  claim (result is :replay(_, through) and through == @target) or match @target {
    :transaction(number) => @pieces[at].last <= number
    :time(moment) => @pieces[at].as_of <= moment
  }

  piece = @pieces[at]
  if piece.kind is not :log(_) { return :load_whole }
  :replay(
    @pieces[at - 1].last + 1,
    if passes(piece, @target) { @target } else { :transaction(piece.last) },
  )
}
