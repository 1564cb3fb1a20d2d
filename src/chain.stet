// Which pieces may be loaded in which order, and how much of each.
import bytes { Bytes }
import ./piece { Piece, Transaction }

// A requested moment: all of a database's history up to and including a transaction or a time.
pub type Target = transaction(Transaction) | time(Moment)

// Whether loading all of a piece would take the database past the target.
pub fn passes(piece: Piece, target: Target) -> Bool {
  match target {
    :transaction(number) => piece.last > number
    :time(moment) => piece.as_of > moment
  }
}

pub fn can_start(piece: Piece, target: Target) -> Bool {
  piece.kind is :full and not passes(piece, target)
}

// Only a log can be stopped partway, so only a log may pass the target, and it ends the chain.
pub fn can_follow(previous: Piece, piece: Piece, target: Target) -> Bool {
  if passes(previous, target) { return false }
  match piece.kind {
    :full => false
    :partial(base) => previous.kind is :full
      and previous.name == base
      and previous.last <= piece.last
      and not passes(piece, target)
    :log(first) => first - 1 <= previous.last < piece.last
  }
}

// A piece, and for a log that's replayed only partway, the moment at which it stops.
pub data Step { piece: Piece, stop: Target? = none }

pub fn Step.toward(target: Target, take piece: Piece) -> Step {
  stop: Target? = if passes(piece, target) { target } else { none }
  Step { piece, stop }
}

// These claims don't call the functions above, so a slip in one of those can't hide behind them.
pub type Chain { pub readonly target: Target, pub readonly steps: List<Step> = [] }
  // A chain starts with a full backup, and has no other.
  claim every at, step in @steps { (step.piece.kind is :full) == (at == 0) }

  // Each log holds the very next transaction.
  claim every at in 1..@steps.size {
    if @steps[at].piece.kind is :log(first) {
      first - 1 <= @steps[at - 1].piece.last < @steps[at].piece.last
    }
  }

  // A partial backup comes straight after its own base.
  claim every at, step in @steps {
    if step.piece.kind is :partial(base) { at == 1 and @steps[0].piece.name == base }
  }

  // Nothing but a final log holds anything from after the target, and that stops right there.
  claim every at, step in @steps {
    if ends_by(step.piece, @target) {
      step.stop is none
    } else {
      at == @steps.size - 1 and step.piece.kind is :log(_) and step.stop == @target
    }
  }

spec fn ends_by(piece: Piece, target: Target) -> Bool {
  match target {
    :transaction(number) => piece.last <= number
    :time(moment) => piece.as_of <= moment
  }
}

pub fn Chain.new(target: Target) -> Chain { Chain { target } }

pub fn Chain.accepts(self, piece: Piece) -> Bool {
  previous = @steps.last() else return can_start(piece, @target)
  can_follow(previous.piece, piece, @target)
}

pub fn Chain.push(edit self, take piece: Piece) {
  proved require @accepts(piece)
  claim @steps == old @steps + [Step.toward(@target, piece)]

  @steps.push(Step.toward(@target, piece))
}

pub fn Chain.prefix(self, size: Int) -> Chain {
  require 0 <= size <= @steps.size

  Chain { target: @target, steps: @steps[..size] }
}

// A replay begins at transaction `from`, and includes nothing after `through`.
pub type Action = load_whole | replay(from: Transaction, through: Target)

// What the technician is told to do with one piece.
pub fn Chain.action(self, at: Int) -> Action {
  require 0 <= at < @steps.size

  // A log is replayed from the very next transaction, so none is skipped or repeated.
  claim (result is :load_whole) == (@steps[at].piece.kind is not :log(_))
  claim if result is :replay(from, _) {
    from == @steps[at - 1].piece.last + 1
      and @steps[at].piece.kind is :log(first)
      and first <= from <= @steps[at].piece.last
  }

  // A replay runs to the end of its log, unless it's the last step and stops right at the target.
  claim if result is :replay(_, through) {
    through == :transaction(@steps[at].piece.last) or (at == @steps.size - 1 and through == @target)
  }

  // No step takes the database past the target.
  claim (result is :replay(_, through) and through == @target) or ends_by(@steps[at].piece, @target)

  step = @steps[at]
  if step.piece.kind is not :log(_) { return :load_whole }
  :replay(@steps[at - 1].piece.last + 1, step.stop else :transaction(step.piece.last))
}

// ## Saving

pub Chain is Bytes {
  version = 2
  fn upgrade(take old: ChainV1) -> Chain {
    Chain { target: old.target, steps: old.pieces.map(piece => Step.toward(old.target, piece)) }
  }
}

// A chain as older builds saved it, when only its target said where the last log stopped.
type ChainV1 { target: Target, pieces: List<Piece> = [] }
  claim every at, piece in @pieces { (piece.kind is :full) == (at == 0) }
  claim every at in 1..@pieces.size {
    if @pieces[at].kind is :log(first) { first - 1 <= @pieces[at - 1].last < @pieces[at].last }
  }

  claim every at, piece in @pieces {
    if piece.kind is :partial(base) { at == 1 and @pieces[0].name == base }
  }

  claim every at, piece in @pieces {
    (at == @pieces.size - 1 and piece.kind is :log(_)) or match @target {
      :transaction(number) => piece.last <= number
      :time(moment) => piece.as_of <= moment
    }
  }

pub ChainV1 is Bytes
