// Which pieces may be loaded in which order, and how much of each.
import bytes { Bytes }
import ./piece { Piece, Transaction }

// A requested moment: all of a database's history up to and including a transaction or a time.
pub type Target = transaction(Transaction) | time(Moment)

// Whether loading all of a piece would take the database past the target.
pub fn passes(piece: Piece, target: Target) -> Bool {
  match target {
    :transaction(number) => piece.last > number
    :time(moment) => piece.as_of > moment
  }
}

pub fn can_start(piece: Piece, target: Target) -> Bool {
  piece.kind is :full and not passes(piece, target)
}

// Only a log can be stopped partway, so only a log may pass the target, and it ends the chain.
// Otherwise all of `previous` is loaded.
pub fn can_follow(previous: Piece, piece: Piece, target: Target) -> Bool {
  if passes(previous, target) { return false }
  match piece.kind {
    :full => false
    :partial(base) => previous.kind is :full
      and previous.name == base
      and previous.last <= piece.last
      and not passes(piece, target)
    :log(first) => first - 1 <= previous.last < piece.last
  }
}

// A piece, and for a log that's replayed only partway, the moment at which it stops.
pub data Step { piece: Piece, stop: Target? = none }

pub fn Step.toward(target: Target, take piece: Piece) -> Step {
  stop: Target? = if passes(piece, target) { target } else { none }
  Step { piece, stop }
}

// A stop at a time can't be compared with a transaction, nor the other way around. Then only the
// end of the log is known to be as late as the stop.
pub fn Step.is_within(self, target: Target) -> Bool {
  claim result == stays_within(self, target)

  not passes(@piece, target) or match (@stop, target) {
    (some(:transaction(stop)), :transaction(number)) => stop <= number
    (some(:time(stop)), :time(moment)) => stop <= moment
    else => false
  }
}

// The step loads nothing after this.
pub fn Step.end(self) -> Target { @stop else :transaction(@piece.last) }

// The steps that lead to a target. The first of them may have been taken for other moments.
//
// These claims don't call the functions above, so a slip in one of those can't hide behind them.
pub type Chain { pub readonly target: Target, pub readonly steps: List<Step> = [] }
  // A chain starts with a full backup, and has no other.
  claim every at, step in @steps { (step.piece.kind is :full) == (at == 0) }

  // Each log holds the very next transaction.
  claim every at in 1..@steps.size {
    if @steps[at].piece.kind is :log(_) { holds_next(@steps[at].piece, after: @steps[at - 1]) }
  }

  // A partial backup comes straight after its own base.
  claim every at, step in @steps {
    if step.piece.kind is :partial(base) { at == 1 and @steps[0].piece.name == base }
  }

  // Only a log is stopped, somewhere between the step before it and its own end.
  claim every at, step in @steps {
    if step.stop is some(stop) {
      at > 0
        and step.piece.kind is :log(_)
        and not ends_by(step.piece, stop)
        and stays_within(@steps[at - 1], stop)
        and @steps[at - 1].stop != stop
    }
  }

  // No step loads anything from after the target.
  claim every step in @steps { stays_within(step, @target) }

// After a stop at a time, the next transaction is only known to be in the same log.
spec fn holds_next(log: Piece, after: Step) -> Bool {
  log.kind is :log(first) and match after.stop {
    none => first - 1 <= after.piece.last < log.last
    some(:transaction(stop)) => first - 1 <= stop < log.last
    some(:time(_)) => log == after.piece
  }
}

pub spec fn stays_within(step: Step, target: Target) -> Bool {
  ends_by(step.piece, target) or match (step.stop, target) {
    (some(:transaction(stop)), :transaction(number)) => stop <= number
    (some(:time(stop)), :time(moment)) => stop <= moment
    else => false
  }
}

spec fn ends_by(piece: Piece, target: Target) -> Bool {
  match target {
    :transaction(number) => piece.last <= number
    :time(moment) => piece.as_of <= moment
  }
}

pub fn Chain.new(target: Target) -> Chain { Chain { target } }

// Whether the last log was stopped for an earlier moment, and so has more to give.
pub fn Chain.is_paused(self) -> Bool { @steps.last()?.stop is some(stop) and stop != @target }

pub spec fn Chain.stops_only_at_target(self, from: Int) -> Bool {
  every at, step in @steps { at < from or step.stop is none or step.stop == @target }
}

pub fn Chain.can_resume_with(self, piece: Piece) -> Bool {
  previous = @steps.last() else return false
  @is_paused() and match previous.end() {
    :transaction(stop) => piece.kind is :log(first) and first - 1 <= stop < piece.last
    :time(_) => piece == previous.piece
  }
}

pub fn Chain.accepts(self, piece: Piece) -> Bool {
  previous = @steps.last() else return can_start(piece, @target)
  if @is_paused() { @can_resume_with(piece) } else { can_follow(previous.piece, piece, @target) }
}

pub fn Chain.push(edit self, take piece: Piece) {
  proved require @accepts(piece)
  claim @steps == old @steps + [Step.toward(@target, piece)]

  @steps.push(Step.toward(@target, piece))
}

pub fn Chain.prefix(self, size: Int) -> Chain {
  require 0 <= size <= @steps.size

  Chain { target: @target, steps: @steps[..size] }
}

// What another target can go on from, which is every step or none.
pub fn Chain.moved_to(take self, target: Target) -> Chain {
  claim result.target == target
  claim result.steps
    == if every step in @steps { stays_within(step, target) } { @steps } else { [] }

  if not @steps.all(step => step.is_within(target)) { return Chain(target) }
  Chain { target, steps: take @steps }
}

// A replay has what's later than `after`, and nothing that's later than `through`.
pub type Action = load_whole | replay(after: Target, through: Target)

// What the technician is told to do with one piece.
pub fn Chain.action(self, at: Int) -> Action {
  require 0 <= at < @steps.size

  // A log is replayed from just where the step before it ended, so no transaction is skipped or
  // repeated.
  claim (result is :load_whole) == (@steps[at].piece.kind is not :log(_))
  claim if result is :replay(after, _) {
    after == (@steps[at - 1].stop else :transaction(@steps[at - 1].piece.last))
      and holds_next(@steps[at].piece, after: @steps[at - 1])
  }

  // A replay runs to the end of its log, unless it has a stop.
  claim if result is :replay(_, through) {
    through == (@steps[at].stop else :transaction(@steps[at].piece.last))
  }

  // No step takes the database past the target.
  claim ends_by(@steps[at].piece, @target) or match (result, @target) {
    (:replay(_, :transaction(through)), :transaction(number)) => through <= number
    (:replay(_, :time(through)), :time(moment)) => through <= moment
    else => false
  }

  if @steps[at].piece.kind is not :log(_) { return :load_whole }
  :replay(@steps[at - 1].end(), @steps[at].end())
}

// ## What a real database would hold

// The latest transaction by a moment, if `commits` has the time of each one.
spec fn last_by(commits: [Moment], moment: Target) -> Int {
  match moment {
    :transaction(number) => number
    :time(time) => commits.count(commit => commit <= time)
  }
}

// No matter when each transaction was committed, no step ends past the target. Nor does a replay
// go backward, which would load a transaction twice, or ask a log for one that it doesn't hold.
pub proof fn loads_each_transaction_once(chain: Chain, commits: [Moment], at: Int) {
  require 0 <= at < chain.steps.size
  require every step in chain.steps { step.piece.last == last_by(commits, :time(step.piece.as_of)) }
  decreases at
  claim last_by(commits, chain.steps[at].end()) <= last_by(commits, chain.target)
  claim if chain.steps[at].piece.kind is :log(first) {
    had = last_by(commits, chain.steps[at - 1].end())
    first - 1 <= had <= last_by(commits, chain.steps[at].end()) <= chain.steps[at].piece.last
  }

  if at > 0 { loads_each_transaction_once(chain, commits, at - 1) }
}

// ## Saving

pub Chain is Bytes {
  version = 2
  fn upgrade(take old: ChainV1) -> Chain {
    Chain { target: old.target, steps: old.pieces.map(piece => Step.toward(old.target, piece)) }
  }
}

// A chain as older builds saved it, when only its target said where the last log stopped.
type ChainV1 { target: Target, pieces: List<Piece> = [] }
  claim every at, piece in @pieces { (piece.kind is :full) == (at == 0) }
  claim every at in 1..@pieces.size {
    if @pieces[at].kind is :log(first) { first - 1 <= @pieces[at - 1].last < @pieces[at].last }
  }

  claim every at, piece in @pieces {
    if piece.kind is :partial(base) { at == 1 and @pieces[0].name == base }
  }

  claim every at, piece in @pieces {
    (at == @pieces.size - 1 and piece.kind is :log(_)) or match @target {
      :transaction(number) => piece.last <= number
      :time(moment) => piece.as_of <= moment
    }
  }

pub ChainV1 is Bytes
