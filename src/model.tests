// A slow model, written from the spec, that shares no logic with the planner. It knows when each
// transaction was really committed, and tries every order in which pieces could be loaded.
import random
import ./catalog { Entry }
import ./chain { Action, Step, Target }
import ./piece { Kind, Name, Piece }
import ./samples { minute }

// Transaction n was committed at commits[n - 1].
pub data World { commits: List<Moment>, entries: List<Entry>, target: Target }

// A short history with quiet spells, and pieces that overlap, tie and leave gaps. Transactions are
// committed only every `spacing` minutes.
pub fn random_world(edit rng: random.Rng, spacing: Int = 1) -> World {
  commits = List.filled_by(12, _ => minute(rng.below(20) / spacing * spacing)).sorted()
  var world = World { commits, entries: [], target: :transaction(0) }
  for index in 0..rng.below(16) {
    piece = world.random_piece("p{index}", edit rng)
    world.entries.push(Entry { piece, is_damaged: rng.below(8) == 0 })
  }

  rng.shuffle(edit world.entries)
  world.target = random_target(edit rng)
  world
}

// A backup that's true to the history. The first is an early full one.
pub fn World.random_piece(self, name: Name, edit rng: random.Rng) -> Piece {
  is_first = @entries.is_empty()
  as_of = minute(rng.below(if is_first { 4 } else { 22 }))
  last = @last_within(:time(as_of))
  bases = @entries.filter(entry => entry.piece.kind is :full and entry.piece.as_of <= as_of)
  kind: Kind = match rng.below(5) {
    0 if not bases.is_empty() => :partial(bases[rng.below(bases.size)].piece.name)
    1..=3 if last > 0 and not is_first => :log(max(1, last - rng.below(7)))
    else => :full
  }

  Piece { name, kind, last, as_of, load_time: 1m * rng.below(if kind is :full { 12 } else { 4 }) }
}

pub fn random_target(edit rng: random.Rng) -> Target {
  if rng.below(2) == 0 { :transaction(rng.below(14)) } else { :time(minute(rng.below(23))) }
}

// The latest transaction that the technician asked for.
pub fn World.wanted(self) -> Int { @last_within(@target) }

pub fn World.last_within(self, target: Target) -> Int {
  match target {
    :transaction(number) => number
    :time(moment) => @commits.count(commit => commit <= moment)
  }
}

// A database under restore. `base` is the full backup that it holds, if it holds nothing more.
pub data Database { last: Int, base: Text? }

// Does just what a step says, and panics if a real database would refuse it.
pub fn World.obey(self, database: Database?, piece: Piece, action: Action) -> Database {
  match (piece.kind, action) {
    (:full, :load_whole) => Database { last: piece.last, base: piece.name }
    (:partial(base), :load_whole) if database?.base == base => Database {
      last: piece.last,
      base: none,
    }
    (:log(first), :replay(after, through))
      if database is some(was)
        and was.last == @last_within(after)
        and first <= was.last + 1 => Database {
          last: max(was.last, min(piece.last, @last_within(through))),
          base: none,
        }
    else => panic("{piece.name} doesn't fit the database")
  }
}

// The best that can be done: the fewest transactions missing, then the least time, then the fewest
// steps. `is_unsure` puts a chain last if no piece's date shows that it got to a target time.
pub data Score is Ordered { missing: Int, is_unsure: Bool, time: Duration, steps: Int }

pub fn World.score(self, end: Piece, time: Duration, steps: Int) -> Score {
  is_unsure = @target is :time(moment)
    and not @entries.any(entry => entry.piece.as_of >= moment and entry.piece.last <= end.last)
  Score { missing: max(@wanted() - end.last, 0), is_unsure, time, steps }
}

fn World.is_early(self, piece: Piece) -> Bool {
  match @target {
    :transaction(number) => piece.last <= number
    :time(moment) => piece.as_of <= moment
  }
}

// Whether what a step loaded is, or may be, past the moment.
pub fn World.may_be_past(self, step: Step) -> Bool {
  match (step.stop, @target) {
    (some(:transaction(stop)), :transaction(number)) => stop > number
    (some(:time(stop)), :time(moment)) => stop > moment
    else => not @is_early(step.piece)
  }
}

// `end` is the piece that was loaded last.
pub fn World.best_score(self, end: Piece?, time: Duration = 0s, steps: Int = 0) -> Score? {
  var scores = List<Score>()
  if end is some(loaded) { scores.push(@score(loaded, time, steps)) }
  for Entry { piece, is_damaged } in @entries {
    is_early = @is_early(piece)
    fits = match piece.kind {
      :full => steps == 0 and is_early
      :partial(base) => end?.name == base and is_early
      :log(first) => end is some(loaded) and first <= loaded.last + 1 <= piece.last
    }

    if fits
        and not is_damaged
        and @best_score(piece, time + piece.load_time, steps + 1) is some(score) {
      scores.push(score)
    }
  }

  scores.min()
}

// The best that can be done, by starting over or by going on from steps that are all readable and
// within the moment.
pub fn World.best_score_from(self, loaded: [Step]) -> Score? {
  var scores: List<Score?> = [@best_score(none)]
  is_usable =
    loaded.all(step => @entries.has(Entry { piece: step.piece }) and not @may_be_past(step))
  if is_usable and loaded.last() is some(end) {
    if end.stop is some(stop) and stop != @target {
      for Entry { piece, is_damaged } in @entries {
        goes_on = match stop {
          :transaction(last) => piece.kind is :log(first) and first <= last + 1 <= piece.last
          :time(_) => piece == end.piece
        }

        if goes_on and not is_damaged { scores.push(@best_score(piece, piece.load_time, 1)) }
      }
    } else {
      scores.push(@best_score(end.piece))
    }
  }

  scores.filter_map(score => score).min()
}

// The score of a chain whose first `kept` pieces are loaded already.
pub fn World.score_of(self, pieces: [Piece], kept: Size) -> Score? {
  time = Duration.from_seconds(pieces[kept..].sum(piece => piece.load_time.seconds()))
  pieces.last().map(end => @score(end, time, pieces.size - kept))
}
