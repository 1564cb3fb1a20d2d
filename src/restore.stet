// One database's restore, from the first proposal to the last step.
import bytes { Bytes }
import ./catalog { Entry, is_one_history }
import ./chain { Chain, Step, Target }
import ./piece { Name, Piece }
import ./plan { Plan }
import ./planner { is_readable, Route }
import ./reach { is_enough }
import ./rejection { Rejection }

// Losing data takes a word of its own, so that nobody agrees to it out of habit.
pub type Consent = confirm | settle

// A restore is in one of seven states, and at most one of its four flags is set.
//
//   State      Flag          `approved` has                           Under way
//   proposed   none          nothing                                  no
//   loading    is_confirmed  the plan's chain, with a step in hand    yes
//   finished   is_confirmed  the plan's chain, all loaded             no
//   replanned  none          what's loaded, and any step in hand      yes
//   suspended  is_suspended  what's loaded, and the suspended step    yes
//   set back   is_set_back   nothing                                  yes
//   reopened   is_reopened   what's loaded, until RESTART             no
//
// `confirm` leads to loading or finished. In the other five a plan waits, and `propose` chooses
// among them. If that plan has no chain, the restore is also stuck.
pub type Restore {
  pub readonly plan: Plan,
  pub readonly is_confirmed: Bool = false,

  // The chain that the technician agreed to. While a new plan waits to be confirmed, it's cut off
  // after the step that they had already been given, and keeps the moment that it was made for.
  approved: Chain,
  pub readonly done: Size = 0,  // How many of its steps are in the database.

  // Whether a plan has been confirmed, though nothing is left of it in `approved`.
  is_set_back: Bool = false,

  // Whether it was finished and then moved, and no plan has been confirmed since.
  pub readonly is_reopened: Bool = false,

  // Whether a report of damage has taken the last approved step out of hand. It may go in after
  // all, so it's kept in case the report is taken back.
  is_suspended: Bool = false,
}
  claim @done <= @approved.steps.size
  claim if @is_confirmed {
    @approved == @plan.chain and not @is_set_back and not @is_reopened
  }
  claim if @is_reopened { @done == @approved.steps.size and not @is_set_back }
  claim if @is_suspended { not @is_confirmed and @done < @approved.steps.size }

  // A proposal either starts over, or goes on from just what's in the database.
  claim @plan.kept <= @plan.chain.steps.size
  claim @is_confirmed
    or @plan.kept == 0
    or @plan.chain.steps[..@plan.kept] == @approved.steps[..@done]

  // Only `move_to` changes the requested moment, and a new plan always waits for confirmation.
  claim every method except [move_to, propose] { @plan.chain.target == old @plan.chain.target }
  claim every method { @plan == old @plan or not @is_confirmed }

  // Nothing but a confirmation gives the technician more to load.
  claim every method except [confirm] {
    (old @is_confirmed or not @is_confirmed)
      and @approved.steps == (old @approved.steps).first_items(@approved.steps.size)
  }

pub Restore is Bytes

pub fn Restore.new(number: Int, entries: [Entry], target: Target) -> Restore {
  claim result.plan.chain.target == target
  claim result.is_fresh_proposal(number, entries) and result.current_piece() is none
  claim if is_one_history(entries) { result.has_best_plan(entries) }

  Restore { plan: Plan(number, entries, Chain(target)), approved: Chain(target) }
}

// ## Reading

// The step that the technician has been given.
pub fn Restore.current_step(self) -> Step? {
  if @is_suspended { none } else { @approved.steps.get(@done) }
}

pub fn Restore.suspended_step(self) -> Step? {
  if @is_suspended { @approved.steps.get(@done) } else { none }
}

pub fn Restore.current_piece(self) -> Piece? { @current_step()?.piece }

// The piece in hand, if the plan goes on from what's loaded with any other step, or with none. The
// plan would be wrong for a database that has some of that step.
pub fn Restore.piece_in_the_way(self) -> Piece? {
  step = try @current_step()
  if @is_confirmed or @plan.kept == 0 or @plan.chain.steps.get(@plan.kept) == step { return none }
  step.piece
}

pub spec fn Restore.resumed_at(self, done: Size) -> Restore {
  if @is_confirmed and done < @approved.steps.size { Restore { ..self, done } } else { self }
}

// The steps that are on record as being in the database.
pub spec fn Restore.loaded(self) -> List<Step> { @approved.steps[..@done] }

// The first piece whose loaded part is, or may be, past the requested moment.
pub fn Restore.piece_past_moment(self) -> Piece? {
  @approved.steps[..@done].first_where(step => not step.is_within(@plan.chain.target))?.piece
}

pub fn Restore.is_finished(self) -> Bool { @is_confirmed and @done == @approved.steps.size }

// There's no readable full backup to start from, so the plan has no chain and can't be accepted.
pub fn Restore.is_stuck(self) -> Bool { @plan.reach is :nowhere }

// From its first confirmation until it's finished, the database may be partly overwritten.
pub fn Restore.is_under_way(self) -> Bool {
  (@is_set_back or not @approved.steps.is_empty()) and not @is_finished() and not @is_reopened
}

// This goes by the whole piece, since one that was loaded may have been forgotten while the restore
// was finished, and its name used again.
pub fn Restore.relies_on(self, piece: Piece) -> Bool {
  @plan.chain.steps.any(step => step.piece == piece)
    or @standing_steps().any(step => step.piece == piece)
}

// A finished restore has no more need of its pieces.
pub fn Restore.needs(self, piece: Piece) -> Bool { not @is_finished() and @relies_on(piece) }

// The first piece that it relies on, and that passes the test. This takes one walk along the chain,
// where asking `relies_on` about many pieces would take one for each.
pub fn Restore.first_relied_on(self, is_sought: fn(Piece) -> Bool) -> Piece? {
  @plan.chain.steps.first_where(step => is_sought(step.piece))?.piece
    else @standing_steps().first_where(step => is_sought(step.piece))?.piece
}

// The approved steps, apart from a suspended one.
fn Restore.standing_steps(self) -> [Step] {
  if @is_suspended { @approved.steps[..@done] } else { @approved.steps[..] }
}

// A log counts once, however often it was replayed further.
pub fn Restore.count_loaded_pieces(self) -> Size {
  Set.of(@approved.steps[..@done].map(step => step.piece.name[..])).size
}

// Whether pieces that were added or repaired since the plan was made would lose less.
pub fn Restore.can_get_further(self, entries: [Entry]) -> Bool {
  claim if is_one_history(entries) { result == @is_outdated(entries) }

  :earlier(planned, _) = @plan.reach else return false

  // What's loaded may save time, but never gets further than starting over would.
  nothing = Chain(@plan.chain.target)
  best = Plan(@plan.number, entries, nothing)
  match best.reach {
    :exact => true
    :earlier(possible, _) => possible > planned
    :nowhere => false
  }
}

// The plan is short, and some chain of readable pieces gets past its end, or all the way.
pub spec fn Restore.is_outdated(self, entries: [Entry]) -> Bool {
  @plan.reach is :earlier(planned, _) and any rival: Chain {
    rival.target == @plan.chain.target
      and rival.stops_only_at_target(from: 0)
      and every step in rival.steps { is_readable(entries, step.piece) }
      and rival.steps.last()?.piece is some(end)
      and (end.last > planned or is_enough(entries, rival.target, end.last))
  }
}

// ## Following a plan

pub fn Restore.confirm(edit self, number: Int, consent: Consent) {
  // A plan is accepted just by its own number, and one that ends early just by settling for it.
  claim succeeds
    == (not old @is_confirmed and number == @plan.number and match consent {
      :confirm => @plan.reach is :exact
      :settle => @plan.reach is :earlier(_, _)
    })

  claim if succeeds {
    @is_confirmed and @plan == old @plan and @done == @plan.kept
  } else {
    self == old self
  }

  if number != @plan.number { fail Rejection.stale_plan }
  if @is_confirmed { fail Rejection.already_confirmed }
  match @plan.reach {
    :exact => if consent is :settle { fail Rejection.nothing_to_settle(number) }
    :earlier(_, _) => if consent is :confirm { fail Rejection.must_settle(number) }
    :nowhere => fail Rejection.no_route
  }

  @is_confirmed = true
  @is_set_back = false
  @is_reopened = false
  @is_suspended = false
  @approved = @plan.chain
  @done = @plan.kept
}

// Refuses a DONE for any piece but the one in hand, so that a line that's sent twice can't skip a
// step. `listed` is the piece that has that name in the catalog now, which may not be the loaded
// one.
pub fn Restore.check_is_in_hand(self, name: Name, listed: Piece?) {
  claim succeeds == (@current_piece() is some(piece) and piece.name == name)

  current = @current_piece()
  if current?.name == name { return }

  // The piece, or more of it, may have gone in under a plan that's since been replaced.
  latest = @approved.steps[..@done].last_where(step => step.piece.name == name)
    else fail Rejection.out_of_turn(name)
  if latest.stop is some(stop) { fail Rejection.past_stop(name, stop) }
  if listed is some(piece) and piece != latest.piece { fail Rejection.out_of_turn(name) }

  if current is some(piece) { fail Rejection.wrong_piece(piece.name) }
  fail Rejection.no_step
}

pub fn Restore.finish_step(edit self) {
  require @is_confirmed and @current_step() is not none
  claim @done == old @done + 1

  @done += 1
}

// Picks up a confirmed plan whose progress was saved by itself.
pub fn Restore.resume_at(edit self, done: Size) {
  require @is_confirmed and done < @approved.steps.size

  @done = done
}

// ## Replanning

pub fn Restore.replan(edit self, number: Int, entries: [Entry]) {
  claim succeeds == not (old self).is_finished()
  claim if succeeds { @is_fresh_proposal(number, entries) }

  if @is_finished() { fail Rejection.finished }
  @propose(number, entries, @plan.chain.target, :keep_step)
}

// Puts a suspended step back in hand, as it was given. The proposal was made without it, so that's
// replaced.
pub fn Restore.reinstate_step(edit self, number: Int, entries: [Entry]) {
  require @suspended_step() is not none
  claim @is_fresh_proposal(number, entries)
  claim if (old self).suspended_step() is some(step) {
    step == if is_readable(entries, step.piece) { @current_step() } else { @suspended_step() }
  }

  @is_suspended = false
  @propose(number, entries, @plan.chain.target, :keep_step)
}

// Gives a suspended step up for good. The proposal doesn't depend on it, so that stands.
pub fn Restore.without_suspended_step(take self) -> Restore {
  if not @is_suspended { return self }
  approved = @approved.prefix(@done)
  Restore { ..self, approved, is_set_back: @done == 0, is_suspended: false }
}

// Replans for another moment, even if the restore is finished. The step in hand stays as it was
// given.
pub fn Restore.move_to(edit self, target: Target, number: Int, entries: [Entry]) {
  claim @plan.chain.target == target and @is_fresh_proposal(number, entries)

  @propose(number, entries, target, :keep_step)
}

// Replans as if nothing were loaded.
pub fn Restore.restart(edit self, number: Int, entries: [Entry]) {
  claim if succeeds { @is_fresh_proposal(number, entries) and @plan.kept == 0 }

  if @is_finished() { fail Rejection.finished }
  @propose(number, entries, @plan.chain.target, :drop_all)
}

// Records a step that was under way when its plan was replaced. The waiting proposal no longer
// matches the database, so it's replaced too.
pub fn Restore.finish_interrupted_step(edit self, number: Int, entries: [Entry]) {
  require @current_step() is not none
  claim @is_fresh_proposal(number, entries) and @done == old @done + 1

  @propose(number, entries, @plan.chain.target, :count_step)
}

// Takes back such a step, because none of it went in. The proposal is replaced here too, so that a
// confirmation that was sent before this report can't count.
pub fn Restore.withdraw_interrupted_step(edit self, name: Name, number: Int, entries: [Entry]) {
  claim succeeds == (not old @is_confirmed and (old self).current_piece()?.name == name)
  claim if succeeds {
    @is_fresh_proposal(number, entries) and @current_piece() is none
  }

  if @is_confirmed or @current_piece()?.name != name { fail Rejection.not_interrupted(name) }
  @propose(number, entries, @plan.chain.target, :drop_step)
}

// Neither the plan nor the step in hand has a damaged piece.
pub spec fn Restore.is_fresh_proposal(self, number: Int, entries: [Entry]) -> Bool {
  @plan.number == number
    and not @is_confirmed
    and every step in @plan.chain.steps { is_readable(entries, step.piece) }
    and if @current_piece() is some(piece) { is_readable(entries, piece) }
}

// The plan is the best route from what's loaded, if that's all within its moment, and says where
// that route ends.
pub spec fn Restore.has_best_plan(self, entries: [Entry]) -> Bool {
  usable = @approved.prefix(@done).moved_to(@plan.chain.target)
  planner.is_best(entries, usable, Route { chain: @plan.chain, kept: @plan.kept })
    and reach.is_reach_of(entries, @plan.chain, @plan.reach)
}

// What a new plan takes over from the old one.
type Carryover =
  | keep_step   // What's loaded, and any step that was given. That's suspended if it's damaged.
  | count_step  // What's loaded, which now includes the step in hand.
  | drop_step   // Just what's loaded, since none of the step in hand went in.
  | drop_all    // Nothing.

fn Restore.propose(edit self, number: Int, entries: [Entry], target: Target, carryover: Carryover) {
  proved require carryover is not :count_step or @current_step() is not none
  claim if is_one_history(entries) { @has_best_plan(entries) }
  claim @is_under_way() == (old self).is_under_way()

  done = match carryover {
    :keep_step | :drop_step => @done
    :count_step => @done + 1
    :drop_all => 0
  }

  has_step = carryover is :keep_step and done < @approved.steps.size

  // It's replaced all at once, since each flag depends on the state that it's leaving.
  self = Restore {
    plan: Plan(number, entries, @approved.prefix(done).moved_to(target)),
    is_confirmed: false,
    approved: @approved.prefix(if has_step { done + 1 } else { done }),
    done,
    is_set_back: @is_under_way() and done == 0 and not has_step,
    is_reopened: @is_reopened or @is_finished(),
    is_suspended: has_step
      and (@is_suspended or not entries.has(Entry { piece: @approved.steps[done].piece })),
  }
}
