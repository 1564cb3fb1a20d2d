// A night of random commands on two databases, typed at a console and checked against the rules in
// README.md and NOTES.md. It knows what each reply has to be, and carries out each step on a model
// database.
import random
import ./catalog { Entry }
import ./chain
import ./model { World }
import ./piece { Name, Piece }
import ./protocol { Command }
import ./reach { Reach }
import ./restore { Consent }
import ./samples { minute }
import ./technician { Instruction, moment_after, read_reach, read_steps, type_command, word_after }

// A restore, as the technician knows it.
data Job {
  number: Int = 0,
  reach: Reach = :nowhere,
  end: Piece? = none,  // The last piece of the latest plan.
  is_confirmed: Bool = false,
  has_begun: Bool = false,  // Whether a plan has been confirmed since any reopening.
  is_reopened: Bool = false,  // Whether it's been moved since it finished, and not yet confirmed.
  agreed_last: Int = 0,  // The latest transaction that was wanted at the last confirmation.
  steps: List<Instruction> = [],  // What's left of the latest plan.
  in_hand: Instruction? = none,
  reported: Instruction? = none,  // The step that a report of damage ended, which may yet go in.
  loaded: List<chain.Step> = [],
  database: model.Database? = none,
}

fn Job.is_finished(self) -> Bool { @is_confirmed and @steps.is_empty() }

fn Job.is_under_way(self) -> Bool { @has_begun and not @is_finished() }

fn Job.needs(self, piece: Piece) -> Bool {
  not @is_finished()
    and (@in_hand?.name == piece.name
      or @steps.any(step => step.name == piece.name)
      or @loaded.any(step => step.piece == piece))
}

// Whether it's unfinished and says "as requested", though this catalog doesn't show that.
fn Job.is_unfounded(self, world: World) -> Bool {
  not @is_finished()
    and @reach is :exact
    and @end is some(end)
    and world.score(end, 0s, 0).is_unsure
}

// One database. Its world's entries are the ones that the console has accepted.
data Site { name: Name, world: World, job: Job? = none }

fn Site.piece(self, name: Name) -> Piece? {
  @world.entries.first_where(entry => entry.piece.name == name)?.piece
}

// The pieces that FORGET BEFORE covers, if `target` is the last moment before the one that's typed.
fn Site.expired(self, target: chain.Target) -> List<Piece> {
  @world.entries.map(entry => entry.piece).filter(piece => match target {
    :transaction(number) => piece.last < number + 1
    :time(moment) => piece.as_of < moment + 1us
  })
}

// Those of them that are kept, oldest first, since they're the base of a partial backup that isn't
// among them.
fn Site.kept_bases(self, target: chain.Target) -> List<Piece> {
  expired = @expired(target)
  others = @world.entries.map(entry => entry.piece).filter(piece => not expired.has(piece))
  expired
    .filter(piece => others.any(other => other.kind == :partial(piece.name)))
    .sorted_by(piece => (piece.as_of, piece.last, piece.name[..]))
}

fn Site.forgotten(self, target: chain.Target) -> List<Piece> {
  kept = @kept_bases(target)
  @expired(target).filter(piece => not kept.has(piece))
}

// Any of these may be what shows that the latest plan reaches a time.
fn Site.possible_support(self) -> List<Name> {
  end = @job?.end else return []
  @world.entries
    .filter(entry => entry.piece.last == end.last and entry.piece != end)
    .map(entry => entry.piece.name)
}

fn Site.damaged_names(self) -> List<Name> {
  @world.entries.filter(entry => entry.is_damaged).map(entry => entry.piece.name)
}

fn Site.contradicts(self, piece: Piece) -> Bool {
  @world.entries.any(
    entry => (entry.piece.last - piece.last) * (entry.piece.as_of - piece.as_of).seconds() < 0
  )
}

// The step in hand, if the latest plan begins with something else, and not with a full backup.
fn Site.step_in_the_way(self) -> Instruction? {
  job = try @job
  next = job.steps.first()
  starts_over = next is some(step) and @piece(step.name)?.kind == :full
  if job.reach is :nowhere or starts_over or next == job.in_hand { none } else { job.in_hand }
}

// The step in hand, if the latest plan begins by overwriting it with another piece.
fn Site.wasted_step(self) -> Instruction? {
  job = try @job
  next = try job.steps.first()
  if @piece(next.name)?.kind == :full and next != job.in_hand { job.in_hand } else { none }
}

// ## Choosing a command

// How many turns in 39 try each thing. Over a third do as the console asks, so that restores get
// somewhere.
table Whim         | odds: Int {
  do_as_asked      | 7
  give_step_back   | 3  // This and the next also do as asked, if there's no such step.
  take_report_back | 4
  add              | 4
  forget_support   | 1
  forget           | 1
  expire           | 1
  plan             | 1
  move             | 4
  confirm          | 2
  done             | 1
  unbegun          | 1
  damage_step      | 1
  damaged          | 2
  readable         | 3
  replan           | 1
  restart          | 1
  cancel           | 1
}

fn Site.random_command(self, edit rng: random.Rng) -> Command {
  job = @job else Job {}
  any_name: Name = "p{rng.below(16)}"

  // Half of the time, this is a piece on the restore's route.
  on_route = job.loaded.map(step => step.piece.name) + job.steps.map(step => step.name)
  name: Name = if rng.below(2) == 0 { rng.choice(on_route) else any_name } else { any_name }

  whims = Whim.all.flat_map(whim => List.filled(whim.odds, whim))
  match whims[rng.below(whims.size)] {
    :do_as_asked => job.next_command(edit rng)
    :give_step_back => if job.in_hand is some(step) and not job.is_confirmed {
      :unbegun(step.name)
    } else {
      job.next_command(edit rng)
    }
    :take_report_back => if job.reported is some(step) {
      :readable(step.name)
    } else {
      job.next_command(edit rng)
    }
    :add => :add(@random_piece(any_name, edit rng))
    :forget_support => :forget(rng.choice(@possible_support()) else name)
    :forget => :forget(name)
    :expire => :forget_through(model.random_target(edit rng))
    :plan => :plan(model.random_target(edit rng))
    :move => :move(model.random_target(edit rng))
    :confirm => :confirm(max(job.number - rng.below(2), 0), Consent.all[rng.below(2)])
    :done => :done(name)
    :unbegun => :unbegun(name)
    :damage_step => :damaged(job.in_hand?.name else name)
    :damaged => :damaged(name)
    :readable => :readable(rng.choice(@damaged_names()) else any_name)
    :replan => :replan
    :restart => :restart
    :cancel => :cancel
  }
}

// What would carry the restore on. If a step is in hand while a plan waits, it's a toss-up which
// comes first, and so is whether a finished restore is moved or replaced.
fn Job.next_command(self, edit rng: random.Rng) -> Command {
  if @in_hand is some(step) and (@is_confirmed or rng.below(2) == 0) { return :done(step.name) }
  if @is_finished() and rng.below(2) == 0 { return :move(model.random_target(edit rng)) }
  if @is_finished() or @reach is :nowhere { return :plan(model.random_target(edit rng)) }
  :confirm(@number, if @reach is :exact { :confirm } else { :settle })
}

// Now and then it has just any base, or a date that the catalog can tell is wrong.
fn Site.random_piece(self, name: Name, edit rng: random.Rng) -> Piece {
  piece = @world.random_piece(name, edit rng)
  misdated = Piece { ..piece, as_of: minute(rng.below(22)) }
  match rng.below(6) {
    0 => Piece { ..piece, kind: :partial("p{rng.below(16)}") }
    1 if @contradicts(misdated) => misdated
    else => piece
  }
}

// ## What has to be refused

// The word after ERR, or none if the command has to be accepted.
fn Site.refusal(self, command: Command) -> Text? {
  match (command, @job) {
    (:add(piece), _) => @refusal_to_add(piece)
    (:forget(name) | :damaged(name) | :readable(name), _) if @piece(name) is none => "missing"
    (:forget(name), some(job)) if @piece(name) is some(piece) and job.needs(piece) => "needed"
    (:forget(_), some(job)) if job.is_under_way() and @world.entries.size == 1 => "needed"
    (:forget(name), _) if @world.entries.any(entry => entry.piece.kind == :partial(name)) =>
      "needed"
    (:forget_through(_) | :plan(_), _) if @world.entries.is_empty() => "missing"
    (:forget_through(target), _) if @needs_any(@forgotten(target)) => "needed"
    (:plan(_), some(job)) if job.is_under_way() => "busy"
    (:plan(target), _) if World { ..@world, target }.best_score(none) is none => "stuck"
    (:move(_) | :confirm(_, _) | :done(_) | :unbegun(_) | :replan | :restart | :cancel, none) =>
      "missing"
    (:move(target), some(job)) if World { ..@world, target }.best_score_from(job.loaded) is none =>
      "stuck"
    (:confirm(number, consent), some(job))
      if @refusal_to_confirm(job, number, consent) is some(word) => word
    (:confirm(_, _), _) if @step_in_the_way() is not none => "step"
    (:done(name), some(job)) if job.in_hand?.name != name => "order"
    (:unbegun(name), some(job)) if job.is_confirmed or job.in_hand?.name != name => "order"
    (:replan | :restart, some(job)) if job.is_finished() => "finished"
    else => none
  }
}

// Whether a restore would miss these pieces.
fn Site.needs_any(self, pieces: [Piece]) -> Bool {
  others = @world.entries.filter(entry => not pieces.has(entry.piece))
  job = @job else return false
  pieces.any(piece => job.needs(piece))
    or (job.is_under_way() and others.is_empty())
    or job.is_unfounded(World { ..@world, entries: others })
}

fn Site.refusal_to_add(self, piece: Piece) -> Text? {
  if @piece(piece.name) is not none { return "exists" }
  if piece.kind is :partial(name) {
    base = @piece(name) else return "missing"
    if base.kind is not :full or base.as_of > piece.as_of or base.last > piece.last {
      return "base"
    }
  }

  if @contradicts(piece) { "history" } else { none }
}

fn Site.refusal_to_confirm(self, job: Job, number: Int, consent: Consent) -> Text? {
  if number != job.number { return "stale" }
  if job.is_confirmed { return "confirmed" }
  match (job.reach, consent) {
    (:nowhere, _) => "stuck"
    (:exact, :confirm) => none
    (:exact, :settle) => "exact"
    (:earlier(_, _), :confirm) => "earlier"
    (:earlier(last, _), :settle) => {
      best = @world.best_score_from(job.loaded) else panic("a waiting plan has lost its pieces")
      is_exact = best.missing == 0 and not best.is_unsure
      if is_exact or @world.wanted() - best.missing > last { "outdated" } else { none }
    }
  }
}

// ## Following a command that was accepted

// Whether the reply has to be a new plan. This is asked before the command is applied.
fn Site.is_new_plan_due(self, command: Command) -> Bool {
  job = @job else return command is :plan(_)
  match command {
    :plan(_) | :move(_) | :unbegun(_) | :replan | :restart => true
    :done(_) => not job.is_confirmed
    :damaged(name) => @piece(name) is some(piece) and job.needs(piece)
    :readable(name) => job.reported?.name == name
    :forget(name) => job.is_unfounded(World {
      ..@world,
      entries: @world.entries.filter(entry => entry.piece.name != name),
    })

    // A piece that's true to the history never shows that a plan falls short.
    :add(_) | :forget_through(_) | :confirm(_, _) | :cancel => false
  }
}

fn Site.apply(edit self, command: Command) {
  match command {
    :add(piece) => @world.entries.push(Entry { piece })
    :forget(name) => @forget([name])
    :forget_through(target) => @forget(@forgotten(target).map(piece => piece.name))
    :plan(target) => {
      @world.target = target
      @job = Job {}
    }
    :move(target) => {
      @world.target = target
      if edit @job is some(job) and job.is_finished() {
        job.has_begun = false
        job.is_reopened = true
      }
    }
    :confirm(_, _) => if edit @job is some(job) { job.begin(@world) }
    :done(_) => if edit @job is some(job) { job.finish_step(@world) }
    :unbegun(_) => if edit @job is some(job) { job.in_hand = none }
    :damaged(name) => {
      @mark(name, is_damaged: true)
      if edit @job is some(job) and job.in_hand?.name == name { job.reported = job.in_hand.take() }
    }
    :readable(name) => {
      @mark(name, is_damaged: false)
      if edit @job is some(job) and job.reported?.name == name { job.in_hand = job.reported.take() }
    }
    :replan => {}
    :restart => @job = Job { has_begun: @job?.has_begun == true }
    :cancel => @job = none
  }
}

// A step that a report ended goes with its piece, and the restore goes with the last piece.
fn Site.forget(edit self, names: [Name]) {
  @world.entries.retain(entry => not names.has(entry.piece.name))
  if @world.entries.is_empty() { @job = none }
  if edit @job is some(job) and job.reported is some(step) and names.has(step.name) {
    job.reported = none
  }
}

fn Site.mark(edit self, name: Name, is_damaged: Bool) {
  for edit entry in @world.entries {
    if entry.piece.name == name { entry.is_damaged = is_damaged }
  }
}

// Whenever the technician is sent to a piece, it has to be there, and not be marked as damaged.
fn fetch(world: World, step: Instruction) -> Piece {
  entry = world.entries.first_where(entry => entry.piece.name == step.name)
    else panic("a step's piece has left the catalog")
  expect not entry.is_damaged
  entry.piece
}

fn Job.begin(edit self, world: World) {
  @is_confirmed = true
  @has_begun = true
  @is_reopened = false
  @agreed_last = world.wanted()
  @in_hand = @steps.first()
  @reported = none
  if @in_hand is some(step) and fetch(world, step).kind is :full {
    @loaded.clear()
    @database = none
  }
}

fn Job.finish_step(edit self, world: World) {
  step = @in_hand.take() else panic("no step is in hand")
  piece = fetch(world, step)
  database = world.obey(@database, piece, step.action)
  expect database.last <= @agreed_last
  expect step.warns_to_stop or database.last == piece.last
  @database = database
  stop: chain.Target? = if step.warns_to_stop and step.action is :replay(_, at) { at } else { none }
  @loaded.push(chain.Step { piece, stop })
  if @is_confirmed {
    @steps.remove(0)
    @in_hand = @steps.first()
  }
}

// Takes a new plan from a reply, and expects it to be the best there is and to say where it ends.
fn Job.read_plan(edit self, world: World, number: Int, reply: Str) {
  @number = number
  @is_confirmed = false
  @reach = read_reach(reply, world.target)
  @steps = read_steps(reply)
  goes_on_from = word_after(reply, "It goes on from ")
  expect goes_on_from is none or goes_on_from == @loaded.last()?.piece.name
  expect reply.contains("If anything has been written")
    == (@is_reopened and goes_on_from is not none)
  if @reach is not :nowhere {
    expect word_after(reply, "What went in from ")
      == @loaded.first_where(step => world.may_be_past(step))?.piece.name
  }

  // What's kept is really within the moment.
  expect goes_on_from is none or (@database is some(database) and database.last <= world.wanted())

  kept = if goes_on_from is none { 0 } else { @loaded.size }
  pieces = @loaded[..kept].map(step => step.piece) + @steps.map(step => fetch(world, step))
  @end = pieces.last()
  score = world.score_of(pieces, kept)
  expect score == world.best_score_from(@loaded)
  expect (@reach is :exact) == (score?.missing == 0 and score?.is_unsure == false)
  if @reach is :earlier(last, as_of) {
    expect pieces.last()?.last == last and world.last_within(:time(as_of)) == last
    expect world.entries.all(entry => entry.piece.last > last or entry.piece.as_of <= as_of)
  }
}

// ## Looking at the console

fn Site.expect_status(self, status: Str) {
  job = @job else {
    expect status.starts_with("ERR missing:")
    return
  }

  for step in job.steps { _ = fetch(@world, step) }
  expect not job.is_unfounded(@world)
  if job.reach is :nowhere {
    expect status.contains("OK stuck:")
    return
  }

  // A load is to be finished if it can be of use, and otherwise stopped.
  wasted = @wasted_step()
  expect word_after(status, "stop any load of ") == wasted?.name
  expect word_after(status, "send DONE {@name} ")
    == if wasted is none { job.in_hand?.name } else { none }
  expect word_after(status, "send UNBEGUN {@name} ") == @step_in_the_way()?.name
  if job.is_finished() {
    expect status.contains("OK finished:") and read_reach(status, @world.target) == job.reach
    expect job.database?.last == if job.reach is :earlier(last, _) { last } else { @world.wanted() }
  } else if job.is_confirmed {
    expect read_steps(status) == job.steps[..1]
  } else {
    verb = if job.reach is :exact { "CONFIRM" } else { "SETTLE" }
    expect status.ends_with("send {verb} {@name} {job.number}")
    expect read_steps(status) == job.steps and read_reach(status, @world.target) == job.reach
  }
}

// If anything went in that the console doesn't count, no step that it gives is safe. So a DONE
// that's refused warns of that, unless the piece had nothing left to give.
fn Site.expect_warning(self, name: Name, refusal: Str) {
  job = @job else return
  steps = job.loaded.filter(step => step.piece.name == name)
  is_all_in = steps.any(step => step.stop is none and step.piece == (@piece(name) else step.piece))
  expect refusal.contains("RESTART") == not is_all_in
  if steps.last()?.stop is some(stop) { expect moment_after(refusal, " through ") == stop }
}

// What an accepted command says of how things stood before it.
fn Site.expect_account(self, command: Command, reply: Str) {
  match command {
    :damaged(name) => @expect_doubt(name, reply)
    :forget_through(target) => @expect_counts(target, reply)
    :cancel => @expect_cancellation(reply)
    else => {}
  }
}

// DAMAGED casts doubt on a finished restore just if that loaded the very piece.
fn Site.expect_doubt(self, name: Name, reply: Str) {
  job = @job else return
  expect reply.contains("The last restore used it")
    == (job.is_finished() and job.loaded.any(step => step.piece == @piece(name)))
}

// FORGET BEFORE says how many pieces went, how many are left, and which bases it kept.
fn Site.expect_counts(self, target: chain.Target, reply: Str) {
  count = @forgotten(target).size
  noun = if count == 1 { "piece" } else { "pieces" }
  left = @world.entries.size - count
  summary = "OK forgotten: {count} {noun}. {@name} has {left} left."
  kept = @kept_bases(target)
  if kept.first() is some(oldest) {
    expect reply.lines() is [line, last]
      and line.starts_with("  {kept.size} old full ")
      and line.ends_with("The oldest is {oldest.name}.")
      and last == summary
  } else {
    expect reply == summary
  }
}

// CANCEL warns just if the restore was under way, and then never speaks of 0 pieces.
fn Site.expect_cancellation(self, reply: Str) {
  is_under_way = @job?.is_under_way() == true
  expect reply.contains("may be partly overwritten") == is_under_way
  expect not (is_under_way and reply.contains(" 0 pieces"))
}

// The reply is the best plan there is, under the next number. The restore then follows that.
fn Site.expect_new_plan(edit self, number: Int, reply: Str) {
  expect reply.contains("OK stuck:") or reply.contains("Plan {number} restores")
  edit job = @job else panic("a new plan has no restore")
  job.read_plan(@world, number, reply)
  @expect_status(reply)
}

// A reply that leaves the restore as it was speaks of a plan only if there's one to follow.
fn Site.expect_advice(self, command: Command, reply: Str) {
  is_stuck = @job is some(job) and job.reach is :nowhere
  has_plan = @job is some(job) and not job.is_finished() and not is_stuck
  if not has_plan {
    expect not reply.contains("carry on") and not reply.contains("Plan ")
  }

  if command is :damaged(_) {
    expect reply.contains("carry on") == has_plan and reply.contains("still stuck") == is_stuck
  }
}

// Its pieces and their marks, in the reply to LIST.
fn Site.expect_pieces(self, list: Str) {
  lines = list.lines().filter(line => line.starts_with("  "))
  listed = lines.map(line => "{line.trim().cut(':').0} {line.ends_with("DAMAGED")}")
  expect listed.sorted()
    == @world.entries.map(entry => "{entry.piece.name} {entry.is_damaged}").sorted()
}

// Its line in the reply to DATABASES.
fn Site.expect_database_line(self, databases: Str) {
  line = databases.lines().first_where(line => line.starts_with("  {@name}:"))
  is_restoring = @job is some(job) and job.is_under_way()
  expect line?.ends_with("being restored")
    == if @world.entries.is_empty() { none } else { is_restoring }
}

// ## A whole night

pub type Night { rng: random.Rng, sites: List<Site> = [], plans_made: Int = 0 }

// Fills two catalogs, whose pieces have the same names. `send` returns the console's reply to a
// line.
pub fn Night.new(seed: u64, send: fn(Str) -> Text) -> Night {
  var night = Night { rng: random.new(seed) }
  for at, name in ["shop", "shop2"] {
    spacing = if night.rng.below(3) == 0 { 9 } else { 1 }
    world = model.random_world(edit night.rng, spacing)
    night.sites.push(Site { name, world: World { ..world, entries: [] } })
    for entry in world.entries.sorted_by(entry => entry.piece.kind is :partial(_)) {
      night.try_command(at, :add(entry.piece), send)
    }
  }

  night
}

// Sends one command, and then looks at both databases.
pub fn Night.take_turn(edit self, send: fn(Str) -> Text) {
  at = if @rng.below(4) == 0 { 1 } else { 0 }
  command = @sites[at].random_command(edit @rng)
  @try_command(at, command, send)
  databases = send("DATABASES")
  for site in @sites {
    site.expect_database_line(databases)
    site.expect_status(send("STATUS {site.name}"))
    site.expect_pieces(send("LIST {site.name}"))
  }
}

fn Night.try_command(edit self, at: Int, command: Command, send: fn(Str) -> Text) {
  edit site = @sites[at]
  reply = send(type_command(site.name, command, says_before: @rng.below(2) == 0))
  if site.refusal(command) is some(word) {
    expect reply.starts_with("ERR {word}:")
    if command is :done(name) { site.expect_warning(name, reply) }
    return
  }

  expect reply.contains("OK ")
  site.expect_account(command, reply)
  is_new_plan_due = site.is_new_plan_due(command)
  site.apply(command)
  if is_new_plan_due {
    @plans_made += 1
    site.expect_new_plan(@plans_made, reply)
  } else if command is :confirm(_, _) | :done(_) {
    site.expect_status(reply)
  } else {
    site.expect_advice(command, reply)
  }
}
