// How things are put to the technician.
import time
import ./catalog { Entry }
import ./chain { Chain, Step, Target }
import ./piece { Name, Piece }
import ./plan { Plan }
import ./protocol { spells }
import ./reply { Reply }
import ./restore { Restore }

// A long plan is shown as this many steps from each end.
const steps_per_end = 20

fn show_time(moment: Moment) -> Text {
  claim if can_be_spelled(:time(moment)) { spells(result, :time(moment), offset: 0) }

  exact = time.Timestamp.of(moment)
  text = exact.text()
  prove time.Timestamp.parse(text) == exact
  text
}

fn show_duration(length: Duration) -> Text {
  time.format_duration(length).replace("m0s", "m").replace("h0m", "h")
}

// A time outside the years 0 to 9999 has no spelling. No piece can have one, so no chain ends
// there.
spec fn can_be_spelled(target: Target) -> Bool {
  if target is :time(moment) {
    -62_167_219_200_000_000 <= moment.micros() < 253_402_300_800_000_000
  }
}

pub fn show_target(target: Target) -> Text {
  claim if can_be_spelled(target) { spells(result, target, offset: 0) }

  match target {
    :transaction(number) => "#{number}"
    :time(moment) => show_time(moment)
  }
}

// Where a replay begins, in a database that has everything through `loaded`.
fn show_start(loaded: Target) -> Text {
  claim match loaded {
    :transaction(number) => spells(result, :transaction(number), offset: 1)
    :time(_) => result == "just after {show_target(loaded)}"
  }

  match loaded {
    :transaction(number) => "#{number + 1}"
    :time(_) => "just after {show_target(loaded)}"
  }
}

fn show_contents(piece: Piece) -> Text {
  match piece.kind {
    :full => "full backup through #{piece.last}"
    :partial(base) => "partial backup on {base} through #{piece.last}"
    :log(first) => "log of #{first} through #{piece.last}"
  }
}

pub fn show_entry(entry: Entry) -> Text {
  piece = entry.piece
  "{piece.name}: {show_contents(piece)}, as of {show_time(piece.as_of)}"
    + " ({show_duration(piece.load_time)}){if entry.is_damaged { " DAMAGED" } else { "" }}"
}

// ## Changes to the catalog

pub fn show_added(name: Name) -> Reply { Reply("added: {name}") }

// The new piece shows that a finished restore fell short.
pub fn show_missed(name: Name) -> Reply {
  Reply {
    ..show_added(name),
    details: ["The last restore missed some of it, though that's within its moment."],
  }
}

pub fn show_forgotten(name: Name) -> Reply { Reply("forgotten: {name}") }

// `kept` has the old full backups that stay, oldest first.
pub fn show_expiry(database: Name, count: Int, left: Int, kept: [Name]) -> Reply {
  var reply = Reply(
    "forgotten: {count.with_noun("piece", "pieces")}. {database} has {left.with_commas()} left."
  )

  if kept.first() is some(oldest) {
    reply.details.push(
      "{kept.size.with_noun("old full backup is", "old full backups are")} kept, as the base of"
        + " partial backups that stay. The oldest is {oldest}."
    )
  }

  reply
}

// For a report that leaves the database's latest restore as it was.
pub fn show_damaged(piece: Piece, latest: Restore?) -> Reply {
  var reply = Reply("damaged: No plan will use {piece.name}.")
  restore = latest else return reply
  if restore.is_finished() {
    if restore.relies_on(piece) {
      reply.details.push("The last restore used it. If in doubt, PLAN that again.")
    }
  } else if restore.is_stuck() {
    reply.details.push("The restore is still stuck. STATUS shows what to do.")
  } else {
    reply.details.push("Plan {restore.plan.number} doesn't need it, so carry on.")
  }

  reply
}

pub fn show_readable(name: Name) -> Reply {
  Reply("readable: The next PLAN or REPLAN may use {name}.")
}

// A change to the catalog that has replaced a plan.
pub type Cause =
  | added(piece: Name, old_plan: Int)
  | forgotten(piece: Name, old_plan: Int)
  | damaged(piece: Name, old_plan: Int)
  | readable(piece: Name)

// Begins a proposal with why there's a new one.
pub fn with_cause(cause: Cause, take proposal: Reply) -> Reply {
  line = match cause {
    :added(name, plan) => "{name} is added. It shows that plan {plan} falls short, so that's off."
    :forgotten(name, plan) =>
      "{name} is forgotten. Only it showed that your moment is reached, so plan {plan} is off."
    :damaged(name, plan) => "{name} is marked as damaged, so plan {plan} is off."
    :readable(name) => "{name} is marked as readable, so its step is back in hand."
  }

  proposal.details.insert(0, line)
  proposal
}

// ## Restores

// Says where a restore stands, and ends with what to send next.
pub fn show_restore(database: Name, restore: Restore) -> Reply {
  // A confirmed plan shows the very next step, or else where it ended.
  claim if restore.is_confirmed and restore.plan.reach is not :nowhere {
    if restore.done < restore.plan.chain.steps.size {
      result.details is [_, line] and gives_step(line, restore.plan.chain, restore.done)
    } else {
      result.summary == "finished: {database} is restored through {show_end(restore.plan)}."
    }
  }

  // A proposal begins with where it ends, and a short one warns of the loss.
  claim if not restore.is_confirmed and restore.plan.reach is not :nowhere {
    result.details.first()
        == "Plan {restore.plan.number} restores {database} through {show_end(restore.plan)}."
      and if restore.plan.reach is :earlier(_, _) {
        result.summary.starts_with("earlier: Anything later will be LOST.")
      }
  }

  // The database may have been used since a restore was finished.
  claim if restore.is_reopened and restore.plan.kept > 0 and restore.plan.reach is not :nowhere {
    result.details.has(warn_of_writes(database))
  }

  plan = restore.plan
  if restore.is_stuck() { return show_dead_end(database) }
  if not restore.is_confirmed { return show_proposal(database, restore) }
  piece = restore.current_piece() else return Reply {
    details: [
      "Catalog its later backups under a new name, since their numbers may repeat old ones.",
    ],
    summary: "finished: {database} is restored through {show_end(plan)}.",
  }

  Reply {
    details: [
      "Plan {plan.number} has {show_work(plan.chain.steps[restore.done..])} to go.",
      show_step(plan.chain, restore.done),
    ],
    summary: "step: When it's in, send DONE {database} {piece.name}",
  }
}

pub fn show_cancellation(database: Name, restore: Restore) -> Reply {
  loaded =
    "{restore.count_loaded_pieces().with_noun("piece", "pieces")} had been loaded into {database}."
  if not restore.is_under_way() { return Reply("canceled: {loaded}") }

  // A count of 0 would read as if the database were untouched.
  warning = "{database} may be partly overwritten, so don't use it until it's restored."
  Reply(if restore.done == 0 { "canceled: {warning}" } else { "canceled: {loaded} {warning}" })
}

fn show_dead_end(database: Name) -> Reply {
  Reply {
    details: ["No readable full backup is old enough to start from, so no moment is in reach."],
    summary: "stuck: ADD another copy and send REPLAN {database}, or CANCEL {database}",
  }
}

fn show_proposal(database: Name, restore: Restore) -> Reply {
  plan = restore.plan
  var details: List<Text> = ["Plan {plan.number} restores {database} through {show_end(plan)}."]
  if plan.kept > 0 {
    details.push(
      "It goes on from {plan.chain.steps[plan.kept - 1].piece.name}, which is loaded already."
    )
    details.push(
      "If a later piece went in partly, this plan isn't safe, so send RESTART {database}"
    )
    if restore.is_reopened { details.push(warn_of_writes(database)) }
  } else if restore.done > 0 {
    if restore.piece_past_moment() is some(piece) {
      details.push("What went in from {piece.name} is, or may be, past that moment.")
    }

    details.push("It STARTS OVER, and discards what's loaded.")
  }

  if restore.current_step() is some(step) {
    name = step.piece.name
    if plan.kept == 0 and plan.chain.steps.first() != step {
      details.push("Before you accept this plan, stop any load of {name}.")
    } else {
      details.push("If you've begun on {name}, first finish it and send DONE {database} {name}")
    }

    if step != Step.toward(plan.chain.target, step.piece) {
      details.push("That step still ends at {show_target(step.end())}, as it was given.")
    }
  }

  if restore.piece_in_the_way() is some(piece) {
    details.push("If none of it went in, send UNBEGUN {database} {piece.name}")
    details.push("Until one of those is sent, this route can't be accepted.")
  }

  details.push("It takes {show_work(plan.chain.steps[plan.kept..])}.")
  Reply {
    details: details + show_steps(plan.chain, from: plan.kept),
    summary: if plan.reach is :exact {
      "proposed: To begin, send CONFIRM {database} {plan.number}"
    } else {
      "earlier: Anything later will be LOST. To accept that, send SETTLE {database} {plan.number}"
    },
  }
}

fn warn_of_writes(database: Name) -> Text {
  "If anything has been written to {database} since it was restored, this plan isn't safe, so send"
    + " RESTART {database}"
}

fn show_end(plan: Plan) -> Text {
  claim if plan.reach is :exact { result == "{show_target(plan.chain.target)}, as requested" }
  claim if plan.reach is :earlier(last, as_of) {
    result.starts_with("#{last} ({show_target(:time(as_of))}), SHORT")
  }

  requested = show_target(plan.chain.target)
  match plan.reach {
    :exact => "{requested}, as requested"
    :earlier(last, as_of) => "#{last} ({show_time(as_of)}), SHORT of the requested {requested}"
    :nowhere => panic("a plan with no chain has no end")
  }
}

fn show_work(steps: [Step]) -> Text {
  var total = 0s
  for step in steps { total += step.piece.load_time }
  "{steps.size.with_noun("step", "steps")} and about {show_duration(total)}"
}

fn show_steps(chain: Chain, from: Size) -> List<Text> {
  claim every line in result {
    line == "..." or any at in from..chain.steps.size { gives_step(line, chain, at) }
  }

  var lines = List<Text>()
  for at in from..chain.steps.size {
    if at < from + steps_per_end or at >= chain.steps.size - steps_per_end {
      lines.push(show_step(chain, at))
    } else if at == from + steps_per_end {
      lines.push("...")
    }
  }

  lines
}

// The line names the piece and its base, or where its replay starts and stops. This goes by the
// steps, and not by `Chain.action`.
spec fn gives_step(line: [u8], chain: Chain, at: Int) -> Bool {
  Step { piece, stop } = chain.steps.get(at) else return false
  previous = chain.steps.get(at - 1)
    else return line.starts_with("1. Replace the database with full backup {piece.name} (")
  if piece.kind is :partial(_) {
    return line.starts_with(
      "2. Apply partial backup {piece.name} on top of {previous.piece.name} ("
    )
  }

  from = show_start(previous.stop else :transaction(previous.piece.last))
  if stop is some(moment) {
    line.starts_with(
      "{at + 1}. Replay log {piece.name} from {from} through {show_target(moment)} and STOP there ("
    )
  } else {
    line.starts_with("{at + 1}. Replay log {piece.name} from {from} through #{piece.last} (")
  }
}

fn show_step(chain: Chain, at: Int) -> Text {
  claim gives_step(result, chain, at)

  piece = chain.steps[at].piece
  instruction = match (chain.action(at), piece.kind) {
    (:load_whole, :partial(base)) => "Apply partial backup {piece.name} on top of {base}"
    (:load_whole, _) => "Replace the database with full backup {piece.name}"
    (:replay(after, through), _) => {
      warning = if through == :transaction(piece.last) { "" } else { " and STOP there" }
      "Replay log {piece.name} from {show_start(after)} through {show_target(through)}{warning}"
    }
  }

  "{at + 1}. {instruction} ({show_duration(piece.load_time)})"
}
