// Why a request was refused. A refused request changes nothing.
import ./chain { Target }
import ./piece { Name }
import ./wording { show_target }

pub type Rejection =
  | unknown_command
  | usage(forms: Text)
  | bad_value(expected: Text)
  | no_database(Name)
  | no_piece(Name)
  | name_taken(Name)
  | bad_base(Name)
  | contradicts(Name)
  | has_partials(Name)
  | in_use(Name)
  | supports_plan(piece: Name, plan: Int)
  | last_piece(database: Name)
  | every_piece(database: Name)
  | catalog_full
  | no_restore(Name)
  | under_way(Name)
  | stale_plan
  | already_confirmed
  | must_settle(plan: Int)
  | nothing_to_settle(plan: Int)
  | outdated(database: Name)
  | step_in_hand(database: Name, piece: Name)
  | no_route
  | no_step
  | finished
  | wrong_piece(expected: Name)
  | out_of_turn(Name)
  | past_stop(log: Name, stop: Target)
  | not_interrupted(Name)

const start_over = "the plan isn't safe, so start over with RESTART, or with PLAN if it's finished."
  + " Otherwise see STATUS."

// A word for scripts, and then a sentence for people.
pub fn Rejection.explain(self) -> Text {
  match self {
    :unknown_command => "unknown: That isn't a command. Send HELP."
    :usage(forms) => "usage: {forms}"
    :bad_value(expected) => "value: Expected {expected}."
    :no_database(name) => "missing: The catalog has no database called {name}."
    :no_piece(name) => "missing: That database has no piece called {name}."
    :name_taken(name) => "exists: That database already has a piece called {name}."
    :bad_base(name) => "base: {name} isn't a full backup from before this one."
    :contradicts(name) =>
      "history: Of this piece and {name}, the one with later transactions has the earlier time."
    :has_partials(name) => "needed: {name} is the base of partial backups. FORGET those first."
    :in_use(name) => "needed: {name} is part of a restore that isn't finished."
    :supports_plan(name, plan) =>
      "needed: {name} shows that plan {plan} reaches its moment, and that restore isn't finished."
    :last_piece(name) => "needed: That's the last piece of {name}, which is being restored."
    :every_piece(name) => "needed: That's every piece of {name}, which is being restored."
    :catalog_full => "full: The catalog has no room. FORGET some old pieces."
    :no_restore(name) => "missing: {name} has no restore. Begin with PLAN."
    :under_way(name) => "busy: {name} is being restored. See STATUS {name}, or CANCEL {name}."
    :stale_plan => "stale: That isn't this database's current plan. STATUS shows the one that is."
    :already_confirmed => "confirmed: That plan is confirmed already. STATUS shows the next step."
    :must_settle(plan) =>
      "earlier: Plan {plan} ends before your moment. To accept that, use SETTLE."
    :nothing_to_settle(plan) => "exact: Plan {plan} reaches your moment, so use CONFIRM."
    :outdated(name) => "outdated: A later moment has come within reach. Send REPLAN {name}"
    :step_in_hand(database, piece) =>
      "step: Somebody may be loading {piece}. When it's in, send DONE {database} {piece} or, if"
        + " none of it went in, send UNBEGUN {database} {piece}"
    :no_route => "stuck: No readable full backup is old enough to start from."
    :no_step => "order: No step is under way. STATUS shows what to do."
    :finished => "finished: That restore is over. Begin another with PLAN."
    :wrong_piece(name) => "order: The current step is {name}."
    :out_of_turn(name) => "order: {name} isn't the current step. If any of it went in, {start_over}"
    :past_stop(name, stop) => "order: {name} is loaded only through {show_target(stop)}."
      + " If more of it went in, {start_over}"
    :not_interrupted(name) =>
      "order: {name} isn't a step that's in hand from a replaced plan. STATUS shows what to do."
  }
}
