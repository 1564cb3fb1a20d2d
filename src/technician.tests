// Types commands and reads replies as a person would, knowing only the text on the screen.
import time
import ./chain { Action, Target }
import ./piece { Name }
import ./protocol { Command }
import ./reach { Reach }

// ## Typing

// With `says_before`, a moment is asked for by the first one that has to be left out.
pub fn type_command(database: Name, command: Command, says_before: Bool) -> Text {
  match command {
    :add(piece) => {
      head = match piece.kind {
        :full => "FULL {piece.name}"
        :partial(base) => "PARTIAL {piece.name} {base}"
        :log(first) => "LOG {piece.name} {first}"
      }

      "ADD {database} {head} {piece.last} {piece.as_of} {piece.load_time.seconds()}s"
    }
    :forget(name) => "FORGET {database} {name}"
    :forget_through(target) => "FORGET {database} {type_moment(target, says_before: true)}"
    :plan(target) => "PLAN {database} {type_moment(target, says_before)}"
    :move(target) => "MOVE {database} {type_moment(target, says_before)}"
    :confirm(number, :confirm) => "CONFIRM {database} {number}"
    :confirm(number, :settle) => "SETTLE {database} {number}"
    :done(name) => "DONE {database} {name}"
    :unbegun(name) => "UNBEGUN {database} {name}"
    :damaged(name) => "DAMAGED {database} {name}"
    :readable(name) => "READABLE {database} {name}"
    :replan => "REPLAN {database}"
    :restart => "RESTART {database}"
    :cancel => "CANCEL {database}"
  }
}

fn type_moment(target: Target, says_before: Bool) -> Text {
  match target {
    :transaction(number) => if says_before { "BEFORE #{number + 1}" } else { "AT #{number}" }
    :time(moment) => if says_before { "BEFORE {moment + 1us}" } else { "AT {moment}" }
  }
}

// ## Reading

// A step, as its line on the screen gives it.
pub data Instruction { name: Name, action: Action, warns_to_stop: Bool }

pub fn read_steps(reply: Str) -> List<Instruction> {
  reply.lines().filter_map(line => read_step(line))
}

fn read_step(line: Str) -> Instruction? {
  _ = try line.trim().cut('.').0.to_int()
  warns_to_stop = line.contains("and STOP there")
  if word_after(line, "backup ") is some(name) {
    return Instruction { name, action: :load_whole, warns_to_stop }
  }

  name = word_after(line, "Replay log ") else panic("a step names no piece")
  Instruction {
    name,
    action: :replay(read_start(line), moment_after(line, " through ")),
    warns_to_stop,
  }
}

// The last moment that a replay leaves out.
fn read_start(line: Str) -> Target {
  if line.contains(" from just after ") { return moment_after(line, " from just after ") }
  :transaction(first) = moment_after(line, " from ") else panic("a replay begins at a time")
  :transaction(first - 1)
}

// Where a proposal, or the report of a finished restore, says that the database ends.
pub fn read_reach(reply: Str, requested: Target) -> Reach {
  if reply.contains("OK stuck:") { return :nowhere }
  end = moment_after(reply, " through ")
  if reply.contains(", as requested.") {
    expect end == requested
    return :exact
  }

  expect moment_after(reply, "SHORT of the requested ") == requested
  :transaction(last) = end else panic("a short plan names no transaction")
  :time(as_of) = moment_after(reply, " (") else panic("a short plan names no time")
  :earlier(last, as_of)
}

pub fn word_after(text: Str, phrase: Str) -> Text? {
  rest = try text.cut_text(phrase).1
  (try rest.words().first()).trim_end_chars(punctuation)
}

const punctuation = ascii_set("),.")

pub fn moment_after(text: Str, phrase: Str) -> Target {
  word = word_after(text, phrase) else panic("a moment is missing")
  if word.strip_prefix("#") is some(digits) and digits.to_int() is some(number) {
    return :transaction(number)
  }

  :time(time.parse(word) else panic("a time is malformed"))
}
