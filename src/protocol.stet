// Parses a line into a request. Keywords may be in either case, but names are exact.
import time
import ./chain { Target }
import ./piece { Kind, LoadTime, Name, Piece, Transaction }
import ./rejection { Rejection }
import ./restore { Consent }

pub type Request = help | quit | query(Query) | command(database: Name, command: Command)

pub type Query =
  | databases(after: Name?)
  | list(database: Name, after: Name?)
  | status(database: Name)

// A request that changes what's saved about one database.
pub type Command =
  | add(Piece)
  | forget(piece: Name)
  | forget_through(Target)
  | plan(Target)
  | move(Target)
  | confirm(plan: Int, consent: Consent)
  | done(piece: Name)
  | unbegun(piece: Name)
  | damaged(piece: Name)
  | readable(piece: Name)
  | replan
  | restart
  | cancel

// Each form of each command, and what it's for.
pub const forms: List<(Text, Text)> = [
  ("PLAN db BEFORE moment", "propose a restore to just before a moment"),
  ("PLAN db AT moment", "the same, but including that moment"),
  ("MOVE db BEFORE moment", "change the moment, and keep what's loaded if it can"),
  ("MOVE db AT moment", "the same, but including that moment"),
  ("CONFIRM db plan", "accept a plan that reaches the moment"),
  ("SETTLE db plan", "accept a plan that ends earlier"),
  ("DONE db piece", "finish a step, and get the next"),
  ("UNBEGUN db piece", "say that none of a replaced plan's step went in"),
  ("DAMAGED db piece", "report an unreadable piece"),
  ("READABLE db piece", "take that report back"),
  ("REPLAN db", "search again, as after an ADD"),
  ("RESTART db", "search again, as if nothing were loaded"),
  ("STATUS db", "show what to do next"),
  ("CANCEL db", "abandon the restore"),
  ("DATABASES [after]", "list the databases"),
  ("LIST db [after]", "list a database's pieces"),
  ("ADD db FULL piece last as-of load-time", "catalog a full backup"),
  ("ADD db PARTIAL piece base last as-of load-time", "catalog the changes since a full backup"),
  ("ADD db LOG piece first last as-of load-time", "catalog a run of transactions"),
  ("FORGET db piece", "remove a piece from the catalog"),
  ("FORGET db BEFORE moment", "remove what ends before a moment, apart from needed bases"),
  ("HELP", "show this list"),
  ("QUIT", "disconnect"),
]

// The word spells the transaction, or the microsecond, that's `offset` after the target.
pub spec fn spells(word: [u8], target: Target, offset: Int) -> Bool {
  match target {
    :transaction(number) => word.first() == '#' and parsed_int(word[1..]) == number + offset
    :time(moment) => time.parsed_timestamp(word) is some((seconds, nanos, _))
      and seconds * 1_000_000_000 + nanos == (moment.micros() + offset) * 1_000
  }
}

spec fn is_keyword(word: [u8], keyword: [u8]) -> Bool {
  word.size == keyword.size and every at, letter in word { letter.upper_ascii() == keyword[at] }
}

pub fn parse(line: [u8]) -> Request {
  // AT includes the very moment that was typed, and BEFORE leaves out just that.
  claim if succeeds and result is :command(database, :plan(target) | :move(target)) {
    line.utf8_lossy().word_list() is [_, name, bound, moment]
      and name == database
      and if is_keyword(bound, "AT") {
        spells(moment, target, offset: 0)
      } else {
        is_keyword(bound, "BEFORE") and spells(moment, target, offset: 1)
      }
  }

  // Nor is a piece that ends at the very moment forgotten.
  claim if succeeds and result is :command(database, :forget_through(target)) {
    line.utf8_lossy().word_list() is [_, name, bound, moment]
      and name == database
      and is_keyword(bound, "BEFORE")
      and spells(moment, target, offset: 1)
  }

  // Only the word SETTLE settles, and only for the plan that it names.
  claim if succeeds and result is :command(database, :confirm(number, consent)) {
    line.utf8_lossy().word_list() is [verb, name, plan]
      and name == database
      and parsed_int(plan) == number
      and is_keyword(verb, if consent is :settle { "SETTLE" } else { "CONFIRM" })
  }

  text = line.utf8_lossy()
  words = text.words().list()
  verb = (words.first() else fail Rejection.unknown_command).upper_ascii()
  match (verb[..], words[1..]) {
    ("HELP", _) => :help
    ("QUIT", []) => :quit
    ("DATABASES", []) => :query(:databases(none))
    ("DATABASES", [after]) => :query(:databases(parse_name(after)))
    ("LIST", [database]) => :query(:list(parse_name(database), none))
    ("LIST", [database, after]) => :query(:list(parse_name(database), parse_name(after)))
    ("STATUS", [database]) => :query(:status(parse_name(database)))
    (_, [database, ..]) => {
      command = parse_command(verb, words[2..])
      :command(parse_name(database), command)
    }
    else => fail misuse(verb)
  }
}

fn parse_command(verb: Str, arguments: [Str]) -> Command {
  match (verb, arguments) {
    ("ADD", [kind, ..]) => :add(parse_piece(kind.upper_ascii(), arguments[1..]))
    ("FORGET", [name]) => :forget(parse_name(name))
    ("FORGET", [bound, moment]) if bound.equals_no_case_ascii("BEFORE") =>
      :forget_through(just_before(parse_target(moment)))
    ("PLAN", [bound, moment]) if bound.equals_no_case_ascii("AT") => :plan(parse_target(moment))
    ("PLAN", [bound, moment]) if bound.equals_no_case_ascii("BEFORE") =>
      :plan(just_before(parse_target(moment)))
    ("MOVE", [bound, moment]) if bound.equals_no_case_ascii("AT") => :move(parse_target(moment))
    ("MOVE", [bound, moment]) if bound.equals_no_case_ascii("BEFORE") =>
      :move(just_before(parse_target(moment)))
    ("CONFIRM", [plan]) => :confirm(parse_plan_number(plan), :confirm)
    ("SETTLE", [plan]) => :confirm(parse_plan_number(plan), :settle)
    ("DONE", [name]) => :done(parse_name(name))
    ("UNBEGUN", [name]) => :unbegun(parse_name(name))
    ("DAMAGED", [name]) => :damaged(parse_name(name))
    ("READABLE", [name]) => :readable(parse_name(name))
    ("REPLAN", []) => :replan
    ("RESTART", []) => :restart
    ("CANCEL", []) => :cancel
    else => fail misuse(verb)
  }
}

fn misuse(verb: Str) -> Rejection {
  usages = forms.map(form => form.0).filter(usage => usage.cut(' ').0 == verb)
  if usages.is_empty() { :unknown_command } else { :usage(usages.join(", or ")) }
}

fn parse_piece(kind: Str, fields: [Str]) -> Piece {
  match (kind, fields) {
    ("FULL", [name, last, as_of, load_time]) => piece_of(name, :full, last, as_of, load_time)
    ("PARTIAL", [name, base, last, as_of, load_time]) =>
      piece_of(name, :partial(parse_name(base)), last, as_of, load_time)
    ("LOG", [name, first, last, as_of, load_time]) =>
      piece_of(name, :log(parse_transaction(first)), last, as_of, load_time)
    else => fail misuse("ADD")
  }
}

fn piece_of(name: Str, kind: Kind, last_word: Str, as_of: Str, load_time: Str) -> Piece {
  last = parse_transaction(last_word)
  if kind is :log(first) and not (1 <= first <= last) {
    fail Rejection.bad_value("a log's first transaction to be from 1 to its last")
  }

  Piece {
    name: parse_name(name),
    kind,
    last,
    as_of: parse_time(as_of),
    load_time: parse_load_time(load_time),
  }
}

// A transaction needs its #, so that 0247 can't be meant as a time and taken for one.
fn parse_target(word: Str) -> Target {
  claim if succeeds { spells(word, result, offset: 0) }
  claim if succeeds and result is :time(_) { time.is_valid_timestamp(word) }

  digits = word.strip_prefix("#") else return :time(parse_time(word))
  :transaction(parse_transaction(digits))
}

fn just_before(target: Target) -> Target {
  match target {
    :transaction(0) => fail Rejection.bad_value("a transaction from #1 on")
    :transaction(number) => :transaction(number - 1)
    :time(moment) => :time(moment - 1us)
  }
}

fn parse_plan_number(word: Str) -> Int {
  word.parse_digits(10) else fail Rejection.bad_value("a plan's number")
}

fn parse_name(word: Str) -> Name {
  Name.of(word) else fail Rejection.bad_value("a name of up to 128 printable ASCII characters")
}

fn parse_transaction(word: Str) -> Transaction {
  word.parse_digits(10) else fail Rejection.bad_value("a transaction number")
}

const decimal_digits = ascii_set("0123456789")
const seconds_at = "2027-01-08T02:47:".size

// A time that a Moment can't hold is refused, since rounding could move a piece across a target.
fn parse_time(word: Str) -> Moment {
  exact = time.Timestamp.parse(word) catch _ {
    fail Rejection.bad_value("a time with its zone, such as 2027-01-08T02:47:00Z")
  }

  // A Timestamp has already lost any digits after the ninth, so those are read from the text.
  fraction = word.cut('.').1 else ""
  digits = fraction[..fraction.skip(0, decimal_digits)].trim_end_chars("0")
  if exact.to_parts().1 % 1_000 != 0 or digits.size > 9 {
    fail Rejection.bad_value("a time in whole microseconds")
  }

  // It also takes a leap second for the second after it.
  if word[seconds_at..].starts_with("60") {
    fail Rejection.bad_value("a time that isn't in a leap second")
  }

  exact.moment()
}

fn parse_load_time(word: Str) -> LoadTime {
  if time.parse_duration(word) is some(length) and LoadTime.of(length) is some(load_time) {
    return load_time
  }

  fail Rejection.bad_value("a load time of up to 30 days, such as 90s or 1h20m")
}
