test "keywords may be in either case, and a time may be in any zone" {
  piece = Piece {
    name: "L1",
    kind: :log(5),
    last: 9,
    as_of: Moment.from_seconds(60),
    load_time: 90s,
  }

  expect parse(" add Shop  log L1 5 9 1970-01-01T01:01:00+01:00 1m30s")
    == :command("Shop", :add(piece))
}

test "a value that's malformed or out of range is refused" {
  fields = each(
    "LOG a 0 9 2027-01-08T00:00:00Z 1m",
    "LOG a 10 9 2027-01-08T00:00:00Z 1m",
    "FULL a -1 2027-01-08T00:00:00Z 1m",
    "FULL a 9223372036854775808 2027-01-08T00:00:00Z 1m",
    "FULL a 9 2027-01-08T00:00:00 1m",
    "FULL a 9 2027-02-30T00:00:00Z 1m",
    "FULL a 9 2027-01-08T00:00:00.0000001Z 1m",
    "FULL a 9 2027-01-08T00:00:00Z -1s",
    "FULL a 9 2027-01-08T00:00:00Z 31d",
    "FULL é 9 2027-01-08T00:00:00Z 1m",
  )
  expect parse("ADD shop {fields}") fails :bad_value(_)
}

test "any transaction can be asked for, and BEFORE leaves it out" (number: Transaction) {
  expect parse("plan shop at #{number}") == :command("shop", :plan(:transaction(number)))
  if number == 0 {
    expect parse("PLAN shop BEFORE #0") fails :bad_value(_)
  } else {
    expect parse("PLAN shop Before #{number}") == :command("shop", :plan(:transaction(number - 1)))
  }
}

// The years 0 to 9999, which are all that can be typed.
type Micros = Int where -62_167_219_200_000_000 <= it < 253_402_300_800_000_000

test "any time can be asked for in any zone, and BEFORE leaves it out" (
  micros: Micros,
  zone: time.Offset,
) {
  moment = Moment.epoch() + 1us * micros
  word = time.Timestamp.of(moment).format_with_offset(zone)
  expect parse("PLAN shop AT {word}") == :command("shop", :plan(:time(moment)))
  expect parse("PLAN shop BEFORE {word}") == :command("shop", :plan(:time(moment - 1us)))
}

test "a time that would be read as another one is refused" {
  moment = each(
    "2016-12-31T23:59:60.5Z",
    "2017-01-01T00:59:60+01:00",
    "2027-01-08T00:00:00.0000001Z",
    "2027-01-08T00:00:00.0000000001Z",
  )
  line = each("PLAN shop AT {moment}", "PLAN shop BEFORE {moment}", "ADD shop FULL a 9 {moment} 1m")
  expect parse(line) fails :bad_value(_)
}

test "MOVE reads a moment as PLAN does" {
  moment = "{each("at", "Before")} {each("#1", "#3712", "2027-01-08T03:47:00.5+01:00")}"
  :command(_, :plan(target)) = parse("PLAN shop {moment}") else panic("that's a PLAN")
  expect parse("move shop {moment}") == :command("shop", :move(target))
  expect parse("MOVE shop {each("BEFORE #0", "AT 3712")}") fails :bad_value(_)
  expect parse("MOVE shop TO #1") fails :usage("MOVE db BEFORE moment, or MOVE db AT moment")
}

test "FORGET reads a moment as PLAN does, but has no AT" {
  moment = "{each("BEFORE", "before")} {each("#1", "#3712", "2027-01-08T03:47:00.5+01:00")}"
  :command(_, :plan(target)) = parse("PLAN shop {moment}") else panic("that's a PLAN")
  expect parse("forget shop {moment}") == :command("shop", :forget_through(target))
  expect parse("FORGET shop{each("", " AT #1", " BEFORE #1 #2")}") fails :usage(
    "FORGET db piece, or FORGET db BEFORE moment"
  )
}

test "zeros may follow the microseconds" {
  expect parse("PLAN shop AT 1970-01-01T01:00:00.000001{each("", "000", "000000")}+01:00")
    == :command("shop", :plan(:time(Moment.epoch() + 1us)))
}

expect parse("DATABASES shop") == :query(:databases("shop"))
expect parse("LIST shop a") == :query(:list("shop", "a"))
expect parse("ADD shop FULL a") fails :usage(_)
expect parse("quit now") fails :usage("QUIT")
expect parse("EHLO there") fails :unknown_command

test "no line makes the parser panic" (line: List<u8>) {
  _ = parse(line) catch _ { return }
}
