test "keywords may be in either case, and a time may be in any zone" {
  piece = Piece {
    name: "L1",
    kind: :log(5),
    last: 9,
    as_of: Moment.from_seconds(60),
    load_time: 90s,
  }

  expect parse(" add Shop  log L1 5 9 1970-01-01T01:01:00+01:00 1m30s")
    == :command("Shop", :add(piece))
}

test "a value that's malformed or out of range is refused" {
  fields = each(
    "LOG a 0 9 2027-01-08T00:00:00Z 1m",
    "LOG a 10 9 2027-01-08T00:00:00Z 1m",
    "FULL a -1 2027-01-08T00:00:00Z 1m",
    "FULL a 9223372036854775808 2027-01-08T00:00:00Z 1m",
    "FULL a 9 2027-01-08T00:00:00 1m",
    "FULL a 9 2027-02-30T00:00:00Z 1m",
    "FULL a 9 2027-01-08T00:00:00.0000001Z 1m",
    "FULL a 9 2027-01-08T00:00:00Z -1s",
    "FULL a 9 2027-01-08T00:00:00Z 31d",
    "FULL é 9 2027-01-08T00:00:00Z 1m",
  )
  expect parse("ADD shop {fields}") fails :bad_value(_)
}

test "a time that would be read as another one is refused" {
  moment = each(
    "2016-12-31T23:59:60.5Z",
    "2017-01-01T00:59:60+01:00",
    "2027-01-08T00:00:00.0000001Z",
    "2027-01-08T00:00:00.0000000001Z",
  )
  line = each("PLAN shop AT {moment}", "PLAN shop BEFORE {moment}", "ADD shop FULL a 9 {moment} 1m")
  expect parse(line) fails :bad_value(_)
}

test "zeros may follow the microseconds" {
  expect parse("PLAN shop AT 1970-01-01T01:00:00.000001{each("", "000", "000000")}+01:00")
    == :command("shop", :plan(:time(Moment.epoch() + 1us)))
}

expect parse("ADD shop FULL a") fails :usage(_)
expect parse("quit now") fails :usage("QUIT")
expect parse("EHLO there") fails :unknown_command

test "no line makes the parser panic" (line: List<u8>) {
  _ = parse(line) catch _ { return }
}
