// These tests run the real main on a simulated network, disk and clock. They're grouped by the
// command that they're about. A helper that several groups use is here at the top, and any other is
// just above its first use.
import tasks
import server/scenarios { close, kill, power_loss, set_disk_fault, start, wait, write_bytes }
import ./night { Night }
import ./technician { read_steps }

with scenarios

// ## Talking to the server

const greeting = "OK ready: Night Shift Restore Guide. Send HELP for the commands.\n"

fn with_server(scenario: fn()) { scenarios.run(main, settings: ["--port", "8090"], scenario) }

// Sends a request on the named connection, which stays open, and returns the reply if there is one.
fn send(connection: Str, request: Str) -> Text {
  text = write_bytes(connection, "{request}\n", 10s).bytes().utf8_lossy()
  text.trim_prefix(greeting).trim_end()
}

// Sends each request, and expects it to be accepted.
fn send_all(requests: [Text]) {
  for request in requests {
    reply = send("ann", request)
    expect reply.contains("OK ") and not reply.contains("ERR ")
  }
}

fn kill_and_start() {
  kill()
  close("ann")
  start([])
}

// ## Pieces and moments

// README.md's four pieces. The quickest route is sun, thu and fri, and mon leads only to #2000.
const add_sun = "ADD shop FULL sun 1000 2027-01-03T00:00:00Z 40m"
const add_mon = "ADD shop LOG mon 1001 2000 2027-01-05T00:00:00Z 20m"
const add_thu = "ADD shop PARTIAL thu sun 3000 2027-01-07T00:00:00Z 10m"
const add_fri = "ADD shop LOG fri 3001 4000 2027-01-08T03:00:00Z 15m"
const add_shop = "{add_sun}\n{add_mon}\n{add_thu}\n{add_fri}"

// This log joins mon to fri, which makes a slower route without thu.
const add_bridge = "ADD shop LOG bridge 2001 3000 2027-01-07T00:00:00Z 20m"

// This log makes a quicker route from sun, which leaves out thu.
const add_all = "ADD shop LOG all 1001 4000 2027-01-08T03:00:00Z 5m"

// This log is a quicker copy of fri.
const add_copy = "ADD shop LOG copy 3001 4000 2027-01-08T03:00:00Z 2m"

// Each of these shows that nothing was committed between sun and its own date.
const add_wed = "ADD shop FULL wed 1000 2027-01-06T00:00:00Z 50m"
const add_noon = "ADD shop FULL noon 1000 2027-01-06T12:00:00Z 50m"

// The four, and three older pieces from December.
const add_eve = "ADD shop LOG eve 401 800 2026-12-31T00:00:00Z 5m"
const add_seven = """
  {add_shop}
  ADD shop FULL dec 100 2026-12-27T00:00:00Z 30m
  ADD shop PARTIAL tue dec 400 2026-12-29T00:00:00Z 5m
  {add_eve}
  """

// Two moments that fall within fri.
const by_number = "BEFORE #3712"
const by_time = "BEFORE 2027-01-08T02:47:00Z"

// ## Getting a restore to where a test needs it

// Fills the catalog, confirms plan 1, and reports these pieces as loaded. The next is then in hand.
fn begin(loaded: [Str], moment: Str = by_number, catalog: Str = add_shop) {
  send_all([catalog, "PLAN shop {moment}", "CONFIRM shop 1"])
  send_all(loaded.map(name => "DONE shop {name}"))
}

fn finish(moment: Str = by_number) { begin(loaded: ["sun", "thu", "fri"], moment) }

// Leaves a further replay of fri in hand, from #3712 through #3800.
fn roll_forward() {
  finish()
  send_all(["MOVE shop AT #3800", "CONFIRM shop 2"])
}

// Plan 1 is just sun, and only wed shows that it reaches its moment.
const plan_on_wed: List<Text> = [add_sun, add_wed, "PLAN shop BEFORE 2027-01-05T00:00:00Z"]

// ## Reading replies, and text that recurs

fn first_line(reply: Str) -> Text { reply.cut('\n').0.trim() }

// Shop's line in DATABASES.
fn listing() -> Text { first_line(send("bob", "DATABASES")) }

// The names in shop's catalog, in order.
fn pieces() -> Text {
  list = send("bob", "LIST shop")
  list.lines().filter(line => line.starts_with("  ")).map(line => line.trim().cut(':').0).join(" ")
}

// Sends a request, expects a proposal with just these steps, and returns it.
fn expect_plan(request: Str, accepted_by: Str, steps: [Str]) -> Text {
  offer = send("ann", request)
  expect offer.ends_with("send {accepted_by}")
  expect offer.lines().filter(line => not read_steps(line).is_empty()).map(line => line.trim())
    == steps
  offer
}

const load_sun = "1. Replace the database with full backup sun (40m)"
const apply_thu = "2. Apply partial backup thu on top of sun (10m)"
const fri_to_3500 = "3. Replay log fri from #3001 through #3500 and STOP there (15m)"

const written_since = "If anything has been written to shop since it was restored, this plan isn't safe, so send RESTART shop"

const forget_december = "FORGET shop BEFORE 2027-01-03T00:00:00Z"
const forgot_december = "OK forgotten: 3 pieces. shop has 4 left."

const thu_is_readable = "OK readable: The next PLAN or REPLAN may use thu."

const overwritten = "shop may be partly overwritten"

fn expect_warning_on_cancel() {
  reply = send("bob", "CANCEL shop")
  expect reply.starts_with("OK canceled:") and reply.contains(overwritten)
  expect not reply.contains("0 pieces")
}

// ## The connection

test "a client that opens in another protocol is cut off before its later lines run" {
  with_server(() => {
    reply = write_bytes("stranger", "\nEHLO there\n{add_sun}\n", 1s)
    expect reply.is_closed()
    expect send("ann", add_sun) == "OK added: sun"
  })
}

test "a typo leaves the console open, and QUIT closes it" {
  with_server(() => {
    expect send("ann", "help\r").contains("  QUIT ")
    expect send("ann", "HLEP").starts_with("ERR unknown:")
    reply = write_bytes("ann", "QUIT\n", 1s)
    expect reply.bytes() == "OK bye: Your work is saved.\n" and reply.is_closed()
  })
}

test "a line that's too long closes the connection" {
  with_server(() => {
    expect send("ann", "ADD {"x".repeat(2_000)}") == "ERR closing: That line was too long."
  })
}

// ## PLAN

test "a technician is led through a restore" {
  with_server(() => {
    send_all([add_shop, add_bridge])
    expect send("ann", "PLAN shop {by_time}") == """
        Plan 1 restores shop through 2027-01-08T02:46:59.999999Z, as requested.
        It takes 3 steps and about 1h5m.
        1. Replace the database with full backup sun (40m)
        2. Apply partial backup thu on top of sun (10m)
        3. Replay log fri from #3001 through 2027-01-08T02:46:59.999999Z and STOP there (15m)
      OK proposed: To begin, send CONFIRM shop 1
      """
    send_all(["CONFIRM shop 1"])
    expect send("ann", "DONE shop sun") == """
        Plan 1 has 2 steps and about 25m to go.
        2. Apply partial backup thu on top of sun (10m)
      OK step: When it's in, send DONE shop thu
      """
    send_all(["DONE shop thu"])
    expect send("ann", "DONE shop fri")
      .ends_with("OK finished: shop is restored through 2027-01-08T02:46:59.999999Z, as requested.")
    expect send("ann", "PLAN shop AT #2000")
      .contains("2. Replay log mon from #1001 through #2000 (")
  })
}

test "a proposal can be replaced, but a restore under way has to be canceled" {
  with_server(() => {
    send_all([add_shop, "PLAN shop {by_time}", "PLAN shop BEFORE #1001"])
    expect send("bob", "PLAN shop BEFORE #1000").starts_with("ERR stuck:")
    expect send("bob", "CONFIRM shop 1").starts_with("ERR stale:")
    send_all(["CONFIRM shop 2"])
    expect send("bob", "PLAN shop {by_time}").starts_with("ERR busy:")
    expect send("bob", "DATABASES").starts_with("  shop: 4 pieces, being restored")
    send_all(["CANCEL shop", "PLAN shop {by_time}"])
    expect send("bob", "CONFIRM shop 1").starts_with("ERR stale:")
  })
}

test "a backup dated after the moment is left out, though a transaction number reaches it" {
  with_server(() => {
    send_all([add_shop, "DAMAGED shop mon", "ADD shop FULL late 2000 2027-01-06T00:00:00Z 40m"])
    expect send("ann", "PLAN shop AT 2027-01-05T00:00:00Z")
      .starts_with("  Plan 1 restores shop through #1000 (2027-01-03T00:00:00Z), SHORT")
    expect send("ann", "PLAN shop AT #2000")
      .starts_with("  Plan 2 restores shop through #2000, as requested.")
  })
}

// ## CONFIRM and SETTLE

test "nobody settles for an earlier moment once the missing log has turned up" {
  with_server(() => {
    send_all([add_shop, "PLAN shop AT #4500"])
    send_all(["ADD shop LOG found 4001 {each(4001, 5000)} 2027-01-08T04:00:00Z 1m"])
    expect send("ann", "SETTLE shop 1").starts_with("ERR outdated:")
    expect send("ann", "DONE shop sun").starts_with("ERR order:")
    expect send("ann", "REPLAN shop").contains("Replay log found")
  })
}

fn names_both_ways_on(reply: Str) -> Bool {
  reply.contains("DONE shop thu") and reply.contains("UNBEGUN shop thu")
}

test "a new route isn't confirmed over a step in hand" {
  with_server(() => {
    begin(loaded: ["sun"])
    send_all([add_all])
    offer = send("bob", "REPLAN shop")
    expect offer.starts_with("  Plan 2 ") and offer.contains("Replay log all from #1001 ")

    refusal = send("bob", "CONFIRM shop 2")
    expect refusal.starts_with("ERR step:")
    expect names_both_ways_on(refusal) and names_both_ways_on(offer)
    expect send("bob", "STATUS shop") == offer

    step = "3. Replay log all from #3001 through #3711 "
    next_offer = send("ann", "DONE shop thu")
    expect next_offer.contains(step) and next_offer.ends_with("send CONFIRM shop 3")
    accepted = send("bob", "CONFIRM shop 3")
    expect accepted.contains(step) and accepted.contains("OK step:")
  })
}

// This log makes a quicker route from sun, but ends at #3500.
const add_most = "ADD shop LOG most 1001 3500 2027-01-07T12:00:00Z 5m"

test "a short route isn't settled for over a step in hand, however often it's replanned" {
  with_server(() => {
    begin(loaded: ["sun"])
    send_all([add_most])
    offer = send("bob", "DAMAGED shop fri")
    expect offer.contains("2. Replay log most from #1001 through #3500 (")
    expect offer.contains("SHORT") and offer.ends_with("send SETTLE shop 2")
    expect send("bob", "CONFIRM shop 2").starts_with("ERR earlier:")
    expect send("bob", "SETTLE shop 2").starts_with("ERR step:")
    expect send("bob", "REPLAN shop").ends_with("send SETTLE shop 3")
    expect send("bob", "SETTLE shop 3").starts_with("ERR step:")
    send_all(["UNBEGUN shop thu"])
    expect send("bob", "SETTLE shop 4").ends_with("OK step: When it's in, send DONE shop most")
  })
}

test "a plan with nothing left to load doesn't finish a restore over a step in hand" {
  with_server(() => {
    begin(loaded: [], moment: "AT 2027-01-04T00:00:00Z")
    expect send("ann", "DONE shop sun").ends_with("send DONE shop mon")

    // This backup shows that nothing was committed between sun and the moment.
    send_all(["ADD shop FULL quiet 1000 2027-01-04T12:00:00Z 40m"])
    expect send("bob", "REPLAN shop").contains("It takes 0 steps")
    expect send("bob", "CONFIRM shop 2").starts_with("ERR step:")
    send_all(["UNBEGUN shop mon"])
    expect send("bob", "CONFIRM shop 3").contains("OK finished:")
  })
}

test "an outdated plan is refused as that, even with a step in hand" {
  with_server(() => {
    begin(loaded: ["sun"])
    send_all([add_most, "DAMAGED shop fri", "READABLE shop fri"])
    expect send("bob", "SETTLE shop 2").starts_with("ERR outdated:")
  })
}

test "a plan is accepted at once if the step in hand is its next, or is damaged" {
  with_server(() => {
    begin(loaded: ["sun"])
    expect read_steps(send("bob", "DAMAGED shop fri")).map(step => step.name) == ["thu"]
    expect send("bob", "SETTLE shop 2").ends_with("send DONE shop thu")
    expect read_steps(send("ann", "DAMAGED shop thu")).map(step => step.name) == ["mon"]
    expect send("bob", "SETTLE shop 3").ends_with("send DONE shop mon")
  })
}

test "a plan that starts over is accepted at once" {
  with_server(() => {
    begin(loaded: ["sun"])
    send_all(["ADD shop FULL quick 3000 2027-01-07T00:00:00Z 1m"])
    expect send("bob", "REPLAN shop").contains("It STARTS OVER")
    expect send("bob", "CONFIRM shop 2").ends_with("send DONE shop quick")
  })
}

// ## DONE and UNBEGUN

test "a replaced plan's step can be reported as unbegun" {
  with_server(() => {
    expect send("ann", "HELP").contains("  UNBEGUN db piece ")
    begin(loaded: ["sun"])
    send_all([add_all, "REPLAN shop"])
    expect send("ann", "UNBEGUN shop sun").starts_with("ERR order:")
    expect send("ann", "UNBEGUN shop thu") == """
        Plan 3 restores shop through #3711, as requested.
        It goes on from sun, which is loaded already.
        If a later piece went in partly, this plan isn't safe, so send RESTART shop
        It takes 1 step and about 5m.
        2. Replay log all from #1001 through #3711 and STOP there (5m)
      OK proposed: To begin, send CONFIRM shop 3
      """

    kill_and_start()
    expect send("bob", "CONFIRM shop 2").starts_with("ERR stale:")
    expect send("bob", "CONFIRM shop 3").ends_with("OK step: When it's in, send DONE shop all")
    expect send("bob", "UNBEGUN shop all").starts_with("ERR order:")
    expect send("bob", "DONE shop thu")
      .starts_with("ERR order: thu isn't the current step. If any of it went in,")
    expect not send("bob", "LIST shop").contains("DAMAGED")
  })
}

test "a technician who loaded a step of a plan that's off isn't just sent on to the next" {
  with_server(() => {
    begin(loaded: ["sun"], moment: by_time)
    send_all([add_bridge])

    // While Ann loads thu, Bob takes it out of the plan, which now replays mon straight onto sun.
    send_all(["DAMAGED shop thu"])
    if each(true, false) { send_all(["CONFIRM shop 2"]) }
    refusal = send("ann", "DONE shop thu")
    expect refusal.starts_with("ERR order:") and refusal.contains("RESTART")
    expect send("ann", "RESTART shop").contains("1. Replace the database with full backup sun")
  })
}

fn expect_warning_past(stop: Str) {
  status = send("ann", "STATUS shop")
  refusal = send("ann", "DONE shop fri")
  expect refusal.starts_with("ERR order: fri is loaded only through {stop}. If more of it went in,")
  expect refusal.contains("RESTART") and send("ann", "STATUS shop") == status
}

test "a further replay that isn't counted gets a warning, which names the stop on record" {
  with_server(() => {
    roll_forward()
    if each(true, false) {
      expect send("bob", "DAMAGED shop fri").ends_with("send SETTLE shop 3")
    } else {
      send_all(["MOVE shop AT #3900", "UNBEGUN shop fri"])
    }

    expect_warning_past("#3711")
    expect send("ann", "DONE shop sun").starts_with("ERR order: No step is under way.")
  })
}

test "DONE warns of a log's latest stop, until all of that log is loaded" {
  with_server(() => {
    finish(moment: "AT 2027-01-08T02:00:00Z")
    expect_warning_past("2027-01-08T02:00:00Z")
    send_all(["MOVE shop AT 2027-01-08T02:30:00Z", "CONFIRM shop 2", "DONE shop fri"])
    expect_warning_past("2027-01-08T02:30:00Z")
    send_all(["MOVE shop AT #4000", "CONFIRM shop 3", "DONE shop fri"])
    expect send("ann", "DONE shop fri").starts_with("ERR order: No step is under way.")
  })
}

test "DONE warns of a log's stop while another log is in hand" {
  with_server(() => {
    finish()
    send_all([add_copy, "MOVE shop AT #3800"])
    expect send("bob", "CONFIRM shop 2").ends_with("send DONE shop copy")
    expect_warning_past("#3711")
  })
}

test "DONE warns of a new piece that has the name of a loaded one" {
  with_server(() => {
    finish()
    send_all(["FORGET shop thu"])
    expect send("ann", "DONE shop thu").starts_with("ERR order: No step is under way.")
    send_all(["ADD shop LOG thu 3712 4500 2027-01-09T00:00:00Z 15m"])
    expect send("ann", "DONE shop thu")
      .starts_with("ERR order: thu isn't the current step. If any of it went in,")
  })
}

// ## DAMAGED

test "damage leads to another route, and then to the latest moment in reach" {
  with_server(() => {
    begin(loaded: ["sun"], moment: by_time)
    send_all([add_bridge])
    expect send("ann", "DAMAGED shop thu") == """
        thu is marked as damaged, so plan 1 is off.
        Plan 2 restores shop through 2027-01-08T02:46:59.999999Z, as requested.
        It goes on from sun, which is loaded already.
        If a later piece went in partly, this plan isn't safe, so send RESTART shop
        It takes 3 steps and about 55m.
        2. Replay log mon from #1001 through #2000 (20m)
        3. Replay log bridge from #2001 through #3000 (20m)
        4. Replay log fri from #3001 through 2027-01-08T02:46:59.999999Z and STOP there (15m)
      OK proposed: To begin, send CONFIRM shop 2
      """
    expect send("ann", "DONE shop {each("thu", "mon")}").starts_with("ERR order:")
    send_all(["CONFIRM shop 2", "DONE shop mon"])

    offer = send("ann", "DAMAGED shop bridge")
    expect offer.contains("through #2000 (2027-01-05T00:00:00Z), SHORT of the requested")
    expect offer.ends_with("send SETTLE shop 3")
    expect send("ann", "CONFIRM shop 3").starts_with("ERR earlier:")
    expect send("ann", "SETTLE shop 2").starts_with("ERR stale:")
    expect send("ann", "SETTLE shop 3").contains("OK finished: shop is restored through #2000")
  })
}

test "damage that's off the route changes nothing, and damage ahead keeps the step in hand" {
  with_server(() => {
    begin(loaded: ["sun"], moment: by_time)
    expect send("bob", "DAMAGED shop mon").starts_with("  Plan 1 doesn't need it")
    expect send("bob", "DAMAGED shop fri").contains("first finish it and send DONE shop thu")
    expect send("ann", "DONE shop thu").contains("It goes on from thu")
    expect send("bob", "SETTLE shop 2").starts_with("ERR stale:")
  })
}

test "a restore with nothing to start from waits for a readable full backup" {
  with_server(() => {
    begin(loaded: ["sun"], moment: by_time)
    send_all([add_bridge])
    expect send("ann", "DAMAGED shop sun").contains("OK stuck:")
    expect send("ann", "SETTLE shop 2").starts_with("ERR stuck:")
    send_all(["ADD shop FULL spare 1000 2027-01-03T00:00:00Z 2h"])

    // The partial backup belongs to sun, and not to the spare copy.
    offer = send("ann", "REPLAN shop")
    expect offer.contains("STARTS OVER") and offer.contains("4 steps and about 2h55m")
    send_all(["READABLE shop sun"])
    expect send("ann", "REPLAN shop").contains("2 steps and about 25m")
    expect send("ann", "RESTART shop").contains("3 steps and about 1h5m")
  })
}

test "a report that leaves a restore stuck as it was doesn't say to carry on" {
  with_server(() => {
    begin(loaded: [])
    send_all(["DAMAGED shop sun"])
    name = each("mon", "sun")
    expect send("ann", "DAMAGED shop {name}") == """
        The restore is still stuck. STATUS shows what to do.
      OK damaged: No plan will use {name}.
      """
  })
}

test "damage to a log that's partly loaded discards the good part too" {
  with_server(() => {
    roll_forward()
    send_all(["DAMAGED shop fri"])
    offer = expect_plan("MOVE shop AT #3711", "SETTLE shop 4", [load_sun, apply_thu])
    expect offer.contains("It STARTS OVER") and offer.contains("about 50m.")
    expect offer.contains("through #3000 (2027-01-07T00:00:00Z), SHORT of the requested #3711.")
  })
}

test "damage casts doubt on a finished restore only if that used the very piece" {
  with_server(() => {
    finish(moment: by_time)
    expect send("bob", "DAMAGED shop fri").starts_with("  The last restore used it.")
    send_all(["FORGET shop fri", "ADD shop LOG fri 9001 9500 2027-01-15T03:00:00Z 15m"])
    expect send("bob", "DAMAGED shop fri") == "OK damaged: No plan will use fri."
  })
}

// ## READABLE

test "a report that's taken back puts the step back in hand, as it was given" {
  with_server(() => {
    begin(loaded: ["sun", "thu"], moment: "AT #4000")
    send_all(["DAMAGED shop fri"])
    kill_and_start()
    expect send("bob", "READABLE shop fri").ends_with("send CONFIRM shop 3")
    offer = send("bob", "MOVE shop BEFORE #3712")
    expect offer.contains("That step still ends at #4000,") and offer.ends_with("CONFIRM shop 4")
    expect send("bob", "CONFIRM shop 4").starts_with("ERR step:")
    next_offer = send("ann", "DONE shop fri")
    expect next_offer.contains("It STARTS OVER") and next_offer.ends_with("send CONFIRM shop 5")
  })
}

test "a step can be put back however its plan has changed since the report" {
  with_server(() => {
    begin(loaded: ["sun", "thu"], moment: "AT #4000")
    send_all(["DAMAGED shop fri", "MOVE shop BEFORE #3712", "DAMAGED shop fri", "REPLAN shop"])
    send_all(["DAMAGED shop sun", "FORGET shop mon", "READABLE shop sun"])
    expect send("ann", "DONE shop fri").contains("If any of it went in,")
    expect send("ann", "UNBEGUN shop fri").starts_with("ERR order:")
    offer = send("bob", "READABLE shop fri")
    expect offer.contains("That step still ends at #4000,") and offer.ends_with("CONFIRM shop 6")
    expect send("bob", "READABLE shop fri").starts_with("OK readable:")
    expect send("bob", "CONFIRM shop 6").starts_with("ERR step:")
  })
}

test "a further replay is counted once the report of its damage is taken back" {
  with_server(() => {
    roll_forward()
    send_all(["DAMAGED shop fri"])
    _ = expect_plan("READABLE shop fri", "CONFIRM shop 4", [
      "4. Replay log fri from #3712 through #3800 and STOP there (15m)",
    ])
    _ = expect_plan("DONE shop fri", "CONFIRM shop 5", [])
    offer = send("ann", "MOVE shop BEFORE #3712")
    expect offer.contains("It STARTS OVER") and offer.contains("about 1h5m.")
    expect offer.ends_with("send CONFIRM shop 6")
  })
}

test "a step is put back in hand even while the restore is stuck" {
  with_server(() => {
    begin(loaded: ["sun"])
    send_all(["DAMAGED shop thu", "DAMAGED shop sun"])
    reply = send("ann", "READABLE shop thu")
    expect first_line(reply) == "thu is marked as readable, so its step is back in hand."
    expect reply.lines().last()?.starts_with("OK stuck:") == true
    expect send("ann", "READABLE shop sun") == "OK readable: The next PLAN or REPLAN may use sun."

    offer = send("ann", "REPLAN shop")
    expect offer.contains("It goes on from sun,") and offer.contains("about 25m.")
    expect offer.contains("If you've begun on thu, first finish it and send DONE shop thu")
    expect offer.ends_with("send CONFIRM shop 5")
  })
}

test "a step that a report ended is gone once a plan is accepted, or the restore is restarted" {
  with_server(() => {
    begin(loaded: ["sun"])
    send_all(["DAMAGED shop thu", each("SETTLE shop 2", "RESTART shop")])
    status = send("ann", "STATUS shop")
    expect send("bob", "READABLE shop thu") == thu_is_readable
    expect send("ann", "STATUS shop") == status
  })
}

// ## MOVE

test "the moment can be changed while the full backup loads" {
  with_server(() => {
    help = send("ann", "HELP")
    expect help.contains("  MOVE db BEFORE moment ") and help.contains("  MOVE db AT moment ")
    begin(loaded: [])
    replay = "2. Replay log mon from #1001 through #1500 and STOP there (20m)"
    expect expect_plan("MOVE shop AT #1500", "CONFIRM shop 2", [load_sun, replay])
      .contains("about 1h.")
    expect send("ann", "CONFIRM shop 1").starts_with("ERR stale:")
    expect expect_plan("DONE shop sun", "CONFIRM shop 3", [replay]).contains("about 20m.")
    send_all(["CONFIRM shop 3"])
    expect send("ann", "DONE shop mon").ends_with("shop is restored through #1500, as requested.")
  })
}

test "a moved plan is accepted at once if the step in hand is still its next" {
  with_server(() => {
    begin(loaded: ["sun"])
    replay = "3. Replay log fri from #3001 through #3900 and STOP there (15m)"
    expect expect_plan("MOVE shop AT #3900", "CONFIRM shop 2", [apply_thu, replay])
      .contains("about 25m.")
    expect send("ann", "PLAN shop AT #1500").starts_with("ERR busy:")
    expect send("ann", "CONFIRM shop 2").ends_with("send DONE shop thu")

    whole = "3. Replay log fri from #3001 through #4000 (15m)"
    expect expect_plan("MOVE shop AT #5000", "SETTLE shop 3", [apply_thu, whole])
      .contains("through #4000 (2027-01-08T03:00:00Z), SHORT of the requested #5000.")
    expect send("ann", "CONFIRM shop 3").starts_with("ERR earlier:")
    expect send("ann", "SETTLE shop 3").ends_with("send DONE shop thu")
  })
}

fn move_back_with_fri_in_hand() {
  begin(loaded: ["sun", "thu"])
  expect send("ann", "MOVE shop AT #3500") == """
      Plan 2 restores shop through #3500, as requested.
      It goes on from thu, which is loaded already.
      If a later piece went in partly, this plan isn't safe, so send RESTART shop
      If you've begun on fri, first finish it and send DONE shop fri
      That step still ends at #3711, as it was given.
      If none of it went in, send UNBEGUN shop fri
      Until one of those is sent, this route can't be accepted.
      It takes 1 step and about 15m.
      {fri_to_3500}
    OK proposed: To begin, send CONFIRM shop 2
    """
  expect send("ann", "CONFIRM shop 2").starts_with("ERR step:")
}

test "a step in hand keeps its stop, and the plan starts over if that's past the new moment" {
  with_server(() => {
    move_back_with_fri_in_hand()
    offer = expect_plan("DONE shop fri", "CONFIRM shop 3", [load_sun, apply_thu, fri_to_3500])
    expect offer.contains("from fri is, or may be, past that moment.")
    expect offer.contains("It STARTS OVER") and offer.contains("about 1h5m.")
  })
}

test "a step in hand that's unbegun is given again with the new stop" {
  with_server(() => {
    move_back_with_fri_in_hand()
    _ = expect_plan("UNBEGUN shop fri", "CONFIRM shop 3", [fri_to_3500])
    expect send("ann", "CONFIRM shop 3").contains("{fri_to_3500}\nOK step:")
  })
}

fn expect_told_to_stop(name: Str, offer: Str) {
  expect offer.contains("Before you accept this plan, stop any load of {name}.")
  expect not offer.contains("finish") and not offer.contains("DONE")
}

test "a plan that starts over says to stop the load in hand, unless that's its first step" {
  with_server(() => {
    begin(loaded: [], catalog: add_seven)
    from_december = send("ann", "MOVE shop AT #500")
    expect from_december.contains("1. Replace the database with full backup dec")
    expect_told_to_stop("sun", from_december)

    from_sun = send("ann", "MOVE shop AT #1500")
    expect from_sun.contains("If you've begun on sun, first finish it and send DONE shop sun")
    expect from_sun.contains(load_sun) and not from_sun.contains("stop any load")

    send_all(["CONFIRM shop 3", "DONE shop sun"])
    expect_told_to_stop("mon", send("ann", "MOVE shop AT #500"))
  })
}

test "a load that I'm told to stop can still be reported as done or unbegun" {
  with_server(() => {
    begin(loaded: ["sun", "thu"])
    expect_told_to_stop("fri", send("ann", "MOVE shop AT #1500"))
    offer = send("ann", "{each("DONE", "UNBEGUN")} shop fri")
    expect offer.ends_with("send CONFIRM shop 3") and not offer.contains("stop any load")
  })
}

test "a refused MOVE leaves the old plan running" {
  with_server(() => {
    begin(loaded: ["sun"])
    expect send("ann", "MOVE shop BEFORE #900").starts_with("ERR stuck:")
    expect send("ann", "DONE shop thu") == """
        Plan 1 has 1 step and about 15m to go.
        3. Replay log fri from #3001 through #3711 and STOP there (15m)
      OK step: When it's in, send DONE shop fri
      """
  })
}

test "a stuck restore can be moved to where there's a chain, and a refusal changes nothing" {
  with_server(() => {
    expect send("ann", "MOVE shop AT #1") == send("ann", "STATUS shop")
    begin(loaded: [])
    send_all(["ADD shop FULL sat 4000 2027-01-09T00:00:00Z 1h"])
    stuck = send("ann", "DAMAGED shop sun")
    expect send("ann", "MOVE shop AT #3999").starts_with("ERR stuck:")
    expect stuck.contains("OK stuck:") and stuck.ends_with(send("ann", "STATUS shop"))
    _ = expect_plan("MOVE shop AT #4000", "CONFIRM shop 3", [
      "1. Replace the database with full backup sat (1h)",
    ])
    expect listing() == "shop: 5 pieces, being restored"
  })
}

test "a finished restore rolls forward from its stop, with a warning until that's accepted" {
  with_server(() => {
    finish()
    replay = "4. Replay log fri from #3712 through #3800 and STOP there (15m)"
    offer = expect_plan("MOVE shop AT #3800", "CONFIRM shop 2", [replay])
    expect offer.contains(written_since)
    expect listing() == "shop: 4 pieces"

    kill_and_start()
    expect send("ann", "STATUS shop") == offer
    send_all(["CONFIRM shop 2"])
    expect send("ann", "DATABASES").starts_with("  shop: 4 pieces, being restored")
    expect send("ann", "DONE shop fri").ends_with("shop is restored through #3800, as requested.")

    send_all(["ADD shop LOG overlap 3750 4000 2027-01-08T03:00:00Z 2m"])
    further = "5. Replay log overlap from #3801 through #3900 and STOP there (2m)"
    expect expect_plan("MOVE shop AT #3900", "CONFIRM shop 3", [further]).contains(written_since)
    expect send("ann", "REPLAN shop").contains(written_since)
    send_all(["CONFIRM shop 4"])
    expect not send("ann", "REPLAN shop").contains(written_since)
    expect send("ann", "CANCEL shop").starts_with("OK canceled: 3 pieces had been loaded")
  })
}

test "after a stop at a time, only the same log goes on" {
  with_server(() => {
    finish(moment: "AT 2027-01-08T02:00:00Z")
    send_all([add_copy])
    resume = "4. Replay log fri from just after 2027-01-08T02:00:00Z through"
    _ = expect_plan("MOVE shop AT 2027-01-08T02:30:00Z", "CONFIRM shop 2", [
      "{resume} 2027-01-08T02:30:00Z and STOP there (15m)",
    ])

    replay = "3. Replay log copy from #3001 through #3900 and STOP there (2m)"
    offer = expect_plan("MOVE shop AT #3900", "CONFIRM shop 3", [load_sun, apply_thu, replay])
    expect offer.contains("from fri is, or may be, past") and offer.contains("about 52m.")
    expect not offer.contains(written_since)
    _ = expect_plan("MOVE shop AT #4000", "CONFIRM shop 4", ["{resume} #4000 (15m)"])
  })
}

test "what's loaded can still be used until a plan that starts over is confirmed" {
  with_server(() => {
    finish()
    replay = "2. Replay log mon from #1001 through #2000 (20m)"
    offer = expect_plan("MOVE shop AT #2500", "SETTLE shop 2", [load_sun, replay])
    expect offer.contains("from thu is, or may be, past") and offer.contains("It STARTS OVER")
    expect offer.contains("through #2000 (2027-01-05T00:00:00Z), SHORT of the requested #2500.")
    expect send("ann", "MOVE shop AT #500").starts_with("ERR stuck:")
    expect send("ann", "STATUS shop") == offer
    _ = expect_plan("MOVE shop AT #3711", "CONFIRM shop 3", [])
    expect send("ann", "CONFIRM shop 3")
      .ends_with("OK finished: shop is restored through #3711, as requested.")
  })
}

test "a log that turns up after settling takes the restore the rest of the way" {
  with_server(() => {
    begin(loaded: ["sun", "thu"])
    send_all(["DAMAGED shop fri"])
    expect send("ann", "SETTLE shop 2").contains("OK finished: shop is restored through #3000 (")
    send_all([add_copy])
    replay = "3. Replay log copy from #3001 through #3711 and STOP there (2m)"
    _ = expect_plan("MOVE shop BEFORE #3712", "CONFIRM shop 3", [replay])
    send_all(["CONFIRM shop 3"])
    expect send("ann", "DONE shop copy").ends_with("shop is restored through #3711, as requested.")
  })
}

test "a moved restore starts over if a loaded piece is damaged or forgotten" {
  with_server(() => {
    finish()
    send_all([add_copy, "{each("FORGET", "DAMAGED")} shop fri"])
    replay = "3. Replay log copy from #3001 through #3800 and STOP there (2m)"
    offer = expect_plan("MOVE shop AT #3800", "CONFIRM shop 2", [load_sun, apply_thu, replay])
    expect offer.contains("It STARTS OVER") and offer.contains("about 52m.")
    expect send("ann", "CANCEL shop") == "OK canceled: 3 pieces had been loaded into shop."
    refusal = send("ann", "MOVE shop AT #3800")
    expect refusal.starts_with("ERR missing:") and refusal == send("ann", "STATUS shop")
  })
}

test "a moved restore doesn't take a new piece for a forgotten one of the same name" {
  with_server(() => {
    finish()
    send_all([add_copy, "FORGET shop fri", "MOVE shop AT #3800"])
    expect send("ann", "FORGET shop fri").starts_with("ERR missing:")
    expect send("ann", "FORGET shop copy").starts_with("ERR needed:")
    send_all(["ADD shop LOG fri 3001 4500 2027-01-09T00:00:00Z 15m"])
    expect send("ann", "REPLAN shop").contains("It STARTS OVER")
    expect send("ann", "DAMAGED shop fri").starts_with("  Plan 3 doesn't need it")
    send_all(["FORGET shop fri"])
  })
}

test "a piece that's added again as it was is the same piece, so a good copy needs a new name" {
  with_server(() => {
    finish()
    send_all(["DAMAGED shop fri", "FORGET shop fri", add_copy])
    expect send("ann", "MOVE shop AT #3800").contains("It STARTS OVER")
    send_all([add_fri])
    expect send("ann", "MOVE shop AT #3800").contains("It goes on from fri,")
    expect send("ann", "RESTART shop").contains(load_sun)
  })
}

// ## RESTART and CANCEL, and when a restore is under way

test "a restore that was never confirmed isn't under way" {
  with_server(() => {
    send_all([add_shop, "PLAN shop BEFORE #3712", "RESTART shop"])
    expect listing() == "shop: 4 pieces"
    expect send("bob", "PLAN shop AT #1500").ends_with("send CONFIRM shop 3")
    expect send("bob", "CANCEL shop") == "OK canceled: 0 pieces had been loaded into shop."
  })
}

test "a restore is under way until it's finished, though its first step was unbegun" {
  with_server(() => {
    begin(loaded: [], moment: "AT #1000", catalog: add_sun)
    send_all(["REPLAN shop"])
    send_all(["UNBEGUN shop sun", "REPLAN shop"])
    expect listing() == "shop: 1 piece, being restored"
    send_all(["CONFIRM shop 4", "DONE shop sun"])
    expect listing() == "shop: 1 piece"
    expect send("bob", "CANCEL shop") == "OK canceled: 1 piece had been loaded into shop."
  })
}

test "a restore that's set back to nothing loaded is under way until it's canceled" {
  with_server(() => {
    begin(loaded: ["sun"])
    send_all(["RESTART shop"])
    kill_and_start()
    expect listing() == "shop: 4 pieces, being restored"
    expect send("bob", "PLAN shop AT #1500").starts_with("ERR busy:")
    expect_warning_on_cancel()
    expect listing() == "shop: 4 pieces"
    expect send("bob", "PLAN shop AT #1500").ends_with("send CONFIRM shop 3")
  })
}

test "RESTART discards a finished restore for good, but doesn't put it under way" {
  with_server(() => {
    finish()
    send_all(["MOVE shop AT #3800", "RESTART shop"])
    offer = send("ann", "MOVE shop AT #3711")
    expect offer.contains(load_sun) and not offer.contains(written_since)
    expect listing() == "shop: 4 pieces"
    expect send("ann", "PLAN shop AT #1500").ends_with("send CONFIRM shop 5")
  })
}

test "canceling partway says what was loaded, and warns" {
  with_server(() => {
    begin(loaded: ["sun"])
    expect send("bob", "CANCEL shop")
      .starts_with("OK canceled: 1 piece had been loaded into shop. {overwritten}")
  })
}

test "CANCEL knows nothing of an earlier canceled restore" {
  with_server(() => {
    begin(loaded: ["sun"])
    send_all(["CANCEL shop", "PLAN shop AT #1500"])
    expect send("ann", "CANCEL shop") == "OK canceled: 0 pieces had been loaded into shop."
  })
}

// ## ADD

test "ADD says which plan the new piece has put off" {
  with_server(() => {
    begin(loaded: [], moment: "AT 2027-01-05T00:00:00Z")
    offer = expect_plan("ADD shop LOG tie 2001 2005 2027-01-05T00:00:00Z 1m", "CONFIRM shop 2", [
      load_sun,
      "2. Replay log mon from #1001 through #2000 (20m)",
      "3. Replay log tie from #2001 through #2005 (1m)",
    ])
    expect first_line(offer) == "tie is added. It shows that plan 1 falls short, so that's off."
    expect offer.contains("about 1h1m.")
    expect offer.contains("If you've begun on sun, first finish it and send DONE shop sun")
  })
}

// The log fri has the same date as this moment, and so does tail, which goes further.
const at_fri = "AT 2027-01-08T03:00:00Z"
const add_tail = "ADD shop LOG tail 4001 4100 2027-01-08T03:00:00Z 1m"

test "a plan is off once a new piece shows that it stops short of the moment" {
  with_server(() => {
    send_all([add_shop, "PLAN shop {at_fri}"])
    if each(false, true) {
      send_all(["CONFIRM shop 1", "DONE shop sun", "DONE shop thu"])
    }

    send_all([add_tail])
    expect send("bob", "CONFIRM shop 1").starts_with("ERR stale:")
    offer = send("bob", "STATUS shop")
    expect offer.contains("4. Replay log tail from #4001 through #4100 (")
    expect offer.ends_with("send CONFIRM shop 2")
  })
}

test "a restore that turns out to be short has to be settled for" {
  with_server(() => {
    begin(loaded: ["sun", "thu"], moment: at_fri)
    send_all(["ADD shop LOG after_gap 4050 4100 2027-01-08T03:00:00Z 1m"])
    expect send("ann", "DONE shop fri").ends_with("send SETTLE shop 3")
  })
}

test "a piece from within a finished restore's moment is pointed out, and changes nothing" {
  with_server(() => {
    begin(loaded: ["sun", "thu"], moment: at_fri)
    finished = send("ann", "DONE shop fri")
    expect send("bob", add_tail).starts_with("  The last restore missed some of it")
    expect send("bob", "ADD shop LOG next 4101 4200 2027-01-08T03:00:00.000001Z 1m")
      == "OK added: next"
    expect send("ann", "STATUS shop") == finished
  })
}

// ## FORGET of one piece

test "a piece can be forgotten unless a restore or a partial backup needs it" {
  with_server(() => {
    begin(loaded: ["sun"], moment: by_time)
    send_all([add_bridge])
    expect send("bob", "FORGET shop fri").starts_with("ERR needed:")
    send_all(["FORGET shop mon", "DONE shop thu", "DONE shop fri", "FORGET shop fri"])
    expect send("bob", "FORGET shop fri").starts_with("ERR missing:")
    expect send("bob", "FORGET shop sun").starts_with("ERR needed:")
    send_all(["FORGET shop thu", "FORGET shop sun", "FORGET shop bridge"])
    expect send("bob", "DATABASES") == "OK listed: That's all."
    expect send("bob", "STATUS shop").starts_with("ERR missing:")
  })
}

test "a base that a restore uses is refused for the restore's sake, and then for its partials'" {
  with_server(() => {
    begin(loaded: ["sun"])
    expect send("ann", "FORGET shop sun")
      == "ERR needed: sun is part of a restore that isn't finished."
    send_all(["CANCEL shop"])
    expect send("ann", "FORGET shop sun")
      == "ERR needed: sun is the base of partial backups. FORGET those first."
  })
}

test "a restore that's stuck isn't dropped with its database's last piece" {
  with_server(() => {
    begin(loaded: [], moment: "AT #1000", catalog: add_sun)
    expect send("ann", "DAMAGED shop sun").contains("OK stuck:")
    expect listing() == "shop: 1 piece, being restored"
    expect send("bob", "FORGET shop sun").starts_with("ERR needed:")
    expect_warning_on_cancel()
    expect send("bob", "FORGET shop sun") == "OK forgotten: sun"
  })
}

test "a FORGET that's refused doesn't give up a step that a report ended" {
  with_server(() => {
    begin(loaded: [], moment: "AT #1000", catalog: add_sun)
    send_all(["DAMAGED shop sun"])
    expect send("ann", "FORGET shop sun")
      == "ERR needed: That's the last piece of shop, which is being restored."
    expect send("ann", "FORGET shop BEFORE #1001")
      == "ERR needed: That's every piece of shop, which is being restored."
    offer = expect_plan("READABLE shop sun", "CONFIRM shop 3", [load_sun])
    expect first_line(offer) == "sun is marked as readable, so its step is back in hand."
    expect offer.contains("If you've begun on sun, first finish it and send DONE shop sun")
  })
}

test "a step that a report ended is gone with its piece, even if that's added again" {
  with_server(() => {
    send_all([add_sun, "ADD shop FULL prior 900 2027-01-02T00:00:00Z 1h", add_copy])
    send_all(["PLAN shop AT #900", "CONFIRM shop 1", "MOVE shop AT #1000", "DAMAGED shop prior"])
    status = send("ann", "STATUS shop")
    expect send("bob", "FORGET shop {each("prior", "BEFORE #1000")}").starts_with("OK forgotten:")
    send_all(["ADD shop FULL prior 900 2027-01-02T00:00:00Z 1h", "DAMAGED shop prior"])
    expect send("bob", "READABLE shop prior").starts_with("OK readable:")
    expect send("ann", "STATUS shop") == status and listing() == "shop: 3 pieces, being restored"
  })
}

test "FORGET says which plan has lost its grounds" {
  with_server(() => {
    send_all(plan_on_wed)
    expect first_line(send("ann", "FORGET shop wed"))
      == "wed is forgotten. Only it showed that your moment is reached, so plan 1 is off."
  })
}

test "a plan is off once the entry that showed it to reach its moment is forgotten" {
  with_server(() => {
    send_all(plan_on_wed)
    offer = expect_plan("FORGET shop wed", "SETTLE shop 2", [load_sun])
    expect offer.starts_with("  wed is forgotten.") and offer.contains("plan 1 ")
    expect offer.contains("through #1000 (2027-01-03T00:00:00Z), SHORT")

    send_all([add_wed.replace("1000", "2500"), add_mon])
    expect send("ann", "CONFIRM shop 1").starts_with("ERR stale:")
    expect send("ann", "SETTLE shop 2").starts_with("ERR outdated:")
    next_offer = send("ann", "REPLAN shop")
    expect read_steps(next_offer).map(step => step.name) == ["sun", "mon"]
    expect next_offer.contains("as requested") and next_offer.contains("about 1h.")
  })
}

test "a confirmed plan is off too, and its step stays in hand" {
  with_server(() => {
    send_all(plan_on_wed + ["CONFIRM shop 1"])
    expect send("bob", "FORGET shop wed").contains("first finish it and send DONE shop sun")
    kill_and_start()
    expect expect_plan("DONE shop sun", "SETTLE shop 3", []).contains("SHORT")
  })
}

test "a plan stands if another entry still shows that it reaches its moment, or if it's finished" {
  with_server(() => {
    send_all(plan_on_wed)
    send_all(each([add_noon], ["CONFIRM shop 1\nDONE shop sun"]))
    status = send("ann", "STATUS shop")
    expect send("bob", "FORGET shop wed") == "OK forgotten: wed"
    expect status.contains("as requested") and send("ann", "STATUS shop") == status
  })
}

// ## FORGET BEFORE

test "FORGET needs BEFORE and a whole moment, and a piece may be called BEFORE" {
  with_server(() => {
    send_all([add_seven])
    expect send("ann", "FORGET shop AT #800")
      == "ERR usage: FORGET db piece, or FORGET db BEFORE moment"
    expect send("ann", "FORGET shop BEFORE 2027-01-03").starts_with("ERR value:")
    expect send("ann", "FORGET shop BEFORE #0").starts_with("ERR value:")
    send_all(["ADD shop LOG BEFORE 1001 1200 2027-01-04T00:00:00Z 1m"])
    expect send("ann", "FORGET shop BEFORE") == "OK forgotten: BEFORE"
    expect listing() == "shop: 7 pieces"
  })
}

test "the pieces from before a time are forgotten for good, and one that ends right then stays" {
  with_server(() => {
    expect send("ann", "HELP").contains("  FORGET db BEFORE moment ")
    send_all([add_seven])
    expect send("ann", forget_december) == forgot_december
    expect send("ann", forget_december) == "OK forgotten: 0 pieces. shop has 4 left."
    kill_and_start()
    expect pieces() == "sun mon thu fri"
    expect send("ann", "PLAN shop AT #500").starts_with("ERR stuck:")
  })
}

test "the pieces from before a transaction are forgotten, and one that ends with it stays" {
  with_server(() => {
    send_all([add_seven])
    expect send("ann", "FORGET shop BEFORE #800") == "OK forgotten: 2 pieces. shop has 5 left."
    expect pieces() == "eve sun mon thu fri"
    expect send("ann", "FORGET shop BEFORE #801") == "OK forgotten: 1 piece. shop has 4 left."
  })
}

test "a damaged piece expires too, along with its mark" {
  with_server(() => {
    send_all([add_seven, "DAMAGED shop eve"])
    expect send("ann", "forget shop before 2026-12-31T01:00:00.000001+01:00") == forgot_december
    send_all([add_eve])
    expect pieces() == "eve sun mon thu fri" and not send("ann", "LIST shop").contains("DAMAGED")
  })
}

test "a database whose every piece expires leaves the catalog, and another is left alone" {
  with_server(() => {
    if each(false, true) { restore_december(:finished) } else { send_all([add_seven]) }
    send_all([add_seven.replace("shop", "web")])
    expect send("ann", "FORGET shop BEFORE #4001") == "OK forgotten: 7 pieces. shop has 0 left."
    expect send("ann", "DATABASES") == "  web: 7 pieces\nOK listed: That's all."
    refusal = send("ann", "FORGET shop BEFORE #4001")
    expect refusal.starts_with("ERR missing:") and refusal == send("ann", "LIST shop")
    expect send("ann", "STATUS shop").starts_with("ERR missing:")
  })
}

test "a restore carries on while older pieces are forgotten" {
  with_server(() => {
    begin(loaded: ["sun"], catalog: add_seven)
    status = send("ann", "STATUS shop")
    expect send("ann", "FORGET shop BEFORE 2027-01-01T00:00:00Z") == forgot_december
    expect send("ann", "STATUS shop") == status
    send_all(["DONE shop thu"])
    expect send("ann", "DONE shop fri").ends_with("shop is restored through #3711, as requested.")
  })
}

// How far a restore from December's pieces has got.
type Stage = waiting | dec_in_hand | tue_in_hand | eve_in_hand | finished

fn restore_december(stage: Stage) {
  moment = "AT #500"
  match stage {
    :waiting => send_all([add_seven, "PLAN shop {moment}"])
    :dec_in_hand => begin(loaded: [], moment, catalog: add_seven)
    :tue_in_hand => begin(loaded: ["dec"], moment, catalog: add_seven)
    :eve_in_hand => begin(loaded: ["dec", "tue"], moment, catalog: add_seven)
    :finished => begin(loaded: ["dec", "tue", "eve"], moment, catalog: add_seven)
  }
}

test "a finished restore's pieces may expire, and then a moved one starts over" {
  with_server(() => {
    restore_december(:finished)
    expect send("ann", "FORGET shop BEFORE #1000") == forgot_december
    expect send("ann", "STATUS shop").ends_with("shop is restored through #500, as requested.")
    replay = "2. Replay log mon from #1001 through #1500 and STOP there (20m)"
    offer = expect_plan("MOVE shop AT #1500", "CONFIRM shop 2", [load_sun, replay])
    expect offer.contains("It STARTS OVER") and offer.contains("about 1h.")

    // What it loaded is gone, so that holds up neither a repeat nor a new piece with an old name.
    expect send("ann", "FORGET shop BEFORE #1000") == "OK forgotten: 0 pieces. shop has 4 left."
    send_all(["ADD shop FULL dec 200 2026-12-28T00:00:00Z 30m"])
    expect send("ann", "FORGET shop BEFORE #1000") == "OK forgotten: 1 piece. shop has 4 left."
  })
}

test "expiry may take the last full backup, and leaves a finished restore as it was" {
  with_server(() => {
    finish()
    expect send("ann", "FORGET shop BEFORE 2027-01-08T00:00:00Z")
      == "OK forgotten: 3 pieces. shop has 1 left."
    expect send("ann", "PLAN shop AT #4000").starts_with("ERR stuck:")
    expect send("ann", "MOVE shop AT #3800").starts_with("ERR stuck:")
    expect send("ann", "STATUS shop").ends_with("restored through #3711, as requested.")
  })
}

const kept_sun =
  "  1 old full backup is kept, as the base of partial backups that stay. The oldest is sun.\n"

test "a base is kept for as long as a partial backup stays, even if either is damaged" {
  with_server(() => {
    send_all([add_seven, "DAMAGED shop {each("sun", "thu")}"])
    (moment, left) = each(
      ("#1001", "sun mon thu fri"),
      ("#3000", "sun thu fri"),
      ("2027-01-07T00:00:00Z", "sun thu fri"),
    )
    expect send("ann", "FORGET shop BEFORE {moment}").starts_with(kept_sun) and pieces() == left
    expect send("ann", "FORGET shop BEFORE #3001").starts_with("OK forgotten:")
      and pieces() == "fri"
  })
}

test "the bases that are kept are counted once each, and the oldest is named" {
  with_server(() => {
    send_all([add_seven, "ADD shop PARTIAL diff sun 4000 2027-01-09T00:00:00Z 5m"])
    send_all(["ADD shop FULL nov 50 2026-11-01T00:00:00Z 5m"])
    send_all(["ADD shop PARTIAL zed nov 4000 2027-01-09T00:00:00Z 5m"])
    expect send("ann", "FORGET shop BEFORE #3000") == """
        2 old full backups are kept, as the base of partial backups that stay. The oldest is nov.
      OK forgotten: 4 pieces. shop has 6 left.
      """
  })
}

// Expects the pieces before a moment to be needed for this reason, and nothing to change.
fn expect_needed(moment: Str, reason: Str) {
  (list, status) = (send("ann", "LIST shop"), send("ann", "STATUS shop"))
  expect send("ann", "FORGET shop BEFORE {moment}").starts_with("ERR needed: {reason}")
  expect send("ann", "LIST shop") == list and send("ann", "STATUS shop") == status
}

test "a restore holds up expiry only over pieces that would really go" {
  with_server(() => {
    begin(loaded: [], catalog: add_seven)
    status = send("ann", "STATUS shop")
    request = "FORGET shop BEFORE 2027-01-06T00:00:00Z"
    expect send("bob", request) == kept_sun + "OK forgotten: 4 pieces. shop has 3 left."
    expect send("ann", "STATUS shop") == status
    expect send("bob", request) == kept_sun + "OK forgotten: 0 pieces. shop has 3 left."
    expect_needed("#3001", "sun is part of a restore")
  })
}

test "nothing expires if an unfinished plan would lose all that shows it to reach its moment" {
  with_server(() => {
    send_all(plan_on_wed + [add_thu])
    expect_needed("2027-01-07T00:00:00Z", "wed shows that plan 1 reaches its moment")
    expect pieces() == "sun wed thu"

    send_all([add_noon])
    expect_needed("#1001", "wed shows that plan 1 reaches its moment")
    expect send("ann", "FORGET shop BEFORE 2027-01-06T12:00:00Z")
      == kept_sun + "OK forgotten: 1 piece. shop has 3 left."

    send_all(["CONFIRM shop 1", "DONE shop sun", "FORGET shop BEFORE #1001"])
    expect pieces() == "sun thu" and send("ann", "STATUS shop").ends_with("as requested.")
  })
}

test "nothing expires if a waiting plan, or one under way, would lose a piece" {
  with_server(() => {
    restore_december(each(:waiting, :dec_in_hand, :tue_in_hand, :eve_in_hand))
    expect_needed("#1000", "dec is part of a restore")
    send_all(["CANCEL shop"])
    expect send("ann", forget_december) == forgot_december
  })
}

test "nothing expires if a piece that's loaded or in hand would, though the new plan leaves it out" {
  with_server(() => {
    restore_december(each(:dec_in_hand, :tue_in_hand, :eve_in_hand, :finished))
    send_all(["MOVE shop AT #1000"])
    expect read_steps(send("ann", "STATUS shop")).map(step => step.name) == ["sun"]
    expect_needed("#1000", "dec is part of a restore")
    send_all(["CONFIRM shop 2"])
    expect send("ann", forget_december) == forgot_december
  })
}

test "a restore that's stuck isn't dropped by letting every piece expire" {
  with_server(() => {
    begin(loaded: [])
    expect send("ann", "DAMAGED shop sun").contains("OK stuck:")
    expect_needed("#4001", "That's every piece of shop,")
    expect send("ann", "FORGET shop BEFORE #4000") == "OK forgotten: 3 pieces. shop has 1 left."
    expect listing() == "shop: 1 piece, being restored"
  })
}

// ## Races

// A technician who has yet to connect loses every race.
fn connect_bob() { expect send("bob", "DATABASES").contains("OK listed:") }

test "when two technicians finish the same step at once, it counts once" {
  with_server(() => {
    begin(loaded: ["sun"], moment: by_time)
    connect_bob()
    replies = simulate(only: [], () => tasks.map(["ann", "bob"], who => send(who, "DONE shop thu")))
    expect replies.count(reply => reply == "ERR order: The current step is fri.") == 1
    expect send("ann", "STATUS shop").ends_with("send DONE shop fri")
  })
}

test "a confirmation that races with a report of damage doesn't cover the new plan" {
  with_server(() => {
    send_all([add_shop, "PLAN shop {by_time}"])
    connect_bob()
    simulate(only: [], () => {
      _ = tasks.all(() => send("ann", "CONFIRM shop 1"), () => send("bob", "DAMAGED shop fri"))
    })

    expect send("ann", "STATUS shop").ends_with("send SETTLE shop 2")
  })
}

test "a confirmation that races with a colleague's step never replays from before that step" {
  with_server(() => {
    begin(loaded: ["sun"])
    send_all([add_all, "REPLAN shop"])
    connect_bob()
    (finishing, confirming) = simulate(
      only: [],
      () => tasks.all(() => send("ann", "DONE shop thu"), () => send("bob", "CONFIRM shop 2")),
    )

    expect confirming.starts_with("ERR step:") or confirming.starts_with("ERR stale:")
    expect finishing.contains("Replay log all from #3001 ")
    expect send("bob", "STATUS shop") == finishing
  })
}

test "a step that races with a change of moment is recorded with the stop that it was given" {
  with_server(() => {
    begin(loaded: ["sun"])
    connect_bob()
    (finishing, _) = simulate(
      only: [],
      () => tasks.all(() => send("ann", "DONE shop thu"), () => send("bob", "MOVE shop AT #3500")),
    )

    // If Ann won, she was given fri for the old moment.
    status = send("bob", "STATUS shop")
    expect status.contains(fri_to_3500) and status.contains("OK proposed:")
    expect status.contains("still ends at #3711") == finishing.contains("OK step:")
  })
}

test "a plan that's accepted as a report is taken back never skips a step that's back in hand" {
  with_server(() => {
    begin(loaded: ["sun"])
    send_all(["DAMAGED shop thu"])
    connect_bob()
    (settling, taking_back) = simulate(
      only: [],
      () => tasks.all(() => send("ann", "SETTLE shop 2"), () => send("bob", "READABLE shop thu")),
    )

    status = send("ann", "STATUS shop")
    if settling.contains("OK step:") {
      expect taking_back == thu_is_readable and status.ends_with("send DONE shop mon")
    } else {
      expect settling.starts_with("ERR stale:") and taking_back.ends_with("send CONFIRM shop 3")
      expect status.contains("first finish it and send DONE shop thu")
    }
  })
}

test "a piece that's forgotten as a plan is made is either kept or left out of it" {
  with_server(() => {
    send_all([add_shop, add_bridge])
    connect_bob()
    (offer, forgetting) = simulate(
      only: [],
      () => tasks.all(
        () => send("ann", "PLAN shop {by_time}"),
        () => send("bob", "FORGET shop thu"),
      ),
    )

    expect offer.ends_with("send CONFIRM shop 1")
    expect forgetting.starts_with(
      if offer.contains("thu") { "ERR needed:" } else { "OK forgotten:" }
    )
  })
}

test "pieces that expire as a plan is made are either all kept or all left out of it" {
  with_server(() => {
    send_all([add_seven])
    connect_bob()
    (offer, forgetting) = simulate(
      only: [],
      () => tasks.all(() => send("ann", "PLAN shop AT #500"), () => send("bob", forget_december)),
    )

    if offer.ends_with("send CONFIRM shop 1") {
      expect forgetting.starts_with("ERR needed:") and listing() == "shop: 7 pieces"
    } else {
      expect offer.starts_with("ERR stuck:") and forgetting == forgot_december
    }
  })
}

test "when two technicians forget the same pieces at once, they're counted once" {
  with_server(() => {
    send_all([add_seven])
    connect_bob()
    replies = simulate(only: [], () => tasks.map(["ann", "bob"], who => send(who, forget_december)))
    expect replies.sorted() == ["OK forgotten: 0 pieces. shop has 4 left.", forgot_december]
  })
}

// ## Crashes and disk failures

test "the catalog survives a power failure" {
  with_server(() => {
    expect send("before", add_sun) == "OK added: sun"
    power_loss()
    start([])
    expect send("after", add_sun).starts_with("ERR exists:")
    expect send("after", "DATABASES") == "  shop: 1 piece\nOK listed: That's all."
    expect send("after", "LIST shop").starts_with("  sun: full backup through #1000,")
  })
}

test "a restore outlasts a long step and a power failure" {
  with_server(() => {
    begin(loaded: ["sun"], moment: by_time)
    wait(3h, jumps: 10)
    step = send("ann", "DONE shop thu")
    expect step.ends_with("send DONE shop fri")
    power_loss()
    start([])
    expect send("bob", "STATUS shop") == step
  })
}

test "a step that can't be saved isn't counted" {
  with_server(() => {
    begin(loaded: ["sun"], moment: by_time)
    set_disk_fault(:full)
    expect send("ann", "DONE shop thu").starts_with("ERR unsaved:")
    expect send("ann", "STATUS shop").ends_with("send DONE shop thu")
    set_disk_fault(:ok)
    expect send("ann", "DONE shop thu").ends_with("send DONE shop fri")
  })
}

fn has_new_plan() -> Bool {
  status = send("bob", "STATUS shop")
  if status.ends_with("send CONFIRM shop 2") { return true }
  expect status.ends_with("send DONE shop thu")
  false
}

// A report that got no reply may still be on its way to the disk, and land between two reads. But
// once it's acknowledged, or any of it is seen, each later read has to show it.
fn expect_saved_together(reply: Str) {
  seen = [
    reply.contains("OK "),
    has_new_plan(),
    send("bob", "LIST shop").contains("DAMAGED"),
    has_new_plan(),
  ]
  expect seen.is_sorted()
}

test "whatever fails, a report of damage and its new plan are saved together" {
  with_server(() => {
    begin(loaded: ["sun"], moment: by_time)
    send_all([add_bridge])
    expect_saved_together(simulate(() => send("ann", "DAMAGED shop thu")))
  })
}

test "a report is saved whole when its connection is reset during a slow flush" {
  with_server(() => {
    begin(loaded: ["sun"], moment: by_time)
    send_all([add_bridge])
    reply = simulate(
      replay: "random_fault(step, 1), random_fault(step, 2), random_fault(step, 8), order(3740919648), dice(398359)",
      () => send("ann", "DAMAGED shop thu"),
    )
    expect_saved_together(reply)
  })
}

test "whatever fails, the expired pieces are all forgotten or all kept" {
  with_server(() => {
    send_all([add_seven])
    reply = simulate(() => send("ann", forget_december))
    power_loss()
    start([])
    left = pieces()
    if reply.contains("OK ") {
      expect reply == forgot_december and left == "sun mon thu fri"
    } else if reply.contains("ERR unsaved:") {
      expect left == "dec tue eve sun mon thu fri"
    } else {
      expect left == "sun mon thu fri" or left == "dec tue eve sun mon thu fri"
    }
  })
}

test "a random night loses nothing to crashes and power failures" (seed: u64) {
  with_server(() => {
    var night = Night(seed, line => send("ann", line))
    for turn in 1..=40 {
      night.take_turn(line => send("ann", line))
      if turn % 9 == 0 {
        if turn % 2 == 0 { kill() } else { power_loss() }
        close("ann")
        start([])
      }
    }
  })
}
