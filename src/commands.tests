import server/saved_state
import ./night { Night }
import ./protocol
import ./queries

// Carries out a line as the server does, with no network or disk, so that many nights can be tried.
fn carry_out(edit state: State, line: Str) -> Reply {
  match protocol.parse(line) {
    :query(query) => queries.run(state, query)
    :command(database, command) => {
      var draft = copy state, tx = saved_state.fake_tx("", Moment.epoch())
      reply = run(edit draft, database, command)
      saved_state.run_rules(state, draft, edit tx)
      expect tx.broken_rule is none
      state = draft
      reply
    }
    :help | :quit => panic("a night has no such request")
  }
}

fn send(edit state: State, line: Str) -> Text {
  reply = carry_out(edit state, line) catch reason { return "ERR {reason.explain()}" }
  reply.render().trim_end()
}

test "every command keeps the rules, in any order and on two databases" (seed: u64) {
  var state = State()
  var night = Night(seed, line => send(edit state, line))
  for _ in 0..200 { night.take_turn(line => send(edit state, line)) }
}
