import random
import ./chain { Target }
import ./model
import ./samples { chain_of, entries_of, full, log, minute, partial, week }

fn names(entries: [Entry], target: Target) -> Text {
  quickest_route(entries, Chain(target)).chain.steps.map(step => step.piece.name).join(" ")
}

test "each damaged piece leads to the next best chain" {
  target: Target = each(:transaction(35), :time(minute(35)))
  expect names(entries_of(week), target) == "f p c"
  expect names(entries_of(week, damaged: ["p"]), target) == "f a b c"
  expect names(entries_of(week, damaged: ["p", "b"]), target) == "f a"
  expect names(entries_of(week, damaged: ["f"]), target) == ""
}

test "an older full backup wins if it's quicker" {
  entries = entries_of([full("tape", 20, 3h), full("disk", 10), log("a", 11, 20)])
  expect names(entries, :transaction(20)) == "disk a"
}

test "the highest transaction number can be reached" {
  last = Int.max_value()
  top = Piece { name: "top", kind: :log(last), last, as_of: minute(2), load_time: 1m }
  expect names(entries_of([top, Piece { ..full("f", 1), last: last - 1 }]), :transaction(last))
    == "f top"
}

// The pieces that are left to load on the way to transaction 35.
fn remaining(entries: [Entry], loaded: [Piece]) -> Text {
  route = quickest_route(entries, chain_of(:transaction(35), loaded))
  route.chain.steps[route.kept..].map(step => step.piece.name).join(" ")
}

test "what's loaded is kept only if that's quicker" {
  expect remaining(entries_of(week + [full("g", 30, 5m)]), week[..2]) == "b c"
  expect remaining(entries_of(week + [full("g", 30, 3m)]), week[..2]) == "g c"
}

test "after a log, a partial needs its base to be loaded again" {
  entries = entries_of(week, damaged: ["b"])
  expect remaining(entries, week[..1]) == "p c"
  expect remaining(entries, week[..2]) == "f p c"
}

test "nothing is built on a loaded piece that's damaged" {
  expect remaining(entries_of(week, damaged: ["a"]), week[..3]) == "f p c"
}

test "a stopped log counts in full again, and may go on after another" {
  pieces = [full("f", 10), log("a", 11, 40, 9m), log("b", 16, 20, 1m), log("c", 21, 40, 7m)]
  loaded = chain_of(:transaction(15), pieces[..2]).moved_to(:transaction(35))
  route = quickest_route(entries_of(pieces), loaded)
  expect route.kept == 2 and route.chain.steps.map(step => step.piece.name) == ["f", "a", "b", "c"]

  after_b = quickest_route(entries_of(pieces, damaged: ["c"]), route.chain.prefix(3))
  expect after_b.kept == 3
    and after_b.chain.action(3) == :replay(:transaction(20), :transaction(35))
}

test "the chain is as good as the best of every possible order, and a database accepts it" {
  var rng = random.new(1)
  for _ in 0..5_000 {
    world = model.random_world(edit rng)
    found = quickest_route(world.entries, Chain(world.target)).chain
    var database: model.Database? = none, time = 0s
    pieces = found.steps.map(step => step.piece)
    for at, piece in pieces {
      database = world.obey(database, piece, found.action(at))
      expect database is some(state) and state.last <= world.wanted()
      time += piece.load_time
    }

    expect pieces.last().map(end => world.score(end, time, pieces.size)) == world.best_score(none)
    match reach.reach_of(world.entries, found) {
      :exact => expect database?.last == world.wanted()
      :earlier(last, _) => expect database?.last == last
      :nowhere => expect database is none
    }
  }
}

test "however the moment moves, the route is the best there is, and ends where it says" {
  var rng = random.new(3)
  for _ in 0..2_000 {
    var world = model.random_world(edit rng), loaded = Chain(world.target)
    var database: model.Database? = none
    for _ in 0..6 {
      world.target = model.random_target(edit rng)
      best = world.best_score_from(loaded.steps)
      Route { chain, kept } = quickest_route(world.entries, loaded.moved_to(world.target))
      expect world.score_of(chain.steps.map(step => step.piece), kept) == best
      if chain.steps.is_empty() { continue }
      for at in kept..chain.steps.size {
        database = world.obey(database, chain.steps[at].piece, chain.action(at))
      }

      expect database?.last
        == if reach.reach_of(world.entries, chain) is :earlier(last, _) {
          last
        } else {
          world.wanted()
        }

      loaded = chain
    }
  }
}
