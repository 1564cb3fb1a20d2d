// Why the search finds the best route.
//
// Each piece is *tried* after every node that it can follow. So, a step at a time, any route at all
// is *covered* by a node that gets as far for no more work, and the best node is as good as that.
part of planner

// ## Costs

spec fn is_costed(node: Node, earlier: [Node]) -> Bool {
  node.cost.0 >= 0s and node.cost.1 >= 0 and match node.origin {
    :start | :resumed => node.cost.0 == node.piece.load_time and node.cost.1 == 1
    :loaded => node.cost.0 == 0s and node.cost.1 == 0
    :after(at) => at < earlier.size
      and node.cost.0 == earlier[at].cost.0 + node.piece.load_time
      and node.cost.1 == earlier[at].cost.1 + 1
  }
}

spec fn is_cost_of(cost: Cost, work: Work) -> Bool {
  cost.0.micros() == min(work.time, longest_time) and cost.1 == work.steps
}

spec fn Node.work(self) -> Work { Work { time: @cost.0.micros(), steps: @cost.1 } }

spec fn Work.plus(self, piece: Piece) -> Work {
  Work { time: @time + piece.load_time.micros(), steps: @steps + 1 }
}

// ## What the search keeps true

// The frontier is in order, and has a match for each node that a log might follow.
spec fn Search.has_frontier(self) -> Bool {
  every at in @frontier {
    at < @nodes.size and not passes(@nodes[at].piece, @loaded.target)
  }
    and every j in 0..@frontier.size {
      every i in 0..j {
        @nodes[@frontier[i]].piece.last <= @nodes[@frontier[j]].piece.last
          and @nodes[@frontier[i]].cost < @nodes[@frontier[j]].cost
      }
    }
    and every node in @nodes {
      passes(node.piece, @loaded.target) or any at in @frontier {
        @nodes[at].piece.last >= node.piece.last and @nodes[at].cost <= node.cost
      }
    }
}

// Each full backup's node can be found by its name.
spec fn Search.has_bases(self) -> Bool {
  every node in @nodes {
    (node.origin is :loaded) == ends_with(@loaded, node.piece)
      and if node.piece.kind is :full {
        @bases.get(node.piece.name) is some(at)
          and at < @nodes.size
          and @nodes[at].piece.name == node.piece.name
      }
  }
}

spec fn Search.has_unique_names(self) -> Bool {
  every a in @nodes {
    every b in @nodes { a.piece.name != b.piece.name or a.piece == b.piece }
  }
}

// Some node gets as far as `piece` for no more work, and can be followed if `piece` can.
spec fn Search.covers(self, piece: Piece, work: Work) -> Bool {
  any node in @nodes {
    node.piece.last >= piece.last
      and node.work().is_within(work)
      and (passes(piece, @loaded.target) or not passes(node.piece, @loaded.target))
  }
}

spec fn Search.has_node(self, piece: Piece, work: Work) -> Bool {
  any node in @nodes { node.piece == piece and node.work().is_within(work) }
}

spec fn Search.has_tried(self, piece: Piece) -> Bool {
  nothing = Work { time: 0, steps: 0 }
  (not ends_with(@loaded, piece) or @has_node(piece, nothing))
    and (not @loaded.can_resume_with(piece) or @has_node(piece, nothing.plus(piece)))
    and (not can_start(piece, @loaded.target) or @has_node(piece, nothing.plus(piece)))
    and every node in @nodes {
      if can_follow(node.piece, piece, @loaded.target) { @covers(piece, node.work().plus(piece)) }
    }
}

// This is `before`, with at most a node for `piece` added.
spec fn Search.is_after(self, before: Search, piece: Piece) -> Bool {
  @loaded == before.loaded
    and before.nodes.is_prefix_of(@nodes)
    and every at in before.nodes.size..@nodes.size { @nodes[at].piece == piece }
}

// ## Lemmas

// A piece can't follow one that's later in the search's order, so it's never worth trying again.
proof fn stays_tried(before: Search, after: Search, added: Piece, piece: Piece) {
  require after.is_after(before, added), search_order(piece) <= search_order(added)
  require before.has_tried(piece)
  claim after.has_tried(piece)
}

proof fn covers_every_route(search: Search, entries: [Entry], loaded: Chain) {
  require search.loaded.target == loaded.target
  require search.loaded == loaded
    or any step in loaded.steps { not is_readable(entries, step.piece) }
  claim every rival: Route {
    if every entry in entries { entry.is_damaged or search.has_tried(entry.piece) }
        and is_open(entries, loaded, rival)
        and rival.chain.steps.last()?.piece is some(end) {
      search.covers(end, work_of(rival.chain.steps[rival.kept..]))
    }
  } by {
    covers_route(search, rival, rival.chain.steps.size)
  }
}

// How many of a route's steps its first node stands for. A paused log has no node of its own.
spec fn root_size(loaded: Chain, route: Route) -> Int {
  if route.kept == 0 or loaded.is_paused() { route.kept + 1 } else { route.kept }
}

// A route is covered as far as its first `size` steps.
proof fn covers_route(search: Search, route: Route, size: Int) {
  require is_route_from(search.loaded, route)
  require root_size(search.loaded, route) <= size <= route.chain.steps.size
  require every step in route.chain.steps { search.has_tried(step.piece) }
  decreases size
  claim search.covers(
    route.chain.steps[size - 1].piece,
    work_of(route.chain.steps[route.kept..size]),
  )

  // A partial backup needs its own base, and not just a node that gets as far.
  claim if size == 1 {
    search.has_node(route.chain.steps[0].piece, work_of(route.chain.steps[route.kept..size]))
  }

  if size > root_size(search.loaded, route) { covers_route(search, route, size - 1) }
}
