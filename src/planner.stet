// Finds the quickest chain, in O(n log n) for n pieces.
//
// Pieces are taken in the order of their last transactions, so whatever a piece can follow has been
// seen before it. Each becomes a node, which stands for the quickest chain that ends with it.
part proofs/planner

import ./catalog { Entry, is_one_history }
import ./chain { can_follow, can_start, Chain, passes, Step, Target }
import ./piece { Name, Piece, Transaction }
import ./reach { is_enough }

// The time to load some pieces, and then, to break a tie, how many there are.
type Cost = (Duration, Int)

// A `loaded` node is the end of what's in the database already, and costs nothing. If that's a log
// that was stopped for an earlier moment, each log that can go on from there is `resumed` instead.
type Origin = start | loaded | resumed | after(node: Size)

data Node { piece: Piece, origin: Origin, cost: Cost }

type Search {
  loaded: Chain,
  nodes: List<Node> = [],

  // The node of each full backup.
  bases: Map<Name, Size> = Map(),

  // The nodes that a log might follow. Each gets as far as the one before, and costs more.
  frontier: List<Size> = [],
}
  claim every at, node in @nodes { is_linked(node, @nodes[..at], @loaded) }
  claim every at, node in @nodes { is_costed(node, @nodes[..at]) }

spec fn is_linked(node: Node, earlier: [Node], loaded: Chain) -> Bool {
  match node.origin {
    :start => can_start(node.piece, loaded.target)
    :loaded => ends_with(loaded, node.piece)
    :resumed => loaded.can_resume_with(node.piece)
    :after(at) => at < earlier.size and can_follow(earlier[at].piece, node.piece, loaded.target)
  }
}

fn ends_with(loaded: Chain, piece: Piece) -> Bool {
  loaded.steps.last()?.piece == piece and not loaded.is_paused()
}

pub spec fn is_readable(entries: [Entry], piece: Piece) -> Bool {
  any entry in entries { entry.piece == piece and not entry.is_damaged }
}

// The first `kept` steps of the chain are in the database already.
pub data Route { chain: Chain, kept: Size }

// Returns the quickest of the routes that get closest to the target. It may go on from what's
// loaded, or start over. Its chain is empty if there's nothing to start from.
pub fn quickest_route(entries: [Entry], loaded: Chain) -> Route {
  claim is_route_from(loaded, result)

  // Only readable pieces from the catalog are used.
  claim every step in result.chain.steps { is_readable(entries, step.piece) }

  // No other route gets later, and none that gets as late is quicker.
  claim if is_one_history(entries) { is_best(entries, loaded, result) }

  var search = Search {
    loaded: if is_trusted(entries, loaded) { loaded } else { Chain(loaded.target) },
  }

  search.explore(entries)
  proof covers_every_route(search, entries, loaded)
  end = search.best_end(reach.last_needed(entries, loaded.target))
    else return Route { chain: Chain(loaded.target), kept: 0 }
  search.route_to(end)
}

// The total load time in microseconds, and then the number of steps.
spec data Work { time: Int, steps: Int }

spec fn work_of(steps: [Step]) -> Work {
  Work { time: steps.sum(step => step.piece.load_time.micros()), steps: steps.size }
}

spec fn Work.is_within(self, other: Work) -> Bool {
  @time < other.time or (@time == other.time and @steps <= other.steps)
}

// A Duration stops at about 36,000 years, which is over eight times the slowest possible chain.
const longest_time = 1 << 60

pub spec fn is_best(entries: [Entry], loaded: Chain, route: Route) -> Bool {
  every rival: Route {
    if is_open(entries, loaded, rival) and rival.chain.steps.last()?.piece is some(rival_end) {
      rival_work = work_of(rival.chain.steps[rival.kept..])
      route.chain.steps.last()?.piece is some(end)
        and route.kept <= route.chain.steps.size
        and gets_as_late(entries, loaded.target, end, rival_end)
        and if gets_as_late(entries, loaded.target, rival_end, end)
            and rival_work.time < longest_time {
              work_of(route.chain.steps[route.kept..]).is_within(rival_work)
            }
    }
  }
}

// Since a route may start over, what's loaded never limits how late the best one gets.
pub proof fn best_is_latest(entries: [Entry], loaded: Chain, route: Route) {
  claim every rival: Chain {
    if is_best(entries, loaded, route)
        and rival.target == loaded.target
        and rival.stops_only_at_target(from: 0)
        and every step in rival.steps { is_readable(entries, step.piece) }
        and rival.steps.last()?.piece is some(rival_end) {
      route.chain.steps.last()?.piece is some(end)
        and gets_as_late(entries, loaded.target, end, rival_end)
    }
  }
}

// Any chain of readable pieces will do, whether it starts over or goes on from what's loaded.
spec fn is_open(entries: [Entry], loaded: Chain, route: Route) -> Bool {
  is_route_from(loaded, route)
    and every step in route.chain.steps { is_readable(entries, step.piece) }
}

spec fn gets_as_late(entries: [Entry], target: Target, end: Piece, other: Piece) -> Bool {
  end.last >= other.last or is_enough(entries, target, end.last)
}

// A route has the same target, and keeps either all that's loaded or none of it. Neither its end
// nor any new step stops anywhere but at that target.
pub spec fn is_route_from(loaded: Chain, route: Route) -> Bool {
  route.chain.target == loaded.target
    and route.kept <= route.chain.steps.size
    and (route.kept == 0 or route.chain.steps[..route.kept] == loaded.steps)
    and not route.chain.is_paused()
    and route.chain.stops_only_at_target(from: route.kept)
}

// Nothing is built on a piece that was reported as damaged after it went in.
fn is_trusted(entries: [Entry], loaded: Chain) -> Bool {
  claim result == every step in loaded.steps { is_readable(entries, step.piece) }

  var readable = Set<Piece>()
  for at, entry in entries {
    invariant every piece in readable { is_readable(entries, piece) }
    invariant every i in 0..at { entries[i].is_damaged or readable.has(entries[i].piece) }

    if not entry.is_damaged { readable.add(entry.piece) }
  }

  loaded.steps.all(step => readable.has(step.piece))
}

// A partial backup may have the same last transaction as its base, and has to come after it.
fn search_order(piece: Piece) -> (Transaction, Bool) { (piece.last, piece.kind is not :full) }

fn Search.explore(edit self, entries: [Entry]) {
  proved require @nodes.is_empty() and @frontier.is_empty() and @bases.is_empty()
  claim every node in @nodes { is_readable(entries, node.piece) }
  claim if is_one_history(entries) {
    every entry in entries { entry.is_damaged or @has_tried(entry.piece) }
  }

  ordered = entries.sorted_by(entry => search_order(entry.piece))
  for at, entry in ordered {
    invariant every node in @nodes { is_readable(entries, node.piece) }
    invariant every node in @nodes {
      every i in at..ordered.size { search_order(node.piece) <= search_order(ordered[i].piece) }
    }

    invariant if is_one_history(entries) {
      every i in 0..at { ordered[i].is_damaged or @has_tried(ordered[i].piece) }
    }

    if entry.is_damaged { continue }
    spec before = self
    @consider(entry.piece)
    prove every i in 0..at {
      if before.has_tried(ordered[i].piece) { @has_tried(ordered[i].piece) }
    } by {
      stays_tried(before, self, entry.piece, ordered[i].piece)
    }
  }
}

fn Search.consider(edit self, piece: Piece) {
  proved require @has_frontier() and @has_bases()
  proved require every node in @nodes { search_order(node.piece) <= search_order(piece) }
  claim @has_frontier() and @has_bases()
  claim @is_after(old self, piece)
  claim if (old self).has_unique_names() { @has_tried(piece) }

  if ends_with(@loaded, piece) {
    @add(Node { piece, origin: :loaded, cost: (0s, 0) })
  } else if @loaded.can_resume_with(piece) {
    @add(Node { piece, origin: :resumed, cost: (piece.load_time, 1) })
  } else if can_start(piece, @loaded.target) {
    @add(Node { piece, origin: :start, cost: (piece.load_time, 1) })
  } else if @quickest_before(piece) is some(at)
      and can_follow(@nodes[at].piece, piece, @loaded.target) {
    (time, count) = @nodes[at].cost
    @add(Node { piece, origin: :after(at), cost: (time + piece.load_time, count + 1) })
  }
}

// For a log, this is the cheapest node that leaves no gap. If that one already holds all of the
// log's transactions, the log is of no use.
fn Search.quickest_before(self, piece: Piece) -> Size? {
  proved require @has_frontier() and @has_bases()
  claim if @has_unique_names() {
    every node in @nodes {
      if can_follow(node.piece, piece, @loaded.target) {
        result is some(at)
          and at < @nodes.size
          and @nodes[at].cost <= node.cost
          and not passes(@nodes[at].piece, @loaded.target)
          and (can_follow(@nodes[at].piece, piece, @loaded.target)
            or @nodes[at].piece.last >= piece.last)
      }
    }
  }

  match piece.kind {
    :full => none
    :partial(base) => @bases.get(base)
    :log(first) => @frontier.get(@frontier.partition_point(at => @nodes[at].piece.last < first - 1))
  }
}

fn Search.add(edit self, take node: Node) {
  proved require is_linked(node, @nodes, @loaded) and is_costed(node, @nodes)
  proved require (node.origin is :loaded) == ends_with(@loaded, node.piece)
  proved require every earlier in @nodes { earlier.piece.last <= node.piece.last }
  proved require @has_frontier() and @has_bases()
  claim @nodes == old @nodes + [node]
  claim @has_frontier()
  claim @has_bases()

  if node.piece.kind is :full { @bases[node.piece.name] = @nodes.size }
  if not passes(node.piece, @loaded.target) {
    while @frontier.last() is some(top) and @nodes[top].cost >= node.cost {
      invariant @frontier.is_prefix_of(old @frontier)
      invariant every i in @frontier.size..(old @frontier).size {
        @nodes[(old @frontier)[i]].cost >= node.cost
      }

      @frontier.pop()
    }

    @frontier.push(@nodes.size)
  }

  @nodes.push(node)
}

fn Search.best_end(self, needed: Transaction?) -> Size? {
  @nodes.find_min_by(node => {
    progress = if needed is some(last) { min(node.piece.last, last) } else { node.piece.last }
    (-progress, node.cost)
  })
}

fn Search.route_to(self, end: Size) -> Route {
  claim is_route_from(@loaded, result)
  claim every step in result.chain.steps { @has_piece(step.piece) }
  claim result.chain.steps.last()?.piece == @nodes[end].piece
  claim is_cost_of(@nodes[end].cost, work_of(result.chain.steps[result.kept..]))

  var path: List<Size> = [end]
  while @nodes[path[path.size - 1]].origin is :after(previous) {
    invariant every i in 1..path.size {
      path[i - 1] < @nodes.size and @nodes[path[i - 1]].origin == :after(path[i])
    }

    path.push(previous)
  }

  root = @nodes[path[path.size - 1]]
  var route = Route { chain: @loaded, kept: @loaded.steps.size }
  if root.origin is :start { route = Route { chain: Chain(@loaded.target), kept: 0 } }
  if root.origin is not :loaded { route.chain.push(root.piece) }

  for i in reverse 0..path.size - 1 {
    // The chain ends with the piece that the next node was linked to, so it accepts that node's.
    invariant ends_with(route.chain, @nodes[path[i]].piece)
    invariant route.kept <= route.chain.steps.size
      and is_cost_of(@nodes[path[i]].cost, work_of(route.chain.steps[route.kept..]))

    route.chain.push(@nodes[path[i]].piece)
  }

  route
}

spec fn Search.has_piece(self, piece: Piece) -> Bool {
  @loaded.steps.any(step => step.piece == piece) or any node in @nodes { node.piece == piece }
}
