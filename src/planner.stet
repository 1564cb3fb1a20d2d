// Finds the quickest chain, in O(n log n) for n pieces.
//
// Pieces are taken in the order of their last transactions, so whatever a piece can follow has been
// seen before it. Each becomes a node, which stands for the quickest chain that ends with it.
import ./catalog { Entry }
import ./chain { can_follow, can_start, Chain, passes }
import ./piece { Name, Piece, Transaction }
import ./reach

// The time to load some pieces, and then, to break a tie, how many there are.
type Cost = (Duration, Int)

// A `loaded` node is the end of what's in the database already, and costs nothing.
type Origin = start | loaded | after(node: Size)

data Node { piece: Piece, origin: Origin, cost: Cost }

type Search {
  loaded: Chain,
  nodes: List<Node> = [],

  // The node of each full backup.
  bases: Map<Name, Size> = Map(),

  // The nodes that a log might follow. Each gets as far as the one before, and costs more.
  frontier: List<Size> = [],
}
  claim every at, node in @nodes { is_linked(node, @nodes[..at], @loaded) }

spec fn is_linked(node: Node, earlier: [Node], loaded: Chain) -> Bool {
  match node.origin {
    :start => can_start(node.piece, loaded.target)
    :loaded => loaded.pieces.last() == node.piece
    :after(at) => at < earlier.size and can_follow(earlier[at].piece, node.piece, loaded.target)
  }
}

pub spec fn is_readable(entries: [Entry], piece: Piece) -> Bool {
  any entry in entries { entry.piece == piece and not entry.is_damaged }
}

// The first `kept` pieces of the chain are in the database already.
pub data Route { chain: Chain, kept: Size }

// Returns the quickest of the routes that get closest to the target. It may go on from what's
// loaded, or start over. Its chain is empty if there's nothing to start from.
pub fn quickest_route(entries: [Entry], loaded: Chain) -> Route {
  claim is_route_from(loaded, result)

  // Only readable pieces from the catalog are used.
  claim every piece in result.chain.pieces { is_readable(entries, piece) }

  var search = Search {
    loaded: if is_trusted(entries, loaded) { loaded } else { Chain(loaded.target) },
  }

  for entry in entries.sorted_by(entry => search_order(entry.piece)) {
    invariant every node in search.nodes { is_readable(entries, node.piece) }

    if not entry.is_damaged { search.consider(entry.piece) }
  }

  end = search.best_end(reach.last_needed(entries, loaded.target))
    else return Route { chain: Chain(loaded.target), kept: 0 }
  search.route_to(end)
}

// A route has the same target, and keeps either all that's loaded or none of it.
pub spec fn is_route_from(loaded: Chain, route: Route) -> Bool {
  route.chain.target == loaded.target
    and route.kept <= route.chain.pieces.size
    and (route.kept == 0 or route.chain.pieces[..route.kept] == loaded.pieces)
}

// Nothing is built on a piece that was reported as damaged after it went in.
fn is_trusted(entries: [Entry], loaded: Chain) -> Bool {
  claim if result {
    every piece in loaded.pieces { is_readable(entries, piece) }
  }

  var readable = Set<Piece>()
  for entry in entries {
    invariant every piece in readable { is_readable(entries, piece) }

    if not entry.is_damaged { readable.add(entry.piece) }
  }

  loaded.pieces.all(piece => readable.has(piece))
}

// A partial backup may have the same last transaction as its base, and has to come after it.
fn search_order(piece: Piece) -> (Transaction, Bool) { (piece.last, piece.kind is not :full) }

fn Search.consider(edit self, piece: Piece) {
  if @loaded.pieces.last() == piece {
    @add(Node { piece, origin: :loaded, cost: (0s, 0) })
  } else if can_start(piece, @loaded.target) {
    @add(Node { piece, origin: :start, cost: (piece.load_time, 1) })
  } else if @quickest_before(piece) is some(at)
      and can_follow(@nodes[at].piece, piece, @loaded.target) {
    (time, count) = @nodes[at].cost
    @add(Node { piece, origin: :after(at), cost: (time + piece.load_time, count + 1) })
  }
}

// For a log, this is the cheapest node that leaves no gap. If that one already holds all of the
// log's transactions, the log is of no use.
fn Search.quickest_before(self, piece: Piece) -> Size? {
  match piece.kind {
    :full => none
    :partial(base) => @bases.get(base)
    :log(first) => @frontier.get(@frontier.partition_point(at => @nodes[at].piece.last < first - 1))
  }
}

fn Search.add(edit self, take node: Node) {
  proved require is_linked(node, @nodes, @loaded)

  if node.piece.kind is :full { @bases[node.piece.name] = @nodes.size }
  if not passes(node.piece, @loaded.target) {
    while @frontier.last() is some(top) and @nodes[top].cost >= node.cost { @frontier.pop() }
    @frontier.push(@nodes.size)
  }

  @nodes.push(node)
}

fn Search.best_end(self, needed: Transaction?) -> Size? {
  @nodes.find_min_by(node => {
    progress = if needed is some(last) { min(node.piece.last, last) } else { node.piece.last }
    (-progress, node.cost)
  })
}

fn Search.route_to(self, end: Size) -> Route {
  claim is_route_from(@loaded, result)
  claim every piece in result.chain.pieces { @has_piece(piece) }

  var path: List<Size> = [end]
  while @nodes[path[path.size - 1]].origin is :after(previous) {
    invariant every i in 1..path.size {
      path[i - 1] < @nodes.size and @nodes[path[i - 1]].origin == :after(path[i])
    }

    path.push(previous)
  }

  root = @nodes[path[path.size - 1]]
  var route = Route { chain: @loaded, kept: @loaded.pieces.size }
  if root.origin is :start {
    route = Route { chain: Chain(@loaded.target), kept: 0 }
    route.chain.push(root.piece)
  }

  for i in reverse 0..path.size - 1 {
    // The chain ends with the piece that the next node was linked to, so it accepts that node's.
    invariant route.chain.pieces.last() == @nodes[path[i]].piece

    route.chain.push(@nodes[path[i]].piece)
  }

  route
}

spec fn Search.has_piece(self, piece: Piece) -> Bool {
  @loaded.pieces.has(piece) or any node in @nodes { node.piece == piece }
}
