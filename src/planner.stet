// Finds the quickest chain, in O(n log n) for n pieces.
//
// Pieces are taken in the order of their last transactions, so whatever a piece can follow has been
// seen before it. Each becomes a node, which stands for the quickest chain that ends with it.
import ./catalog { Entry }
import ./chain { can_follow, can_start, Chain, passes, Target }
import ./piece { Name, Piece, Transaction }
import ./reach

// The time to load some pieces, and then, to break a tie, how many there are.
type Cost = (Duration, Int)

type Origin = start | after(node: Size)

data Node { piece: Piece, origin: Origin, cost: Cost }

type Search {
  target: Target,
  nodes: List<Node> = [],

  // The node of each full backup.
  bases: Map<Name, Size> = Map(),

  // The nodes that a log might follow. Each gets as far as the one before, and costs more.
  frontier: List<Size> = [],
}
  claim every at, node in @nodes { is_linked(node, @nodes[..at], @target) }

spec fn is_linked(node: Node, earlier: [Node], target: Target) -> Bool {
  match node.origin {
    :start => can_start(node.piece, target)
    :after(at) => at < earlier.size and can_follow(earlier[at].piece, node.piece, target)
  }
}

pub spec fn is_readable(entries: [Entry], piece: Piece) -> Bool {
  any entry in entries { entry.piece == piece and not entry.is_damaged }
}

// Returns the quickest of the chains that get closest to the target, which is empty if there's
// none.
pub fn quickest_chain(entries: [Entry], target: Target) -> Chain {
  claim result.target == target

  // Only readable pieces from the catalog are used.
  claim every piece in result.pieces { is_readable(entries, piece) }

  var search = Search { target }
  for entry in entries.sorted_by(entry => search_order(entry.piece)) {
    invariant search.target == target
    invariant every node in search.nodes { is_readable(entries, node.piece) }

    if not entry.is_damaged { search.consider(entry.piece) }
  }

  end = search.best_end(reach.last_needed(entries, target)) else return Chain(target)
  search.chain_to(end)
}

// A partial backup may have the same last transaction as its base, and has to come after it.
fn search_order(piece: Piece) -> (Transaction, Bool) { (piece.last, piece.kind is not :full) }

fn Search.consider(edit self, piece: Piece) {
  if can_start(piece, @target) {
    @add(Node { piece, origin: :start, cost: (piece.load_time, 1) })
  } else if @quickest_before(piece) is some(at) and can_follow(@nodes[at].piece, piece, @target) {
    (time, count) = @nodes[at].cost
    @add(Node { piece, origin: :after(at), cost: (time + piece.load_time, count + 1) })
  }
}

// For a log, this is the cheapest node that leaves no gap. If that one already holds all of the
// log's transactions, the log is of no use.
fn Search.quickest_before(self, piece: Piece) -> Size? {
  match piece.kind {
    :full => none
    :partial(base) => @bases.get(base)
    :log(first) => @frontier.get(@frontier.partition_point(at => @nodes[at].piece.last < first - 1))
  }
}

fn Search.add(edit self, take node: Node) {
  proved require is_linked(node, @nodes, @target)

  if node.piece.kind is :full { @bases[node.piece.name] = @nodes.size }
  if not passes(node.piece, @target) {
    while @frontier.last() is some(top) and @nodes[top].cost >= node.cost { @frontier.pop() }
    @frontier.push(@nodes.size)
  }

  @nodes.push(node)
}

fn Search.best_end(self, needed: Transaction?) -> Size? {
  @nodes.find_min_by(node => {
    progress = if needed is some(last) { min(node.piece.last, last) } else { node.piece.last }
    (-progress, node.cost)
  })
}

fn Search.chain_to(self, end: Size) -> Chain {
  claim result.target == @target
  claim every piece in result.pieces {
    any node in @nodes { node.piece == piece }
  }

  var path: List<Size> = [end]
  while @nodes[path[path.size - 1]].origin is :after(previous) {
    invariant path.size > 0
    invariant every i in 1..path.size {
      path[i - 1] < @nodes.size and @nodes[path[i - 1]].origin == :after(path[i])
    }

    path.push(previous)
  }

  var built = Chain(@target)
  for i in reverse 0..path.size {
    invariant built.target == @target
    invariant if i == path.size {
      built.pieces.is_empty()
    } else {
      built.pieces.last() == @nodes[path[i]].piece
    }

    invariant every piece in built.pieces {
      any node in @nodes { node.piece == piece }
    }

    built.push(@nodes[path[i]].piece)
  }

  built
}
