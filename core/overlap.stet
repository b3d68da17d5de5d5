// Finds the bytes that a watch's read has in common with the condition, so that a hit can leave
// them out. Which of them the condition asks for depends on its `&&` and `||`, and so on the pass.

import ./expression { Guard, NodeId }
import ./graph { Graph, Need }
import ./numbers { Number }
import ./read { Part, Read }
import ./runs { Run, Runs, bytes_of }

// One of the condition's needs, and the read that it was merged into.
data Ask { guard: Guard, bytes: Run, read: Run }

// The condition's needs that have some bytes of one of the watches' runs.
internal type Overlap {
  asks: List<Ask>,
  // Where those needs begin and end inside the run, in order.
  edges: List<Size>,
  // What a plan counts for the run, on top of the condition's reads. It's empty until counted.
  internal readonly extra_reads: List<Part> = [],
}
  claim @edges.is_sorted()

internal type Overlaps {
  by_base: Map<NodeId, List<Ask>>,
  counted: Map<Run, Frozen<Overlap>> = Map(),
  // A read that the condition may leave out pays for one that the watches then make in its place.
  traded: Set<Run> = Set(),
  internal readonly slots: ProofOnly<Size>,
}
  claim every _, asks in @by_base { asks_fit(asks, @slots) }
  claim every _, overlap in @counted { overlap.fits(@slots) }

// The needs and the runs are the condition's.
internal fn Overlaps.new(graph: Graph, needs: [Need], runs: Runs) -> Overlaps {
  proved require every need in needs { (need.guard else 0) < graph.nodes.size }
  claim result.slots == graph.nodes.size

  var by_base = Map<NodeId, List<Ask>>()
  for need in needs {
    ask = Ask { guard: need.guard, bytes: bytes_of(graph, need), read: runs.around(graph, need) }
    by_base.get_or_insert(ask.bytes.base, []).push(ask)
  }

  Overlaps { by_base, slots: proof_only(graph.nodes.size) }
}

internal fn Overlaps.empty(graph: Graph) -> Overlaps {
  Overlaps { by_base: Map(), slots: proof_only(graph.nodes.size) }
}

// Returns none if the condition never asks for any of the run's bytes.
internal fn Overlaps.find(self, run: Run) -> Frozen<Overlap>? {
  claim if result is some(overlap) { overlap.fits(@slots) }

  neighbors = try @by_base.get(run.base)
  if @counted.get(run) is some(overlap) { return overlap }

  asks = neighbors.filter(ask => ask.bytes.offset < run.end() and run.offset < ask.bytes.end())
  if asks.is_empty() { return none }
  Frozen.of(Overlap { edges: edges_in(run, asks.map(ask => ask.bytes)), asks })
}

// Also works out what the run adds to the plan's cost. That depends on the runs counted before it.
internal fn Overlaps.find_and_count_cost(edit self, run: Run) -> Frozen<Overlap>? {
  claim @slots == old @slots and if result is some(overlap) { overlap.fits(@slots) }

  var overlap = try @find(run)
  if @counted.has(run) { return overlap }

  for piece in cut(0, run.size, edges_in(run, overlap.asks.map(ask => ask.read))) {
    around = overlap.asks.filter(ask => has_byte(ask.read, i128(run.offset) + piece.at))
    if around.any(ask => ask.guard is none) { continue }
    if around.first() is some(ask) and @traded.add(ask.read) { continue }
    overlap.edit_value(each => each.extra_reads.push(piece))
  }

  @counted.get_or_insert(run, overlap)
}

// The condition's reads through this original node.
internal fn Overlaps.reads_through(self, base: NodeId) -> Set<Run> {
  asks = @by_base.get(base) else return Set()
  Set.of(asks.map(ask => ask.read))
}

// Cuts a part of the run into pieces, each of which the condition asks for wholly or not at all.
internal fn Overlap.pieces(self, part: Part) -> List<Part> {
  claim every piece in result { piece.at <= part.at + part.size }

  cut(part.at, part.at + part.size, @edges)
}

// Whether the condition asked for any of the run in the pass that left these slots.
internal fn Overlap.was_asked(self, slots: [Number?]) -> Bool {
  proved require @fits(slots.size)
  claim never panics

  @asks.any(ask => ask.was_made(slots))
}

// The reads to take a piece from, in the order to try them. They're the condition's own if it
// asked for the piece, and otherwise as much of the run around it as the condition left.
internal fn Overlap.sources(self, read: Read, piece: Part, slots: [Number?]) -> (Run, Run) {
  proved require @fits(slots.size) and piece.at <= read.size
  claim never panics

  var from: Size = 0, to: Size = read.size
  for ask in @asks {
    if not ask.was_made(slots) { continue }
    start = i128(ask.bytes.offset) - read.offset
    end = start + ask.bytes.size
    if start <= piece.at < end { return (ask.read, ask.bytes) }
    if from < end <= piece.at { from = Size(end) }
    if piece.at < start < to { to = Size(start) }
  }

  rest = Run { base: read.base, offset: read.offset +% from, size: to - from }
  (rest, rest)
}

fn Ask.was_made(self, slots: [Number?]) -> Bool {
  guard = @guard else return true
  slots[guard] is some(number) and number != 0
}

fn has_byte(run: Run, offset: i128) -> Bool { run.offset <= offset < run.end() }

// Where the others begin and end inside the run, counting from its start.
fn edges_in(run: Run, others: [Run]) -> List<Size> {
  claim result.is_sorted()

  var edges = List<Size>()
  for other in others {
    for edge in [i128(other.offset), other.end()] {
      if run.offset < edge < run.end() { edges.push(Size(edge - run.offset)) }
    }
  }

  edges.sort()
  edges.dedup()
  edges
}

fn cut(from: Size, to: Size, edges: [Size]) -> List<Part> {
  proved require from <= to and edges.is_sorted()
  claim never panics

  var pieces = List<Part>(), at = from
  for edge in edges[edges.partition_point(each => each <= from)..] {
    if edge >= to { break }
    pieces.push(Part { at, size: edge - at })
    at = edge
  }

  pieces + [Part { at, size: to - at }]
}

// It uses no slot past this many.
internal spec fn Overlap.fits(self, slots: Int) -> Bool { asks_fit(@asks, slots) }

spec fn asks_fit(asks: [Ask], slots: Int) -> Bool {
  every ask in asks { (ask.guard else 0) < slots }
}
