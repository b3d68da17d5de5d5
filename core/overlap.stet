// Finds the bytes that a watch's read has in common with the condition, so that a hit can leave
// them out. Which of them the condition asks for depends on its `&&` and `||`, and so on the pass.

import ./expression { Guard, NodeId }
import ./graph { Graph, Need }
import ./numbers { Number }
import ./plan { Part }
import ./runs { Run, Runs, bytes_of }

// One of the condition's needs, and the read that it was merged into.
data Ask { guard: Guard, bytes: Run, read: Run }

// A run of the watches, and the condition's needs that have some of its bytes.
internal type Overlap {
  run: Run,
  asks: List<Ask>,
  // Where those needs begin and end inside the run, in order.
  edges: List<Size>,
  // What a plan counts for the run, on top of the condition's reads.
  internal readonly extra_reads: List<Part>,
}

internal type Overlaps {
  by_base: Map<NodeId, List<Ask>>,
  found: Map<Run, Frozen<Overlap>> = Map(),
  // A read that the condition may leave out pays for one that the watches then make in its place.
  spent: Set<Run> = Set(),
}

// The needs and the runs are the condition's.
internal fn Overlaps.new(graph: Graph, needs: [Need], runs: Runs) -> Overlaps {
  asks = needs.map(need => {
    Ask { guard: need.guard, bytes: bytes_of(graph, need), read: runs.around(graph, need) }
  })

  Overlaps { by_base: asks.group_by(ask => ask.bytes.base) }
}

// Returns none if the condition never asks for any of the run's bytes.
internal fn Overlaps.find(edit self, run: Run) -> Frozen<Overlap>? {
  neighbors = try @by_base.get(run.base)
  if @found.get(run) is some(overlap) { return overlap }

  asks = neighbors.filter(ask => ask.bytes.offset < run.end() and run.offset < ask.bytes.end())
  if asks.is_empty() { return none }

  var extra_reads = List<Part>()
  for piece in cut(0, run.size, edges_in(run, asks.map(ask => ask.read))) {
    around = asks.filter(ask => has_byte(ask.read, i128(run.offset) + piece.at))
    if around.any(ask => ask.guard is none) { continue }
    if around.first() is some(ask) and @spent.add(ask.read) { continue }
    extra_reads.push(piece)
  }

  edges = edges_in(run, asks.map(ask => ask.bytes))
  @found.get_or_insert(run, Frozen.of(Overlap { run, asks, edges, extra_reads }))
}

// Cuts a part of the run into pieces, each of which the condition asks for wholly or not at all.
internal fn Overlap.pieces(self, part: Part) -> List<Part> {
  cut(part.at, part.at + part.size, @edges)
}

// Whether the condition asked for any of the run in the pass that left these slots.
internal fn Overlap.was_asked(self, slots: [Number?]) -> Bool {
  @asks.any(ask => ask.was_made(slots))
}

// The reads to take a piece from, in the order to try them. They're the condition's own if it
// asked for the piece, and otherwise as much of the run around it as the condition left.
internal fn Overlap.sources(self, piece: Part, slots: [Number?]) -> (Run, Run) {
  offset = i128(@run.offset) + piece.at
  var from: i128 = @run.offset, to = @run.end()
  for ask in @asks {
    if not ask.was_made(slots) { continue }
    if has_byte(ask.bytes, offset) { return (ask.read, ask.bytes) }
    if offset < ask.bytes.offset {
      to = min(to, ask.bytes.offset)
    } else {
      from = max(from, ask.bytes.end())
    }
  }

  rest = Run { ..@run, offset: Int.wrap(from), size: Size(to - from) }
  (rest, rest)
}

fn Ask.was_made(self, slots: [Number?]) -> Bool {
  guard = @guard else return true
  slots[guard] is some(number) and number != 0
}

fn has_byte(run: Run, offset: i128) -> Bool { run.offset <= offset < run.end() }

// Where the others begin and end inside the run, counting from its start.
fn edges_in(run: Run, others: [Run]) -> List<Size> {
  var edges = List<Size>()
  for other in others {
    for edge in [i128(other.offset), other.end()] {
      if run.offset < edge < run.end() { edges.push(Size(edge - run.offset)) }
    }
  }

  edges.sort()
  edges.dedup()
  edges
}

fn cut(from: Size, to: Size, edges: [Size]) -> List<Part> {
  var pieces = List<Part>(), at = from
  for edge in edges[edges.partition_point(each => each <= from)..] {
    if edge >= to { break }
    pieces.push(Part { at, size: edge - at })
    at = edge
  }

  pieces + [Part { at, size: to - at }]
}

// It uses no slot past this many, and the pieces begin inside its run.
internal spec fn Overlap.fits(self, slots: Int, pieces: [Part]) -> Bool {
  (every ask in @asks { (ask.guard else 0) < slots })
    and every piece in pieces { piece.at <= @run.size }
}
