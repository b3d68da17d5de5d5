// Joins a point's expressions into one graph, in which whatever they have in common appears once.

import ./expression {
  Address, Chain, Condition, Expression, Guard, Items, Node, NodeId, Pick, Slice, Walk,
}
import ./numbers { Number, Operator }
import ./reach { Limits, Reach, Stretch }
import ./symbols { Scalar, Symbols, text_byte, word }
import ./track { Course, Links, Role, Row, SeriesId, Track, TrackId }

// Bytes that an expression needs. If they're a node's value, `load` is that node.
internal data Need { address: Address, size: u32, guard: Guard, load: (NodeId, Scalar)? }

// A slice's whole items, which are read together and with nothing else. They take `stride` bytes
// for each that the length counts, up to `size`.
internal data Block { address: Address, length: NodeId, stride: u32, size: Size }

// Goes around while the cursor has a value, at most `rounds` times, beginning with the item `from`.
internal data Loop { cursor: NodeId, from: u64, rounds: u64 }

// What a hit has to do. Earlier expressions come first, so they have first call on the allowance.
internal type Task =
  | compute(NodeId)
  // A need has a series if it's in a loop.
  | capture(Need, SeriesId?)
  | capture_block(Block)
  // The rest of the expression is only needed if this node of its list has a value.
  | begin_item(NodeId)
  // The loops that follow begin with this byte, and go on through the bytes after it.
  | lend(Address)
  | begin_loop(Loop)
  // Gives a cursor the second node's value.
  | move_cursor(NodeId, NodeId)
  | end_loop
  | end_expression

internal type Graph {
  internal readonly nodes: List<Node> = [],
  internal readonly tasks: List<Task> = [],
  internal readonly tracks: List<Track> = [],
  // The node that has the condition's value.
  internal readonly condition: NodeId? = none,
  // The tasks before this one are the condition's.
  first_watch_task: Size = 0,
  ids: Map<Node, NodeId> = Map(),
  // For each node, the first that differs only in when it's skipped, and so has the same value.
  originals: List<NodeId> = [],
  // The originals by what they'd be if nothing were skipped, if that isn't in `ids`.
  unguarded: Map<Node, NodeId> = Map(),
  blocks: Set<Block> = Set(),
}
  claim every node in @nodes { node_fits(node, @nodes.size) }
  claim every task in @tasks { task.fits(@nodes.size) }
  claim if @condition is some(id) { id < @nodes.size }
  claim every _, id in @ids { id < @nodes.size }

// None of these names a node past the first `count`.
spec fn node_fits(node: Node, count: Int) -> Bool {
  match node {
    :constant(_) | :register(_, _) => true
    :load(address, _, guard) => address.base < count and (guard else 0) < count
    :non_null(pointer) | :cursor(pointer, _) => pointer < count
    :unvisited(pointer, chain) => pointer < count and chain.first < count
    :binary(_, left, right) | :both(left, right) | :gated(left, right) =>
      left < count and right < count
  }
}

internal spec fn Task.fits(self, count: Int) -> Bool {
  match self {
    :capture(need, _) => need.fits(count)
    :capture_block(block) => block.fits(count)
    :begin_item(node) => node < count
    :lend(address) => address.base < count
    :begin_loop(each) => each.cursor < count
    :move_cursor(cursor, node) => cursor < count and node < count
    else => true
  }
}

internal spec fn Need.fits(self, count: Int) -> Bool {
  @address.base < count and (@guard else 0) < count and if @load is some((id, _)) { id < count }
}

internal spec fn Block.fits(self, count: Int) -> Bool { @address.base < count and @length < count }

internal fn Graph.of(
  symbols: Symbols,
  expressions: [Expression],
  allowance: Size,
  condition: Condition? = none,
) -> Graph {
  claim (result.condition is none) == (condition is none)

  limits = Limits.of(expressions, allowance)
  var graph = Graph {}
  if condition is some(only_if) { graph.add_condition(only_if) }
  for position, expression in expressions {
    ids = graph.share_all(expression.nodes)
    reach = limits.reach(position, expression)
    match expression.result {
      :walk(walk) => graph.unroll(symbols, walk, ids[walk.head.base], reach)
      :slice(slice) => if slice.limit > 0 {
        start = graph.first_item(slice.items, ids[slice.items.start.base])
        match slice.pick {
          some(pick) => graph.unroll_slice(symbols, slice, pick, start, ids[slice.length], reach)
          none => graph.save_block(symbols, slice, start, ids[slice.length])
        }
      }
      :zero_ended(text) => {
        start = graph.first_item(text.bytes, ids[text.bytes.start.base])
        graph.unroll_text(start, reach)
      }
      // `first` can cut an array down to nothing, which has no size and needs no bytes.
      :single(operand) if operand.type is :array(_, 0) => {}
      :single(operand) => if operand.source is :place(address) {
        graph.save(Address { ..address, base: ids[address.base] }, symbols.size_of(operand.type))
      }
    }

    graph.tasks.push(:end_expression)
  }

  graph
}

// The watches get loads of their own, so that they're merged just as they'd be with no condition.
// The condition's loads are still their originals.
fn Graph.add_condition(edit self, condition: Condition) {
  ids = @share_all(condition.nodes)
  @condition = ids[condition.value]
  @first_watch_task = @tasks.size
  for id, node in @nodes {
    if node is :load(_, _, _) { @unguarded[node] = @originals[id] }
  }

  @ids.retain((node, _) => node is not :load(_, _, _))
}

// Returns the graph's node for each of an expression's.
fn Graph.share_all(edit self, nodes: [Node]) -> List<NodeId> {
  claim every id in result { id < @nodes.size }

  var ids = List<NodeId>()
  for node in nodes { ids.push(@share(renumbered(node, ids))) }

  ids
}

internal fn Graph.condition_tasks(self) -> [Task] { @tasks[..@first_watch_task] }

internal fn Graph.watch_tasks(self) -> [Task] { @tasks[@first_watch_task..] }

// Returns what the condition needs, and what the watches do.
internal fn Graph.needs(self) -> (List<Need>, List<Need>) {
  claim every need in result.0 { (need.guard else 0) < @nodes.size }

  (needs_of(@condition_tasks()), needs_of(@watch_tasks()))
}

fn needs_of(tasks: [Task]) -> List<Need> {
  tasks.filter_map(task => if task is :capture(need, _) { need } else { none })
}

// Returns a guard that holds whenever this one does. Repeating this ends in none, which always
// holds.
internal fn Graph.wider_guard(self, guard: NodeId) -> Guard {
  if @nodes[guard] is :both(outer, _) { outer } else { none }
}

internal fn Graph.original(self, id: NodeId) -> NodeId { @originals[id] }

// A read tests its own base for null, so it skips the node that would.
internal fn Graph.unchecked(self, base: NodeId) -> NodeId {
  if @nodes[base] is :non_null(pointer) { pointer } else { base }
}

// If the node is a pointer that's followed, returns where it's loaded from, by an original node.
internal fn Graph.source(self, id: NodeId) -> Address? {
  :non_null(pointer) | :unvisited(pointer, _) | :gated(pointer, _) = @nodes[id] else return none
  :load(address, scalar, _) = @nodes[pointer] else return none
  if scalar == word { Address { ..address, base: @original(address.base) } } else { none }
}

// A list is planned as straight-line code, so that its loads are shared like any others. Only the
// nodes that a hit couldn't afford without lent bytes are left to loops. Those bytes may be a
// slice's, an array's or the condition's.
fn Graph.unroll(edit self, symbols: Symbols, walk: Walk, head: NodeId, reach: Reach) {
  proved require head < @nodes.size

  var node = Address { ..walk.head, base: head }
  var first = if walk.may_be_null { head } else { @pointer_to(node) }

  // A loop visits its nodes for itself, so it can't share a record of the visits with another walk.
  if not reach.stretches.is_empty() { first = @append(:binary(:advance, first, @constant(0))) }

  chain = Chain { first, link: walk.link }
  if walk.may_be_null { node.base = @share(:non_null(head)) }

  (origin, depth) = @origin(node, walk.link)
  size = symbols.size_of(walk.pick.type)
  for index in 0..reach.unrolled {
    // A hit leaves old values in the slots of the items that it skips. Only a walk through the same
    // nodes can use those, and it stops here too. The first item is never skipped, since a path may
    // share its loads.
    if index > 0 { @tasks.push(:begin_item(node.base)) }
    @save_pick(node, walk.pick, size)
    if index + 1 < walk.count { node = Address { base: @next_node(node, chain) } }
  }

  links = Links { origin, link: walk.link, depth, rest: node.base }
  track = @add_track(:linked(links), reach, walk.pick, size)
  var cursor = node.base
  for stretch in reach.stretches {
    cursor = @begin_loop(node.base, stretch, cursor)
    item = Address { base: cursor }
    @save_pick(item, walk.pick, size, loop_of: track)
    next = if stretch.to < walk.count { @next_node(item, chain, loop_of: track) } else { cursor }
    @end_loop(cursor, next)
  }
}

// Goes back through the links that led to this node. Returns where the first pointer is, and how
// far back that was.
fn Graph.origin(self, node: Address, link: u32) -> (Address, Size) {
  var pointer = Address { ..node, base: @original(node.base) }.plus(link), depth: Size = 0
  while pointer.offset == link and @source(pointer.base) is some(earlier) {
    pointer = earlier
    depth += 1
  }

  (pointer, depth)
}

fn Graph.add_track(
  edit self,
  course: Course,
  reach: Reach,
  pick: Pick,
  picked_size: u32,
) -> TrackId {
  @tracks.push(Track { course, unrolled: reach.unrolled, count: reach.count, pick, picked_size })
  @tracks.size - 1
}

// Here and below, `loop_of` is none for an item that's unrolled.
fn series_id(loop_of: TrackId?, role: Role) -> SeriesId? { SeriesId { track: try loop_of, role } }

fn Graph.next_node(edit self, node: Address, chain: Chain, loop_of: TrackId? = none) -> NodeId {
  proved require node.base < @nodes.size and chain.first < @nodes.size

  link = @share(:load(node.plus(chain.link), word, none), series_id(loop_of, :link))
  @share(:unvisited(link, chain))
}

// Returns a cursor that starts with the value of `start`. No other loop shares it, since each round
// overwrites all that depends on it.
fn Graph.begin_loop(edit self, list: NodeId, stretch: Stretch, start: NodeId) -> NodeId {
  proved require list < @nodes.size and start < @nodes.size

  cursor = @append(:cursor(list, stretch.from))
  @tasks.push(:move_cursor(cursor, start))
  @tasks.push(:begin_loop(Loop { cursor, from: stretch.from, rounds: stretch.to - stretch.from }))
  cursor
}

fn Graph.end_loop(edit self, cursor: NodeId, next: NodeId) {
  proved require cursor < @nodes.size and next < @nodes.size

  @tasks.push(:move_cursor(cursor, next))
  @tasks.push(:end_loop)
}

// Each item has its own guard, so that only its own fields are merged. The guards and all that
// depends on them are gated, so no path shares a node that a hit may skip.
fn Graph.unroll_slice(
  edit self,
  symbols: Symbols,
  slice: Slice,
  pick: Pick,
  start: Address,
  length: NodeId,
  reach: Reach,
) {
  proved require start.base < @nodes.size and length < @nodes.size

  // The limit already allows for a constant length, so all such slices can have the same guards.
  bound = if @nodes[length] is :constant(_) { @constant(u64.max_value()) } else { length }
  count = @share(:gated(bound, start.base))
  (stride, size) = (symbols.size_of(slice.items.type), symbols.size_of(pick.type))
  var item = start
  for index in 0..reach.unrolled {
    is_wanted = @binary(:at_most, @constant(index + 1), count)
    @tasks.push(:begin_item(is_wanted))
    @save_pick(item, pick, size, is_wanted)
    item = item.plus(stride)
  }

  if reach.stretches.is_empty() { return }
  @tasks.push(:lend(item.plus(pick.offset_after(0))))
  track = @add_track(:row(Row { start, stride, gate: count }), reach, pick, size)
  first_left = @binary(:at_most, @constant(reach.unrolled + 1), count)
  var cursor = first_left
  for stretch in reach.stretches {
    cursor = @begin_loop(first_left, stretch, cursor)
    @save_pick(@numbered_item(start, cursor, stride), pick, size, loop_of: track)
    @end_loop(cursor, @binary(:at_most, @binary(:add, cursor, @constant(1)), count))
  }
}

// Each byte is the guard of the next. Like a list's first item, the first byte is never skipped.
fn Graph.unroll_text(edit self, start: Address, reach: Reach) {
  proved require start.base < @nodes.size

  var byte = start, guard: Guard = none
  for _ in 0..reach.unrolled {
    if guard is some(previous) { @tasks.push(:begin_item(previous)) }
    guard = @share(:gated(@share(:load(byte, text_byte, guard)), guard else start.base))
    byte = byte.plus(1)
  }

  if reach.stretches.is_empty() { return }
  @tasks.push(:lend(byte))
  goes_on = guard else panic("a list's first item is unrolled")
  track = @add_track(:row(Row { start, stride: 1, gate: goes_on }), reach, Pick { type: :u8 }, 1)
  var cursor = @share(:gated(@constant(reach.unrolled + 1), goes_on))
  for stretch in reach.stretches {
    cursor = @begin_loop(goes_on, stretch, cursor)
    item = @numbered_item(start, cursor, 1)
    letter = @share(:load(item, text_byte, none), series_id(track, :picked(0)))
    is_nonzero = @share(:non_null(letter))
    @end_loop(cursor, @share(:gated(@binary(:add, cursor, @constant(1)), is_nonzero)))
  }
}

// Items are numbered from 1, since a guard or a gated node can't be 0.
fn Graph.numbered_item(edit self, start: Address, number: NodeId, stride: u32) -> Address {
  proved require start.base < @nodes.size and number < @nodes.size

  distance = @binary(:scale, number, @constant(stride))
  Address { ..start, base: @binary(:advance, start.base, distance) }.plus(-Int(stride))
}

fn Graph.save_pick(
  edit self,
  item: Address,
  pick: Pick,
  size: u32,
  guard: Guard = none,
  loop_of: TrackId? = none,
) {
  proved require item.base < @nodes.size and (guard else 0) < @nodes.size

  var owner = item
  for hops, offset in pick.hops {
    pointer = @share(:load(owner.plus(offset), word, guard), series_id(loop_of, :picked(hops)))
    owner = Address {
      base: @share(if guard is some(gate) { :gated(pointer, gate) } else { :non_null(pointer) }),
    }
  }

  @save(owner.plus(pick.offset), size, guard, series_id(loop_of, :picked(pick.hops.size)))
}

// The address has no value if there are no items there.
fn Graph.first_item(edit self, items: Items, base: NodeId) -> Address {
  proved require base < @nodes.size

  Address { ..items.start, base: if items.may_be_null { @share(:non_null(base)) } else { base } }
}

fn Graph.save_block(edit self, symbols: Symbols, slice: Slice, address: Address, length: NodeId) {
  proved require address.base < @nodes.size and length < @nodes.size

  stride = symbols.size_of(slice.items.type)
  block = Block { address, length, stride, size: Size(slice.limit * stride) }
  if @blocks.add(block) { @tasks.push(:capture_block(block)) }
}

fn Graph.pointer_to(edit self, address: Address) -> NodeId {
  proved require address.base < @nodes.size

  @binary(:advance, address.base, @constant(address.offset))
}

fn Graph.save(
  edit self,
  address: Address,
  size: u32,
  guard: Guard = none,
  series: SeriesId? = none,
) {
  proved require address.base < @nodes.size and (guard else 0) < @nodes.size

  @tasks.push(:capture(Need { address, size, guard, load: none }, series))
}

fn Graph.constant(edit self, number: Number) -> NodeId { @share(:constant(number)) }

fn Graph.binary(edit self, operator: Operator, left: NodeId, right: NodeId) -> NodeId {
  proved require left < @nodes.size and right < @nodes.size

  @share(:binary(operator, left, right))
}

fn Graph.share(edit self, node: Node, series: SeriesId? = none) -> NodeId {
  proved require node_fits(node, @nodes.size)
  claim result < @nodes.size and @nodes.size >= old @nodes.size

  @find(node) else @append(node, series)
}

// Adds the node even if the graph has one like it.
fn Graph.append(edit self, node: Node, series: SeriesId? = none) -> NodeId {
  proved require node_fits(node, @nodes.size)
  claim result < @nodes.size and @nodes.size >= old @nodes.size

  id = @nodes.size
  @add_original(node, id)
  @nodes.push(node)
  _ = @ids.get_or_insert(node, id)
  @tasks.push(
    if node is :load(address, scalar, guard) {
      :capture(Need { address, size: scalar.size, guard, load: (id, scalar) }, series)
    } else {
      :compute(id)
    }
  )

  id
}

fn Graph.add_original(edit self, node: Node, id: NodeId) {
  var plain = renumbered(node, @originals)
  if plain is :load(address, scalar, _) { plain = :load(address, scalar, none) }
  if plain is :unvisited(pointer, _) | :gated(pointer, _) { plain = :non_null(pointer) }

  earlier = @unguarded.get(plain) else @ids.get(plain)
  if earlier is none and plain != node { @unguarded[plain] = id }
  @originals.push(earlier else id)
}

// A load can also stand in for the same one under a narrower guard.
fn Graph.find(self, node: Node) -> NodeId? {
  :load(address, scalar, own_guard) = node else return @ids.get(node)
  var guard = own_guard
  loop {
    if @ids.get(:load(address, scalar, guard)) is some(id) { return id }
    guard = @wider_guard(try guard)
  }
}

fn renumbered(node: Node, ids: [NodeId]) -> Node {
  match node {
    :constant(_) | :register(_, _) => node
    :load(address, scalar, guard) => {
      :load(Address { ..address, base: ids[address.base] }, scalar, guard.map(id => ids[id]))
    }
    :non_null(pointer) => :non_null(ids[pointer])
    :unvisited(pointer, chain) =>
      :unvisited(ids[pointer], Chain { ..chain, first: ids[chain.first] })
    :cursor(list, from) => :cursor(ids[list], from)
    :gated(pointer, gate) => :gated(ids[pointer], ids[gate])
    :binary(operator, left, right) => :binary(operator, ids[left], ids[right])
    :both(left, right) => :both(ids[left], ids[right])
  }
}
