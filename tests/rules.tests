// Checks the rules in NOTES.md against the plain version, on random layouts, expressions and
// memory.

import random
import snappoint { Frame, Instruction, Outcome, Point, PointId, Recorder, Target }

import ./breakpoint { Need, Term, condition, terms }
import ./programs { World }

type WatchCount = Size where it <= 6

// One point is hit in several worlds, and its frames are only looked at after the last.
fn frames_in(worlds: [World], watches: [Term], reads: Size) -> List<Frame> {
  var recorder = Recorder(worlds[0].layout.symbols())
  id = recorder.add(0, watches.map(term => term.text[..]), reads)
  var counted = List<Int>()
  for world in worlds {
    before = Target.read.calls.size
    with Target = world { recorder.pass(0) }
    counted.push(Target.read.calls.size - before)
  }

  frames = recorder.point(id)?.frames() else panic("the point wasn't removed")
  expect frames.map(frame => Int(frame.usage.reads)) == counted
  expect counted.all(count => count <= reads)
  frames
}

fn some_worlds(seed: u32) -> List<World> {
  var rng = random.new(u64(seed) + (1 << 32))
  layout = programs.layout(edit rng)
  List.filled_by(4, _ => layout.world(edit rng))
}

fn addresses(needs: [Need]) -> Set<u64> {
  Set.of(needs.flat_map(need => List.filled_by(need.size, at => need.address +% u64(at))))
}

fn saved_in(frame: Frame) -> Set<u64> {
  addresses(frame.regions()
    .map(region => Need { address: region.address, size: region.bytes.size }))
}

// What a breakpoint would see if it could read only what the frame has.
fn as_saved(world: World, frame: Frame, only_if: Term? = none) -> World {
  var texts = frame.watches().map(((text, _)) => text)
  if only_if is some(term) { texts.push(term.text) }
  world.with_only(saved_in(frame), texts)
}

// Returns none if not even a breakpoint could have read the bytes.
fn at_breakpoint(term: Term) -> Outcome? { shown(term.outcome()) }

fn shown(outcome: Outcome) -> Outcome? {
  if outcome is :unavailable(_) { none } else { outcome }
}

// A need is read in pieces around the condition's loads, so a frame may have one piece though
// another can't be read. The plain version can't tell which needs went through the same pointer.
fn saved_pieces(frame: Frame, needs: [Need], loads: [Need]) -> List<Need> {
  edges =
    Set.of(loads.map(load => load.address) + loads.map(load => load.address +% u64(load.size)))
  var pieces = List<Need>()
  for need in needs {
    cuts =
      edges.map(edge => edge -% need.address).filter(at => 0 < at < need.size).map(at => Int(at))
    var from = 0
    for to in cuts.sorted() + [need.size] {
      pieces.push(Need { address: need.address +% u64(from), size: to - from })
      from = to
    }
  }

  pieces.filter(piece => frame.regions().any(region => {
    i128(piece.address -% region.address) + piece.size <= region.bytes.size
  }))
}

fn expect_as_at_breakpoint(
  frame: Frame,
  world: World,
  seed: u32,
  count: Int,
  only_if: Term? = none,
) {
  watches = terms(world, seed, count)
  expect not frame.usage.is_cut_short
  expect frame.watches()
    == terms(as_saved(world, frame, only_if), seed, count).map(term => (term.text, term.outcome()))

  // A hit reads a record whole, so it may lose one whose padding can't be read.
  for index, (_, outcome) in frame.watches() {
    if not (watches[index].is_piecemeal and outcome is :unavailable(_)) {
      expect shown(outcome) == at_breakpoint(watches[index])
    }
  }

  var needs = watches.flat_map(term => term.needs)
  if only_if is some(term) {
    expect frame.evaluate(term.text) == term.outcome()
    needs += saved_pieces(frame, needs, term.needs) + term.needs
  }

  readable = needs.filter(need => world.bytes_at(need.address, need.size) is not none)
  expect saved_in(frame) == addresses(readable)
  for region in frame.regions() {
    expect world.bytes_at(region.address, region.bytes.size) == region.bytes
  }
}

test "a watch gives what a breakpoint would have, from just its bytes" (
  seed: u32,
  count: WatchCount,
) {
  worlds = some_worlds(seed)
  for hit, frame in frames_in(worlds, terms(worlds[0], seed, count), reads: 150) {
    expect_as_at_breakpoint(frame, worlds[hit], seed, count)
  }
}

test "a small allowance is kept to, and never gives a wrong answer" (seed: u32, count: WatchCount) {
  worlds = some_worlds(seed)
  reads = Size(seed % 9)
  for hit, frame in frames_in(worlds, terms(worlds[0], seed, count), reads) {
    if frame.usage.is_cut_short { expect frame.usage.reads == reads }
    for term in terms(worlds[hit], seed, count) {
      answer = shown(frame.evaluate(term.text))
      may_be_lost = frame.usage.is_cut_short or term.is_piecemeal
      expect answer == at_breakpoint(term) or (answer is none and may_be_lost)
    }
  }
}

test "a new expression is right if its bytes were saved, and otherwise unavailable" (seed: u32) {
  worlds = some_worlds(seed)
  var watches = terms(worlds[0], seed, 5)
  if seed % 2 == 0 {
    watches += ["&local", "cursor && index && is_armed"].map(text => Term { text })
  }

  for hit, frame in frames_in(worlds, watches, reads: 12) {
    truths = terms(worlds[hit], ~seed, 10)
    for index, term in terms(as_saved(worlds[hit], frame), ~seed, 10) {
      answer = frame.evaluate(term.text)
      expect (term.text, answer) == (term.text, term.outcome())
      expect answer is :unavailable(_) or answer == truths[index].outcome()
    }
  }
}

// Three of these have the same low bits.
table Spot | instruction: Instruction {
  low      | 4095
  next     | 4096
  high     | 8191
  last     | u64.max_value()
}

type Keep = Size where 1 <= it <= 3
type Passes = Size where 1 <= it <= 4
type Action = add(Spot, u32, Keep?, Bool) | remove(u8) | pass(Spot, Passes)
type Actions = List<Action> where it.size <= 24

// The plain version of a point, which keeps the whole world at each of its hits.
data PlainPoint {
  id: PointId,
  spot: Spot,
  seed: u32,
  keep: Keep?,
  has_condition: Bool,
  seen: List<World> = [],
  skipped: Int = 0,
}

fn PlainPoint.condition(self, world: World) -> Term? {
  if @has_condition { condition(world, @seed) } else { none }
}

const watches_each = 2

fn expect_same_frames(point: Point, plain: PlainPoint) {
  hits = plain.seen.size
  dropped = max(0, hits - (plain.keep else hits))
  expect point.hits == hits and point.dropped() == dropped and point.skipped == plain.skipped
  expect point.frame(dropped) is none and point.frame(hits + 1) is none
  expect point.frames().map(frame => Int(frame.hit))
    == List.filled_by(hits - dropped, index => dropped + 1 + index)
  for frame in point.frames() {
    world = plain.seen[frame.hit - 1]
    expect_as_at_breakpoint(frame, world, plain.seed, watches_each, plain.condition(world))
  }
}

test "points that come and go each keep the latest of their own hits" (
  seed: u32,
  actions: Actions,
) {
  expect_same_points(seed, actions)
}

test "a pass is skipped just when a breakpoint would find its condition false" (
  seed: u32,
  keep: Keep?,
) {
  expect_same_points(seed, [:add(:low, seed, keep, true), :pass(:low, 4), :pass(:low, 4)])
}

fn expect_same_points(seed: u32, actions: [Action]) {
  var rng = random.new(seed), plains = List<PlainPoint>()
  layout = programs.layout(edit rng)
  var recorder = Recorder(layout.symbols())
  for action in actions {
    match action {
      :add(spot, own_seed, keep, has_condition) => {
        world = layout.world(edit rng)
        (watches, drawn) = (terms(world, own_seed, watches_each), condition(world, own_seed))
        only_if = if has_condition { drawn.text[..] } else { none }
        texts = watches.map(term => term.text[..])
        id = recorder.add(spot.instruction, texts, reads: 150, keep, only_if: only_if)
        plains.push(PlainPoint { id, spot, seed: own_seed, keep, has_condition })
      }
      :remove(choice) => if not plains.is_empty() {
        plain = plains.remove(choice % plains.size)
        expect_same_frames(recorder.remove(plain.id) else panic("the point is set"), plain)
        expect recorder.point(plain.id) is none
      }
      :pass(spot, times) => for _ in 0..times {
        world = layout.world(edit rng)
        with Target = world { recorder.pass(spot.instruction) }
        for edit plain in plains {
          if plain.spot != spot { continue }
          is_skipped = plain.condition(world)?.is_false() else false
          if is_skipped { plain.skipped += 1 } else { plain.seen.push(world) }
        }
      }
    }
  }

  for plain in plains {
    expect_same_frames(recorder.point(plain.id) else panic("the point is set"), plain)
  }
}
