// Checks which reads a hit makes, against the loads that the plain version makes.

import random
import snappoint { Frame, Point, Recorder, Target }

import ./breakpoint { Need, Term, condition, terms }
import ./hits { Hit, Probe, Read }
import ./programs { World }

// With this many, expressions often have loads in common.
type WatchCount = Size where 1 <= it <= 24

fn Read.holds(self, need: Need) -> Bool {
  @address <= need.address and i128(need.address) + need.size <= i128(@address) + @size
}

// A read is only split if it's refused, or would run past the end of the address space.
fn may_have_split(frame: Frame, watches: [Term]) -> Bool {
  frame.usage.refused > 0
    or watches.any(term => term.needs.any(need => i128(need.address) + need.size >= 1 << 64))
}

// One point's hits in several worlds, each with what a breakpoint makes of the random expressions.
// The point watches `leading` ahead of those.
fn random_hits(
  seed: u32,
  count: Int,
  allowance: Size = 1000,
  leading: [Text] = [],
) -> List<(Hit, List<Term>)> {
  var rng = random.new(u64(seed) + (1 << 32))
  layout = programs.layout(edit rng)
  watches = terms(layout.world(edit rng), seed, count)
  var probe = Probe(layout.symbols(), leading + watches.map(term => term.text), allowance)
  List.filled_by(4, _ => {
    world = layout.world(edit rng)
    with Target = world { (probe.hit(), terms(world, seed, count)) }
  })
}

test "a hit makes only needed reads, repeats none, and costs no more than its plan says" (
  seed: u32,
  count: WatchCount,
  allowance: u8,
) {
  for (hit, watches) in random_hits(seed, count, allowance) {
    needs = watches.flat_map(term => term.needs)
    granted = hit.reads.filter(read => read.is_granted)
    expect hit.reads.all(read => needs.any(need => read.holds(need)))
    expect Set.of(hit.reads.map(read => (read.address, read.size))).size == hit.reads.size
    expect hit.frame.usage.refused == hit.reads.size - granted.size
    expect hit.frame.size() <= hit.plan.bytes()
    if not may_have_split(hit.frame, watches) {
      expect hit.reads.size <= hit.plan.reads()
      expect granted.sum(read => read.size) <= hit.plan.bytes()
    }
  }
}

test "reads go to the expressions in the order that they were given" (
  seed: u32,
  count: WatchCount,
) {
  for (hit, watches) in random_hits(seed, count) {
    var turn = 0
    for read in hit.reads {
      wait = watches[turn..].find_where(term => term.needs.any(need => read.holds(need)))
      expect wait is not none
      turn += try wait
    }
  }
}

test "a union's member costs nothing more if its bytes are read under a wider condition" (
  seed: u32,
) {
  var rng = random.new(seed)
  var recorder = Recorder(programs.layout(edit rng).symbols())
  id = recorder.add(0, ["is_armed && cursor->amount && cursor->half"], reads: 9)
  plan = (try recorder.point(id)).plan
  expect plan.reads() == 1 and plan.bytes() == 8
}

type Position = Size where it < programs.node_count
type Stretches = List<(Position, Position)> where it.size <= 4

fn Read.is_inside(self, other: Read) -> Bool {
  other.is_granted and other.holds(Need { address: @address, size: @size })
}

test "slices leave out the later reads that lie inside one of them, and no others" (
  seed: u32,
  count: WatchCount,
  stretches: Stretches,
) {
  slices = stretches.map(((first, length)) => "slice(&pool[{first}], {length}, 9)")
  (alone, without) = (random_hits(seed, 0, leading: slices), random_hits(seed, count))
  for index, (hit, _) in random_hits(seed, count, leading: slices) {
    blocks = alone[index].0.reads
    expect hit.reads
      == blocks + without[index].0.reads.filter(read => {
        not blocks.has(read) and not blocks.any(block => read.is_inside(block))
      })
  }
}

// A new point's first pass, and its reads.
fn pass_once(
  world: World,
  watches: [Text],
  allowance: Size,
  only_if: Str? = none,
) -> (Point, List<Read>) {
  var probe = Probe(world.layout.symbols(), watches, allowance, only_if)
  reads = with Target = world { probe.pass() }
  (probe.point(), reads)
}

test "a pass makes the condition's reads first, and no others if it's skipped" (
  seed: u32,
  count: WatchCount,
) {
  var rng = random.new(u64(seed) + (1 << 32))
  world = programs.layout(edit rng).world(edit rng)
  allowance = Size(if rng.below(2) == 0 { rng.below(9) } else { 200 })
  (only_if, watches) = (condition(world, seed), terms(world, seed, count))
  texts = watches.map(term => term.text)

  (point, reads) = pass_once(world, texts, allowance, only_if.text)
  (_, for_condition) = pass_once(world, [only_if.text], allowance)
  expect reads.size <= allowance and reads.first_items(for_condition.size) == for_condition
  frame = point.frame(1) else {
    expect only_if.is_false() and reads == for_condition
    return
  }

  (plain, plain_reads) = pass_once(world, texts, allowance)
  if for_condition.is_empty() { expect reads == plain_reads }
  if not frame.usage.is_cut_short {
    for index, (_, outcome) in (try plain.frame(1)).watches() {
      expect outcome is :unavailable(_) or frame.evaluate(texts[index]) == outcome
    }
  }

  expect frame.size() <= point.plan.bytes()
  expect reads.size <= point.plan.reads() or may_have_split(frame, watches + [only_if])
}
