// Checks the rules in NOTES.md against the plain version, on random expressions and memory.

import random
import snappoint { Frame, Outcome, Recorder, Target }

import ./breakpoint { Term, World }

type WatchCount = Size where it <= 6

fn terms(world: World, seed: u32, count: Int) -> List<Term> {
  var rng = random.new(seed)
  List.filled_by(count, _ => world.any_watch(edit rng))
}

// One point is hit in several worlds, and its frames are only looked at after the last.
fn frames_in(worlds: [World], watches: [Term], reads: Size) -> List<Frame> {
  var recorder = Recorder(breakpoint.symbols())
  id = recorder.add(0, watches.map(term => term.text[..]), reads)
  var counted = List<Int>()
  for world in worlds {
    before = Target.read.calls.size
    with Target = world { recorder.pass(0) }
    counted.push(Target.read.calls.size - before)
  }

  frames = recorder.point(id)?.frames() else panic("the point wasn't removed")
  expect frames.map(frame => Int(frame.usage.reads)) == counted
  expect counted.all(count => count <= reads)
  frames
}

fn some_worlds(seed: u32) -> List<World> {
  var rng = random.new(u64(seed) + (1 << 32))
  List.filled_by(4, _ => breakpoint.world(edit rng))
}

fn addresses(needs: [(u64, Int)]) -> Set<u64> {
  Set.of(needs.flat_map(((address, size)) => List.filled_by(size, at => address +% u64(at))))
}

fn saved_in(frame: Frame) -> Set<u64> {
  addresses(frame.regions().map(region => (region.address, Int(region.bytes.size))))
}

// Returns none if not even a breakpoint could have read the bytes.
fn at_breakpoint(term: Term) -> Outcome? {
  match term.trouble {
    none => :value(term.value)
    some(:fault(fault)) => :fault(fault)
    some(:unreadable) => none
  }
}

fn shown(outcome: Outcome) -> Outcome? {
  if outcome is :unavailable(_) { none } else { outcome }
}

test "a watch gives what a breakpoint would have, from just its bytes" (
  seed: u32,
  count: WatchCount,
) {
  worlds = some_worlds(seed)
  for hit, frame in frames_in(worlds, terms(worlds[0], seed, count), reads: 150) {
    world = worlds[hit]
    watches = terms(world, seed, count)
    expect not frame.usage.is_cut_short
    expect frame.watches().map(((text, outcome)) => (text, shown(outcome)))
      == watches.map(term => (term.text, at_breakpoint(term)))

    // Of a load that can't be made, a frame may have a part that's a load under && or || as well.
    needs = watches.flat_map(term => term.needs)
    readable = needs.filter(((address, size)) => world.bytes_at(address, size) is not none)
    expect saved_in(frame).has_all(addresses(readable))
      and addresses(needs).has_all(saved_in(frame))
    for region in frame.regions() {
      expect world.bytes_at(region.address, region.bytes.size) == region.bytes[..]
    }
  }
}

test "a small allowance is kept to, and never gives a wrong answer" (seed: u32, count: WatchCount) {
  worlds = some_worlds(seed)
  reads = Size(seed % 9)
  for hit, frame in frames_in(worlds, terms(worlds[0], seed, count), reads) {
    if frame.usage.is_cut_short { expect frame.usage.reads == reads }
    for term in terms(worlds[hit], seed, count) {
      answer = shown(frame.evaluate(term.text))
      expect answer == at_breakpoint(term) or (answer is none and frame.usage.is_cut_short)
    }
  }
}

test "a new expression is right if its bytes were saved, and otherwise unavailable" (seed: u32) {
  worlds = some_worlds(seed)
  watches = terms(worlds[0], seed, 5) + [Term { text: "&local" }, Term { text: "cursor && index" }]
  for hit, frame in frames_in(worlds, watches, reads: 12) {
    saved = saved_in(frame)
    for term in terms(worlds[hit], ~seed, 10) {
      answer = shown(frame.evaluate(term.text))
      if saved.has_all(addresses(term.needs)) {
        expect answer == at_breakpoint(term)
      } else {
        // A fault may be certain before the missing bytes are reached.
        expect answer is none or (answer is some(:fault(_)) and answer == at_breakpoint(term))
      }
    }
  }
}
