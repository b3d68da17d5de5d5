// Compiles watch expressions into minimal memory captures, so that a simulated service can be
// inspected afterward without being held at a breakpoint.

pub module

import ./core/compiler
import ./core/numbers
import ./core/plan
import ./core/point
import ./core/read_log
import ./core/snapshot
import ./core/symbols
import ./core/tape
import ./core/values

// Describing the program.
pub type Symbols = symbols.Symbols
pub type Type = symbols.Type
pub type Record = symbols.Record
pub type Field = symbols.Field
pub type Variable = symbols.Variable
pub type Location = symbols.Location
pub type Scope = symbols.Scope
pub type Instruction = symbols.Instruction
pub type BadSymbol = symbols.BadSymbol
pub type Flaw = symbols.Flaw

// Watching it.
pub type Point = point.Point
pub type FrameLimit = point.FrameLimit
pub type Plan = plan.Plan
pub type BadExpression = compiler.BadExpression

// Looking at what was saved.
pub type Frame = point.Frame
pub type Usage = tape.Usage
pub type Region = snapshot.Region
pub type Outcome = values.Outcome
pub type Value = values.Value
pub type Member = values.Member
pub type Missing = values.Missing
pub type Fault = numbers.Fault

// The simulated program, as it is just before it runs an instruction.
pub port Target {
  // Returns none if there's no such register.
  register(number: u8) readonly -> u64?

  // Appends the bytes at an address to `into`. If any of them can't be read, it appends nothing
  // and returns false. The bytes never run past the end of the address space.
  read(address: u64, size: Size, edit into: List<u8>) readonly -> Bool
    guarded claim into.size == old into.size + if result { size } else { 0 }
}

// A recorder never gives out the same id twice. Use one only with the recorder that it came from.
pub type PointId { number: Int }

const filter_size = 4096

// The snapshot points of one program. They can be added and removed between any two instructions.
pub type Recorder {
  symbols: Frozen<Symbols>,
  points: List<(PointId, Point)> = [],
  // Whether a point's instruction has these low bits, so that most instructions cost one load.
  filter: Box<[Bool; filter_size]> = Box.of([false; filter_size]),
  next_id: Int = 0,
}
  claim every later in 0..@points.size {
    every earlier in 0..later {
      @points[earlier].1.instruction() <= @points[later].1.instruction()
        and @points[earlier].0 != @points[later].0
    }
  }
  claim every entry in @points {
    @filter[bucket(entry.1.instruction())] and entry.0.number < @next_id
  }
  claim every pub method { @next_id >= old @next_id }

pub fn Recorder.new(take symbols: Symbols) -> Recorder { Recorder { symbols: Frozen.of(symbols) } }

// Sets a point, which captures `watches` each time that the program is about to run `instruction`.
// A hit makes at most `reads` reads, which go to the first expressions first. If `keep` is given,
// only that many of the latest frames are kept.
//
// If the condition `only_if` is false, the pass is skipped, and saves nothing. One that's a fault
// or is unavailable counts as true. Its reads come first, and count toward `reads`.
//
// A linked list is planned item by item, at 1 to 2 KB each, as are a slice's picked fields and a
// zero-ended text. So that this can't use up the simulator's memory, a point is refused if they
// need more than `max_items` in all.
pub fn Recorder.add(
  edit self,
  instruction: Instruction,
  watches: [Str],
  reads: Size,
  keep: FrameLimit? = none,
  max_items: Size = 1_000_000,
  only_if: Str? = none,
) -> PointId fails BadExpression {
  claim if succeeds {
    @point(result) is some(new)
      and new.is_new(instruction, reads, keep, only_if)
      and (old self).point(result) is none
      and old @next_id <= result.number < @next_id
  }

  claim every kept in old @points {
    any entry in @points { identical(entry, kept) }
  }

  claim @points.size == old @points.size + Int(succeeds)

  added = point.new(@symbols, instruction, watches, reads, keep, max_items, only_if)
  id = PointId { number: @next_id }
  @next_id += 1
  @points.insert(
    @points.partition_point(((_, each)) => each.instruction() <= instruction),
    (id, added),
  )
  @filter[bucket(instruction)] = true
  id
}

// Returns none if the point has been removed.
pub fn Recorder.point(self, id: PointId) -> read Point? {
  from self
  claim (result is none) == every entry in @points { entry.0 != id }
  claim every entry in @points {
    if entry.0 == id { result is some(found) and identical(found, entry.1) }
  }

  @points[try @find(id)].1
}

// Stops a point, and returns it with its frames.
pub fn Recorder.remove(edit self, id: PointId) -> Point? {
  claim identical(result, (old self).point(id))
  claim identical(@points, (old @points).filter(entry => entry.0 != id))

  (_, removed) = @points.remove(try @find(id))
  vacated = bucket(removed.instruction())
  @filter[vacated] = @points.any(((_, each)) => bucket(each.instruction()) == vacated)
  removed
}

// A simulator calls this just before it runs each instruction, while it provides Target.
pub inline fn Recorder.pass(edit self, instruction: Instruction) uses Target {
  // Every read is made by a hit, and so counts against a point's allowance.
  claim never uses Target except [point.capture]
  claim terminates
  claim never panics except [read_log.too_many_hits]

  // Each of the instruction's points is hit or skipped once, and no other point changes.
  claim @points.size == old @points.size
  claim every index, entry in @points { is_after_pass(entry, (old @points)[index], instruction) }

  if @filter[bucket(instruction)] { @capture_at(instruction) }
}

fn Recorder.capture_at(edit self, instruction: Instruction) {
  first = @points.partition_point(((_, each)) => each.instruction() < instruction)
  for at in first..@points.size {
    invariant every index in 0..at {
      is_after_pass(@points[index], (old @points)[index], instruction)
    }

    invariant every index in at..@points.size { identical(@points[index], (old @points)[index]) }

    if @points[at].1.instruction() != instruction { break }
    point.capture(edit @points[at].1)
  }
}

spec fn is_after_pass(
  entry: (PointId, Point),
  earlier: (PointId, Point),
  instruction: Instruction,
) -> Bool {
  if earlier.1.instruction() != instruction { return identical(entry, earlier) }
  entry.0 == earlier.0 and entry.1.follows(earlier.1)
}

fn Recorder.find(self, id: PointId) -> Int? { @points.find_where(((each, _)) => each == id) }

fn bucket(instruction: Instruction) -> Int { Int(instruction % filter_size) }
