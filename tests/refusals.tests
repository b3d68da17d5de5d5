// Compares the reads that follow a refused merge with a plain version, which tracks every byte.

import snappoint { Recorder, Symbols, Target, Type, Variable }

// Variables are packed into a few bytes, so that they overlap in every way.
type Address = u64 where it <= 12
type Length = u32 where 1 <= it <= 10
type Watch = bytes(Address, Length) | through_pointer(Address)
type Watches = List<Watch> where it.size <= 12

data Span { address: u64, size: Int }

fn Span.addresses(self) -> List<u64> { List.filled_by(@size, at => @address + u64(at)) }

fn Span.bytes(self) -> List<u8> { @addresses().map(address => u8.wrap(address + 1)) }

fn Watch.span(self) -> Span {
  match self {
    :bytes(address, size) => Span { address, size }
    :through_pointer(address) => Span { address, size: 8 }
  }
}

// It refuses any read of the byte at `hole`, and any that's longer than `longest`.
data Program { hole: Address?, longest: Length }

fn Program.grants(self, span: Span) -> Bool {
  span.size <= @longest and not span.addresses().any(address => address == @hole)
}

Program is Target {
  fn register(self, _number: u8) -> u64? { none }

  fn read(self, address: u64, size: Size, edit into: List<u8>) -> Bool {
    span = Span { address, size }
    if @grants(span) { into.extend(span.bytes()) }
    @grants(span)
  }
}

// Widens the span until no other touches it.
fn merged_around(span: Span, others: [Span]) -> Span {
  var low = span.address, high = low + u64(span.size)
  for _ in others {
    for other in others {
      end = other.address + u64(other.size)
      if other.address <= high and low <= end {
        (low, high) = (min(low, other.address), max(high, end))
      }
    }
  }

  Span { address: low, size: Int(high - low) }
}

data PlainHit {
  program: Program,
  allowance: Size,
  reads: List<Span> = [],
  granted: Set<u64> = Set(),
  is_cut_short: Bool = false,
}

fn PlainHit.has(self, span: Span) -> Bool { span.addresses().all(address => @granted.has(address)) }

fn PlainHit.need(edit self, span: Span) {
  if @has(span) or @reads.has(span) { return }
  if @reads.size == @allowance {
    @is_cut_short = true
    return
  }

  @reads.push(span)
  if @program.grants(span) { @granted.extend(span.addresses()) }
}

fn plain_hit(watches: [Watch], program: Program, allowance: Size) -> PlainHit {
  var hit = PlainHit { program, allowance }
  spans = watches.map(watch => watch.span())
  for watch in Set.of(watches) {
    span = watch.span()
    hit.need(merged_around(span, spans))
    hit.need(span)
    if watch is :through_pointer(_) and hit.has(span) {
      hit.need(Span { address: span.bytes().load_le64(0), size: 1 })
    }
  }

  hit
}

fn expect_plain_reads(watches: [Watch], program: Program, allowance: Size) {
  var variables = List<Variable>(), texts = List<Text>()
  for index, watch in watches {
    name = "v{index}"
    (type, text) = match watch {
      :bytes(_, length) => (Type.array(:u8, length), name)
      :through_pointer(_) => (Type.pointer(:u8), "*{name}")
    }

    variables.push(Variable { name, type, location: :address(watch.span().address) })
    texts.push(text)
  }

  var recorder = Recorder(Symbols([], variables))
  id = recorder.add(0, texts.map(text => text[..]), allowance)
  with Target = program { recorder.pass(0) }

  plain = plain_hit(watches, program, allowance)
  expect Target.read.calls.map(call => Span { address: call.args.address, size: call.args.size })
    == plain.reads
  expect recorder.point(id)?.frame(1)?.usage.is_cut_short == plain.is_cut_short
}

test "a part is read just if one of its bytes is missing, and is followed if none is" (
  watches: Watches,
  program: Program,
) {
  expect_plain_reads(watches, program, each(2, 3, 5, 100))
}

test "a pointer is put together from the parts that were granted, even if it's the merged read" {
  watches: List<Watch> = [:bytes(3, each(5, 6)), :bytes(0, 4), :through_pointer(0)]
  expect_plain_reads(watches, Program { hole: none, longest: 6 }, 4)
  expect Target.read.calls.last()?.args.address == 0x0807_0605_0403_0201
}
