// Sets a point and records what a pass reads, for tests to share.

import snappoint { Frame, Plan, Point, PointId, Recorder, Symbols, Target }

import ./sparse { Service }

pub data Read { address: u64, size: Int, is_granted: Bool }

pub fn as_texts(reads: [Read]) -> List<Text> {
  reads.map(read => {
    "{read.size} at 0x{read.address.hex(1)}{if read.is_granted { "" } else { " (refused)" }}"
  })
}

// The reads that the current test has made, in order, leaving out the first `skipped`.
pub fn reads_made(skipped: Size = 0) -> List<Read> {
  Target.read.calls[skipped..].map(call => {
    Read { address: call.args.address, size: call.args.size, is_granted: call.result == true }
  })
}

pub data Hit { reads: List<Read>, frame: Frame, plan: Plan }

pub fn Hit.read_texts(self) -> List<Text> { as_texts(@reads) }

pub fn Hit.values(self) -> List<Text> { @frame.watches().map(((_, outcome)) => "{outcome}") }

pub fn Hit.later(self, text: Str) -> Text { "{@frame.evaluate(text)}" }

// A plan doesn't count the parts that are tried after a refusal.
pub fn Hit.expect_within_plan(self) {
  expect @frame.size() <= @plan.bytes()
  expect @reads.size <= @plan.reads() or @frame.usage.refused > 0
}

// A recorder with just one point, which can be passed several times.
pub type Probe { recorder: Recorder, id: PointId }

pub fn Probe.new(
  take symbols: Symbols,
  watches: [Text],
  allowance: Size,
  only_if: Str? = none,
) -> Probe {
  var recorder = Recorder(symbols)
  id = recorder.add(0, watches.map(text => text[..]), allowance, only_if: only_if)
  Probe { recorder, id }
}

pub fn Probe.point(self) -> read Point {
  from self

  @recorder.point(@id) else panic("the point is never removed")
}

// For this and `hit`, the caller provides Target.
pub fn Probe.pass(edit self) -> List<Read> {
  before = Target.read.calls.size
  @recorder.pass(0)
  reads_made(skipped: before)
}

pub fn Probe.hit(edit self) -> Hit {
  number = @point().hits + 1
  reads = @pass()
  frame = @point().frame(number) else panic("the pass was skipped")
  Hit { reads, frame, plan: @point().plan }
}

// A new point's first hit.
pub fn hit(service: Service, watches: [Text], allowance: Size = 9, only_if: Str? = none) -> Hit {
  var probe = Probe(service.symbols, watches, allowance, only_if)
  with Target = service { probe.hit() }
}
