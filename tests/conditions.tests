import ../snappoint { FrameLimit, Point, Recorder, Target, Usage }
import ./hits { as_texts, reads_made }

fn pass(edit recorder: Recorder, payments: [Payment]) {
  for in_hand in payments {
    with Target = screening(in_hand) { recorder.pass(0) }
  }
}

fn watch(
  watches: [Str],
  only_if: Str,
  payments: [Payment],
  keep: FrameLimit? = none,
  reads: Size = 9,
) -> Point {
  var recorder = Recorder(symbols())
  id = recorder.add(0, watches, reads, keep, only_if: only_if)
  pass(edit recorder, payments)
  recorder.remove(id) else panic("the point was set")
}

// Those of every frame, oldest first.
fn values(point: Point) -> List<Text> {
  point.frames().flat_map(frame => frame.watches().map(((_, outcome)) => "{outcome}"))
}

test "a skipped pass reads just the condition, and a hit's frame has the condition's bytes" {
  point = watch(["p->card->number"], "p->amount > 900", [:b, :a, :b])
  expect point.hits == 1 and point.skipped == 2 and point.frame(2) is none
  expect as_texts(reads_made())
    == ["8 at 0x1020", "8 at 0x1000", "8 at 0x1008", "4 at 0x2000", "8 at 0x1020"]
  expect point.plan.reads() == 3 and point.plan.bytes() == 20

  frame = try point.frame(1)
  expect frame.size() == 20 and frame.usage == Usage { reads: 3 }
  expect values(point) == ["11"]
  expect frame.evaluate("p->amount") == :value(:number(950))
}

test "keep takes no notice of skipped passes" {
  point = watch(["p->amount"], "p->amount > 900", [:a, :b, :c, :b, :b, :b], keep: 1)
  expect point.hits == 2 and point.skipped == 4 and point.dropped() == 1
  expect point.frames().map(frame => frame.hit) == [2] and values(point) == ["999"]
  expect point.plan.reads() == 1 and point.plan.bytes() == 8 and reads_made().size == 6
}

test "a pointer or an integer is true unless it's 0" {
  expect values(watch(["p->amount"], "p->card", [:a, :b, :c])) == ["950", "20"]
  expect values(watch(["p->amount"], "p->amount & 1", [:a, :b, :c])) == ["999"]
}

test "a condition that's always false reads nothing, not even a register" {
  point = watch(["p->amount"], each("false", "0", "null"), [:a, :b, :c])
  expect point.hits == 0 and point.skipped == 3
  expect Target.read never called
  expect Target.register never called
}

test "a condition that's a fault or is unavailable counts as true" {
  condition = "p->card->number == 22"
  point = watch(["p->amount"], condition, [:a, :b, :c, :d])
  expect point.skipped == 1 and values(point) == ["20", "999", "7"]
  expect point.frames().map(frame => "{frame.evaluate(condition)}")
    == ["true", "<null pointer>", "<unavailable: memory at 0x5000>"]
}

test "each point on an instruction has its own condition" {
  var recorder = Recorder(symbols())
  conditions: List<Str?> = ["p->amount > 900", "p->amount < 100", none]
  ids = conditions.map(only_if => recorder.add(0, ["p->amount"], reads: 9, only_if: only_if))
  pass(edit recorder, [:a, :b, :c])

  points = ids.filter_map(id => recorder.remove(id))
  expect points.map(point => values(point).join(" ")) == ["950 999", "20", "950 20 999"]
  expect points.map(point => point.skipped) == [1, 2, 0]
}

test "a bad condition is named, and sets no point" {
  condition = each("*p", "slice(p, 1, 1).amount", "nobody > 1", "p->amount >", "")
  var recorder = Recorder(symbols())
  _ = recorder.add(0, ["p->amount"], reads: 9, only_if: condition) catch error {
    expect error.expression == condition
    pass(edit recorder, [:a])
    expect Target.register never called
    return
  }

  expect false
}

test "the condition's reads come out of the allowance" {
  point = watch(["p->card->number"], "p->amount > 900", [:a], reads: 2)
  expect as_texts(reads_made()) == ["8 at 0x1000", "8 at 0x1008"]
  expect values(point) == ["<unavailable: memory at 0x2000>"]
  expect point.frame(1)?.usage == Usage { reads: 2, is_cut_short: true }
}

test "a pass isn't skipped if the allowance is too small for its condition" {
  point = watch(["p"], "p->card->number == 22", [:a], reads: 1)
  expect values(point) == ["0x1000"]
  expect point.frame(1)?.usage == Usage { reads: 1, is_cut_short: true }
}
