import ../snappoint { Target }
import ./sample { Program }

fn point_for(watches: [Str], keep: FrameLimit? = none) -> Point {
  new(
    Frozen.of(sample.symbols()),
    sample.instruction,
    watches,
    16,
    keep,
    max_items: 100,
    only_if: none,
  )
}

// Each hit finds its own number in `slot`.
fn pass(edit point: Point, times: Int = 1) {
  var program = Program {}
  for _ in 0..times {
    program.bytes.store_le32(0x200, u32(point.hits + 1))
    with Target = program { capture(edit point) }
  }
}

fn shown(frame: Frame, text: Str) -> Text { "{frame.evaluate(text)}" }

test "a frame answers new expressions from the bytes that it has" {
  var point = point_for(["payment->card->holder->risk", "first(history, 2).amount"])
  pass(edit point)
  frame = try point.frame(1)

  expect frame.watches().map(((text, outcome)) => "{text} = {outcome}")
    == ["payment->card->holder->risk = -7", "first(history, 2).amount = [10, -20]"]
  expect frame.size() == 18 + 32
  expect shown(frame, "history->amount + history->next->amount") == "-10"
  expect shown(frame, "payment->card") == "0x400"
  expect frame.evaluate("payment->card->holder->age") == :unavailable(:memory(0x410))
  expect frame.evaluate("score") == :unavailable(:register(2))
  expect frame.evaluate("payment->") fails BadExpression { offset: 9, .. }
}

test "the latest frames are kept, and each has the value from its own hit" {
  keep: FrameLimit? = each(none, 1, 2, 3)
  hits = each(0..9)
  var point = point_for(["slot"], keep)
  pass(edit point, hits)

  kept = min(keep else hits, hits)
  expect point.hits == hits and point.dropped() == hits - kept
  expect point.frames().map(frame => "{frame.hit}: {shown(frame, "slot")}")
    == List.filled_by(kept, index => "{hits - kept + index + 1}: {hits - kept + index + 1}")
  expect point.frame(each(Int.min_value(), hits - kept, hits + 1, Int.max_value())) is none
}

test "a frame that's been looked at is unchanged after its point drops it" {
  var point = point_for(["slot"], keep: 1)
  pass(edit point)
  frame = try point.frame(1)
  pass(edit point, 5)
  expect shown(frame, "slot") == "1"
}

test "a point with nothing to watch still counts its hits" {
  var point = point_for([])
  pass(edit point, 2)
  expect point.frames().map(frame => frame.size()) == [0, 0]
}
