import ../snappoint { BadExpression, Recorder, Target }

data Hit { reads: List<Text>, values: List<Text>, is_cut_short: Bool = false }

fn hit(watches: [Str], allowance: Size) -> Hit {
  var recorder = Recorder(symbols())
  id = recorder.add(0, watches, allowance)
  with Target = two_payments() { recorder.pass(0) }

  frame = recorder.point(id)?.frame(1) else panic("the point was hit")
  Hit {
    reads: Target.read.calls.map(call => {
      refusal = if call.result == true { "" } else { " (refused)" }
      "{call.args.size} at 0x{call.args.address.hex(1)}{refusal}"
    }),
    values: frame.watches().map(((_, outcome)) => "{outcome}"),
    is_cut_short: frame.usage.is_cut_short,
  }
}

const whole = `{amount: 100, next: 0x2000}`
const lost = "<unavailable: memory at 0x1010>"

test "after a refused merge, a field isn't read again if its record was granted" {
  expect hit(["*p", "p->amount", "p[1].amount", "count"], 4) == Hit {
    reads: ["24 at 0x1000 (refused)", "16 at 0x1000", "8 at 0x1010 (refused)", "4 at 0x800"],
    values: [whole, "100", lost, "7"],
  }
}

test "a pointer in a record that was granted is followed without being read again" {
  expect hit(["*p", "p->next->amount", "p[1].amount"], 4) == Hit {
    reads: ["24 at 0x1000 (refused)", "16 at 0x1000", "8 at 0x2000", "8 at 0x1010 (refused)"],
    values: [whole, "20", lost],
  }
}

test "a record isn't read again if each of its fields was granted" {
  expect hit(["p->amount", "p->next", "*p", "p[1].amount"], 9) == Hit {
    reads: ["24 at 0x1000 (refused)", "8 at 0x1000", "8 at 0x1008", "8 at 0x1010 (refused)"],
    values: ["100", "0x2000", whole, lost],
  }
}

test "a part that needs no read doesn't cut a hit short, though the allowance is used up" {
  expect hit(["*p", "p[1].amount", "p->amount"], 3) == Hit {
    reads: ["24 at 0x1000 (refused)", "16 at 0x1000", "8 at 0x1010 (refused)"],
    values: [whole, lost, "100"],
  }
}

test "a part with a byte that's still missing is tried whole" {
  expect hit(["p->amount", "*p", "p[1].amount"], 9).reads
    == ["24 at 0x1000 (refused)", "8 at 0x1000", "16 at 0x1000", "8 at 0x1010 (refused)"]
}

test "a leading zero is refused, both in a watch and in a later expression" {
  var recorder = Recorder(symbols())
  id = recorder.add(0, ["0", "100", "0x010"], reads: 0)
  with Target = two_payments() { recorder.pass(0) }
  frame = try recorder.point(id)?.frame(1)
  expect frame.watches().map(((_, outcome)) => "{outcome}") == ["0", "100", "16"]

  (text, at) = each(("count & 0644", 8), ("00", 0), ("first(p, 02)", 9))
  message = "a decimal number can't have a leading zero"
  refusal = BadExpression { expression: text, offset: at, message }
  expect refusal_of(() => { _ = recorder.add(0, [text], reads: 9) }) == refusal
  expect refusal_of(() => { _ = frame.evaluate(text) }) == refusal
}

fn refusal_of(call: fn() fails BadExpression) -> BadExpression? {
  call() catch error { return error }
  none
}
