import ./compiler { compile, compile_condition }
import ./evaluator { evaluate }
import ./sample { Program }

data Hit { values: List<Text>, saved: List<(u64, Int)>, usage: Usage }

fn hit(
  watches: [Str],
  program: Program = Program {},
  allowance: Size = 100,
  only_if: Str? = none,
) -> Hit {
  symbols = sample.symbols()
  expressions = watches.map(text => compile(symbols, sample.instruction, text))
  condition = only_if.map(text => compile_condition(symbols, sample.instruction, text))
  plan = Plan.of(symbols, expressions, allowance, condition)

  var capturer = Capturer(plan, allowance), tape = Tape()
  with Target = program { capturer.run(plan, edit tape) }

  (snapshot, usage) = tape.play(0)
  if usage.refused == 0 {
    expect usage.reads <= plan.reads() and tape.bytes.size <= plan.bytes()
  }

  Hit {
    values: expressions.map(expression => "{evaluate(symbols, snapshot, expression)}"),
    saved: snapshot.regions.map(region => (region.address, Int(region.bytes.size))),
    usage,
  }
}

test "a field through two pointers saves the two pointers and the field" {
  found = hit(["payment->card->holder->risk"])
  expect found.values == ["-7"]
  expect found.saved == [(0x318, 8), (0x408, 8), (0x412, 2)]
  expect found.usage == Usage { reads: 3 }
}

test "nothing is read through a null pointer or a bad index" {
  found = hit(["payment->next->amount", "limits[score]"])
  expect found.values == ["<null pointer>", "<index out of bounds>"]
  expect found.saved == [(0x308, 8)] and found.usage == Usage { reads: 1 }
}

test "the right of && or || is only read when it matters" {
  found =
    hit(["score > 0 && payment->amount > 0", "score < 0 || limits[0]", "score < 0 && slot == 2"])
  expect found.values == ["false", "true", "true"]
  expect found.saved == [(0x200, 4)]
}

test "the allowance goes to the first expressions" {
  found = hit(["slot", "first(history, 3).amount", "limits[0]", "score"], allowance: 3)
  expect found.values
    == ["2", "<unavailable: memory at 0x340>", "<unavailable: memory at 0x100>", "-2"]
  expect found.usage == Usage { reads: 3, is_cut_short: true }
}

test "an allowance that's just enough isn't reported as cut short" {
  expect hit(["first(history, 9).amount"], allowance: 4).usage == Usage { reads: 4 }
}

test "a field is still captured when its neighbor can't be read" {
  found = hit(["history->amount", "history->next->amount"], Program { holes: [0x321] })
  expect found.values == ["<unavailable: memory at 0x320>", "-20"]
  expect found.usage == Usage { reads: 5, refused: 2 }
}

test "a missing register or a wild pointer only makes its expression unavailable" {
  found = hit(["score", "payment->amount", "slot"], Program { registers: [0x204, u64.max_value()] })
  expect found.values
    == ["<unavailable: register 2>", "<unavailable: memory at 0xffffffffffffffff>", "2"]
}

fn circular_history() -> Program {
  var program = Program {}
  program.bytes.store_le64(0x368, 0x340)
  program
}

test "a circular list costs one read for each node, and leaves the rest of the allowance" {
  found =
    hit(["first(history, 1000000000).amount", "slot"], circular_history(), allowance: each(5, 100))
  expect found.values == ["[10, -20, 30, <loops back>]", "2"]
  expect found.usage == Usage { reads: 5 }
}

test "a node isn't read again when a circle brings it back as the last item" {
  found = hit(["first(history, 4).amount", "slot"], circular_history(), allowance: 5)
  expect found.values == ["[10, -20, 30, <loops back>]", "2"]
  expect found.usage == Usage { reads: 5 }
}

test "a circle that's longer than the allowance is cut short" {
  allowance: Size = each(0..4)
  found = hit(["first(history, 1000000000).amount"], circular_history(), allowance)
  expect found.values[0].starts_with("<unavailable")
  expect Target.read.calls.size == allowance
  expect found.usage == Usage { reads: allowance, is_cut_short: true }
}

test "a list that's cut short says so, even if one read gave two of its nodes" {
  var program = Program {}
  program.bytes.store_le64(0x308, 0x320)
  found = hit(["first(payment, 9)", "payment[1]", "payment->next[-1]"], program, allowance: 1)
  expect found.values[0] == "<unavailable: memory at 0x340>"
  expect found.usage == Usage { reads: 1, is_cut_short: true }
}

test "pointers that turn out to be equal share their reads" {
  found = hit(["payment->card->holder->risk", "history->card->holder->risk"])
  expect found.values == ["-7", "-7"] and found.usage == Usage { reads: 5 }
}

test "a refused read isn't tried again on each lap of a circular list" {
  program = Program { ..circular_history(), holes: [0x340] }
  found = hit(["first(history, 1000).amount", "slot"], program)
  expect found.values == ["<unavailable: memory at 0x340>", "2"]
  expect found.usage == Usage { reads: 7, refused: 2 }
}

test "a load that && skips doesn't let a later expression's read go first" {
  found = hit(["score > 0 && payment->merchant || slot", "*payment"], allowance: 1)
  expect found.values == ["true", "<unavailable: memory at 0x300>"]
}

test "a load that && skips isn't tried as a part of a refused read" {
  var watches: List<Str> = ["score > 0 && payment->merchant", "*payment"]
  if each(false, true) { watches.reverse() }
  found = hit(watches, Program { holes: [0x300] })
  expect found.saved == [] and found.usage == Usage { reads: 1, refused: 1 }
}

test "the parts of a refused read wait for their own expressions' turns" {
  watches: List<Str> = ["history->next->amount", "history->merchant", "history->amount"]
  found = hit(watches, Program { holes: [0x320] }, allowance: 4)
  expect found.values == ["-20", "<unavailable: memory at 0x330>", "<unavailable: memory at 0x320>"]
}

test "a list that's given by its first node shares its loads with a path from that node" {
  list = each("*history", "&history[0]")
  found = hit(["first({list}, 3).amount", "history->next->next", "slot"], allowance: 5)
  expect found.values == ["[10, -20, 30]", "0x360", "2"]
}

// No two of the sample's pointers to payments are equal, so none of their bytes is read twice.
fn expect_no_byte_read_twice(watches: [Str], program: Program = Program {}, only_if: Str? = none) {
  found = hit(watches, program, only_if: only_if)
  expect not found.values.any(value => value.starts_with("<"))
  expect Target.read.calls.sum(call => Int(call.args.size)) == found.saved.sum(((_, size)) => size)
}

test "a common load is made once, though it has a neighbor under only one of its guards" {
  pointer = each("payment", "history->next")
  guard = each("", "slot && ")
  expect_no_byte_read_twice([
    "score && {pointer}->merchant + {pointer}->flags[0]",
    "{guard}{pointer}->merchant",
  ])
}

table Guarding | text: Str {
  absent       | ""
  first        | "score && "
  second       | "slot && "
  nested       | "score && slot && "
  negated      | "!slot || "
  unmet        | "!score && "
  inside_unmet | "!score && slot && "
}

table Payment | text: Str {
  in_hand     | "(*payment)"
  history     | "(*history)"
  second      | "(*history->next)"
  third       | "history[slot]"
  by_address  | "(*&history[0])"
}

// Each @ is the payment.
table Loads | text: Str {
  amount    | "@.amount"
  merchant  | "@.merchant"
  flag      | "@.flags[1]"
  front     | "!@.amount == !@.next"
  middle    | "@.merchant + @.flags[0]"
  back      | "@.flags[0] + @.flags[1]"
  whole     | "@"
  list      | "first(@, 1).merchant"
  picked    | "slice(&@, slot, 1).merchant"
  by_score  | "slice(&@, -score, 1).next"
}

fn Loads.is_scalar(self) -> Bool { self is not (:whole | :list | :picked | :by_score) }

fn texts_of(drawn: [(Guarding, Payment, Loads)]) -> List<Text> {
  drawn.map(((guarding, payment, loads)) => {
    prefix = if loads.is_scalar() { guarding.text } else { "" }
    "{prefix}{loads.text.replace("@", payment.text)}"
  })
}

test "a common load is made once, whatever its guards and their order" (
  drawn: [(Guarding, Payment, Loads)],
) {
  watches = texts_of(drawn)
  texts = watches.map(text => text[..])
  expect_no_byte_read_twice(texts)

  // Sharing saves just what the expressions would have saved apart.
  expect Set.of(saved_addresses(texts)) == Set.of(texts.flat_map(text => saved_addresses([text])))
}

test "a load that only_if has in common with the watches is made once" (
  tested: [(Guarding, Payment, Loads)],
  watched: [(Guarding, Payment, Loads)],
) {
  operands = texts_of(tested.filter(((_, _, loads)) => loads.is_scalar()))
  only_if = operands.map(text => "!({text}) == ").join("") + "true || true"
  watches = texts_of(watched)
  texts = watches.map(text => text[..])
  expect_no_byte_read_twice(texts, only_if: only_if)
  expect Set.of(saved_addresses(texts, only_if))
    == Set.of(saved_addresses(texts) + saved_addresses([only_if]))
}

// The watches are separated by semicolons.
fn reads_after(only_if: Str, watches: Str, holes: [u64]) -> Text {
  before = Target.read.calls.size
  _ = hit(watches.split(';').list(), Program { holes }, only_if: only_if)
  Target.read.calls[before..]
    .map(call => "{call.args.size} at {call.args.address.hex(1)}")
    .join(", ")
}

test reads_after {
  // What the condition leaves of a read is still read together.
  "payment->amount", "*payment", []                             => "8 at 300, 24 at 308"
  "limits[1]", "limits[0]; limits[1]; limits[2]; limits[3]", [] => "2 at 102, 2 at 100, 4 at 104"
  "limits[0] && limits[1]", "first(limits, 2)", []              => "2 at 100, 2 at 102"
  "limits[0] + limits[1]", "limits[1]", []                      => "4 at 100"
  // A load that it didn't come to splits nothing.
  "score || limits[1]", "limits", []                            => "8 at 100"
  "limits[0] || limits[2]", "limits", []                        => "2 at 100, 6 at 102"
  // The rest waits for the turn of a watch that needs it.
  "limits[0]", "limits[0]; slot; limits[1]", []                 => "2 at 100, 4 at 200, 2 at 102"
  // A refused load isn't asked for again, and doesn't cost its neighbors their bytes.
  "limits[0]", "limits[0]; limits[1]; limits[2]", [0x100]       => "2 at 100, 4 at 102"
  "limits[0]", "limits[0]; limits[1]; limits[2]", [0x102]       => "2 at 100, 4 at 102, 2 at 102, 2 at 104"
  "limits[0] + limits[1]", "limits[1]; limits[2]", [0x100]      => "4 at 100, 2 at 100, 2 at 102, 2 at 104"
  "limits[0]", "limits", [0x107]                                => "2 at 100, 6 at 102"
}

test "pointers that turn out to be equal share a read that the condition began" {
  var watches: List<Str> = ["*payment->card", "*history->card"]
  if each(false, true) { watches.reverse() }
  plain = hit(watches)
  found = hit(watches, allowance: plain.usage.reads + 1, only_if: "payment->card->is_stolen")
  expect found.values == plain.values and not found.usage.is_cut_short
}

fn saved_addresses(watches: [Str], only_if: Str? = none) -> List<u64> {
  hit(watches, only_if: only_if).saved
    .flat_map(((address, size)) => List.filled_by(size, at => address + u64(at)))
}

type Count = Size where it <= 6
type Pick = amount | next | merchant | flags | card

test "no byte of a circular list is read twice, whatever is picked from it" (
  lists: [(Count, Pick?)],
  from_head: [Pick],
) {
  var program = Program {}
  last = each(0..3)
  program.bytes.store_le64(0x328 + 32 * last, u64(0x320 + 32 * each(0..=last)))

  watches = lists.map(
    ((count, pick)) => "first(history, {count})" + (pick.map(name => ".{name}") else "")
  ) + from_head.map(pick => "history->{pick}")
  expect_no_byte_read_twice(watches.map(text => text[..]), program)
}

type Depth = Size where it <= 3

test "a list is whole unless the hit is cut short, whatever its reads are merged with" (
  neighbors: [(Depth, Bool)],
) {
  var program = Program {}
  program.bytes.store_le64(0x308, 0x320)
  var watches: List<Text> = ["first(payment, 9)"]
  for (depth, is_after) in neighbors {
    watches.push("payment{"->next".repeat(depth)}[{if is_after { 1 } else { -1 }}]")
  }

  texts = watches.map(text => text[..])
  found = hit(texts, program, allowance: each(0..=4))
  expect found.usage.is_cut_short or found == hit(texts, program)
}

type Position = Size where it < 3

fn relinked(position: Position, link: u64) -> Program {
  var program = Program {}
  program.bytes.store_le64(0x328 + 32 * position, link)
  program
}

test "a list that has got shorter uses nothing from the hit before" (
  lists: [(Count, Depth, Pick)],
  path: Depth,
  position: Position,
) {
  symbols = sample.symbols()
  watches = lists.map(
    ((count, hops, pick)) => "first(history, {count}){".next".repeat(hops)}.{pick}"
  ) + ["history{".next".repeat(path)}.merchant"]
  plan = Plan.of(symbols, watches.map(text => compile(symbols, sample.instruction, text)), 100)

  var used = Capturer(plan, 100), fresh = Capturer(plan, 100), tape = Tape()
  with Target = Program {} { used.run(plan, edit tape) }
  with Target = relinked(position, each(0, 0x320, 0x9000)) {
    used.run(plan, edit tape)
    fresh.run(plan, edit tape)
  }

  ((found, usage), (expected, expected_usage)) = (tape.play(1), tape.play(2))
  expect found.regions == expected.regions and usage == expected_usage
}

test "pointers that turn out to be equal share the parts of a refused read" {
  program = Program { registers: [0x204, 0x320], holes: [0x340] }
  watches: List<Str> = ["*payment", "payment[1]", "history->amount", "*history", "history[1]"]
  expect hit(watches, program).usage == Usage { reads: 4, refused: 2 }
}
