import ./compiler { compile }
import ./sample
import ./snapshot { Region }
import ./symbols { Record, Variable }

fn shown(snapshot: Snapshot, text: Str) -> Text {
  symbols = sample.symbols()
  "{evaluate(symbols, snapshot, compile(symbols, sample.instruction, text))}"
}

fn sample_registers() -> Map<u8, u64> {
  Map.of_pairs(List.filled_by(3, number => (u8(number), sample.registers[number])))
}

fn with_everything(text: Str) -> Text {
  shown(Snapshot(sample_registers(), [Region { address: 0, bytes: sample.memory() }]), text)
}

test with_everything {
  "payment->card->holder->risk" => "-7"
  "payment.card.is_stolen"      => "true"
  "score"                       => "-2"
  "payment"                     => "0x300"
  "payment->next"               => "null"
  "*payment"                    => "\{amount: 950, next: null, merchant: 70, flags: [0, 1], card: 0x400}"
  "limits"                      => "[100, 200, 300, 400]"
  "limits[slot]"                => "300"
  "payment[slot].amount"        => "-20"
  "&payment->flags[1]"          => "0x316"
  "*&slot"                      => "2"
  "payment->next->amount"       => "<null pointer>"
  "limits[4]"                   => "<index out of bounds>"
  "limits[score]"               => "<index out of bounds>"
  "payment[0x100].amount"       => "<unavailable: memory at 0x2300>"
}

test "a value is unavailable if one of its bytes is, but padding doesn't count" {
  memory = sample.memory()
  saved = [(0x318, 0x320), (0x408, 0x411), (0x412, 0x414), (0x300, 0x307)]
  regions = saved.map(((from, to)) => Region { address: u64(from), bytes: copy memory[from..to] })
  snapshot = Snapshot(Map.of_pairs([(u8(1), u64(0x300))]), regions)
  expect shown(snapshot, "*payment->card->holder") == "\{age: 41, risk: -7}"
  expect shown(snapshot, "payment->amount") == "<unavailable: memory at 0x300>"
  expect shown(snapshot, "*payment->card") == "<unavailable: memory at 0x400>"
  expect shown(snapshot, "score") == "<unavailable: register 2>"
}

test "operators bind as the README says" {
  expect with_everything("1 + 2 * 3 - 8 / 2 % 3") == "6"
  expect with_everything("10 - 3 - -2") == "9"
  expect with_everything("6 & 3 | 8 == 10") == "true"
  expect with_everything("true || false && false") == "true"
  expect with_everything("payment->amount * score <= -1900") == "true"
  expect with_everything("limits[slot + 1] > limits[slot] != !score") == "true"
}

test "bools are compared as truths, and pointers as addresses" {
  expect with_everything("payment->card->is_stolen == true") == "true"
  expect with_everything("&payment[1] == history") == "true"
  expect with_everything("history[-1].amount") == "950"
}

test "the right of && and || only matters if the left doesn't decide" {
  expect with_everything("payment->next != null && payment->next->amount > 0") == "false"
  expect with_everything("!payment->next || 1 / 0") == "true"
  expect with_everything("payment && 1 / 0") == "<division by zero>"
  expect with_everything("payment[0x100].amount && false") == "<unavailable: memory at 0x2300>"
}

test "a very long chain doesn't use up the stack" {
  expect with_everything("score" + " + 1".repeat(20_000)) == "19998"
  expect with_everything("history" + "->next".repeat(20_000)) == "<null pointer>"
}

test "first gives as many items as there are, up to the count" {
  expect with_everything("first(history, 0).amount") == "[]"
  expect with_everything("first(history, 2).amount") == "[10, -20]"
  expect with_everything("first(history, 9).amount") == "[10, -20, 30]"
  expect with_everything("first(*history->next, 9).flags") == "[[0, 1], [0, 1]]"
  expect with_everything("first(payment->next, 9)") == "[]"
  expect with_everything("first(limits, 0)") == "[]"
  expect with_everything("first(limits, 2)") == "[100, 200]"
  expect with_everything("first(limits, 9)") == "[100, 200, 300, 400]"
}

test "a field can be picked from each item through pointers" {
  expect with_everything("first(history, 2).card->holder->risk") == "[-7, -7]"
  expect with_everything("first(history, 3).card->holder->risk") == "<null pointer>"
}

test "a circular list is shown once, however many items are asked for" {
  var memory = sample.memory()
  memory.store_le64(0x368, 0x340)
  snapshot = Snapshot(Map(), [Region { address: 0, bytes: memory }])
  expect shown(snapshot, "first(history, 3).amount") == "[10, -20, 30]"
  expect shown(snapshot, "first(history, 0xffffffffffffffff).amount")
    == "[10, -20, 30, <loops back>]"
}

test "a list that was only partly saved isn't passed off as a shorter one" {
  snapshot = Snapshot(Map(), [Region { address: 0, bytes: copy sample.memory()[..0x348] }])
  expect shown(snapshot, "first(history, 2).amount") == "[10, -20]"
  expect shown(snapshot, "first(history, 3).amount") == "<unavailable: memory at 0x348>"
}

// Nothing is saved but this many bytes at the variable's address.
fn outcome_for(type: Type, saved: Size) -> Outcome {
  opaque = Record { name: "Opaque", size: 4, fields: [] }
  symbols = Symbols([opaque], [Variable { name: "x", type, location: :address(64) }])
  snapshot = Snapshot(Map(), [Region { address: 64, bytes: List.filled(saved, 0) }])
  evaluate(symbols, snapshot, compile(symbols, 0, "x"))
}

test "records with no fields are unavailable unless they were saved" {
  expect outcome_for(:array(:record("Opaque"), 3), saved: 0) == :unavailable(:memory(64))
  expect "{outcome_for(:array(:record("Opaque"), 2), saved: 8)}" == "[\{}, \{}]"
  expect outcome_for(:array(:record("Opaque"), 1_000_000_000), saved: 8)
    == :unavailable(:memory(72))
}

type Length = u32 where 1 <= it <= 3
type Lengths = List<Length> where it.size <= 3

test "a value with no padding is available just if all of its bytes were saved" (
  lengths: Lengths,
  saved: u8,
) {
  var type = each(Type.u32, Type.record("Opaque")), size = 4
  for length in lengths {
    type = :array(type, length)
    size *= length
  }

  expect (outcome_for(type, saved) is :value(_)) == (saved >= size)
}
