// Checks lists that have more items than the allowance has reads, since earlier reads gave them.

import random
import snappoint { Recorder, Symbols, Target, Usage, Variable }

import ./batches { batch }
import ./hits { Hit, Probe, hit }
import ./sparse { Service }

const pool = 0x10000
const pool_size = 60

fn payment(index: Int) -> Int { pool + 24 * index }

// The batch is the first `count` payments of the pool. Each links to the next, and has a card
// that's the low bytes of the first one's amount.
fn linked_pool(count: Int) -> Service {
  var service = batch(pool, count)
  for index in 0..pool_size {
    next = if index + 1 < pool_size { payment(index + 1) } else { 0 }
    service.store_words(payment(index), [index + 1, pool, next])
  }

  service
}

// The first hit leaves values behind, which the second mustn't use.
fn second_hit(service: Service, watches: [Text], allowance: Size, only_if: Str? = none) -> Hit {
  var probe = Probe(service.symbols, watches, allowance, only_if)
  with Target = linked_pool(pool_size) { _ = probe.hit() }
  with Target = service { probe.hit() }
}

fn last_value(found: Hit) -> Text { found.values().last() else panic("there are watches") }

fn amounts_to(last: Int) -> Text { List.filled_by(last, index => "{index + 1}").join(", ") }

const whole_batch = "slice(batch.items, batch.count, 100000000)"
const linked_amounts = "first(batch.items, 0xffffffffffffffff).amount"

test "a list's nodes cost nothing inside a slice, however many there are" {
  found = second_hit(linked_pool(pool_size), [whole_batch, linked_amounts], allowance: 2)
  expect last_value(found) == "[{amounts_to(pool_size)}]" and not found.frame.usage.is_cut_short
}

test "a list that leaves a slice pays from there on, and may be cut short" {
  found = second_hit(linked_pool(58), [whole_batch, linked_amounts], allowance: 6)
  expect last_value(found) == "[{amounts_to(pool_size)}]" and not found.frame.usage.is_cut_short
  expect found.read_texts()[2..] == [0, 16, 24, 40].map(at => "8 at 0x{(payment(58) + at).hex(1)}")

  short = second_hit(linked_pool(58), [whole_batch, linked_amounts], allowance: 5)
  expect short.frame.usage.is_cut_short
}

test "a circle inside a slice ends" {
  var service = linked_pool(pool_size)
  service.store_words(payment(49) + 16, [payment(each(0, 1, 30, 49))])
  found = second_hit(service, [whole_batch, linked_amounts, linked_amounts], allowance: 2)
  expect last_value(found) == "[{amounts_to(50)}, <loops back>]"
  expect not found.frame.usage.is_cut_short
}

test "picked items cost nothing inside a slice, and lead to further memory" {
  var service = linked_pool(pool_size)
  service.store_words(payment(59) + 8, [0x2030])
  found = second_hit(
    service,
    [whole_batch, "slice(batch.items, batch.count, 1000000000).card->number"],
    3,
  )
  expect last_value(found) == "[{"1, ".repeat(59)}44]" and not found.frame.usage.is_cut_short
}

// The name is 50 letters and a zero, with more letters after it.
fn with_long_name(take service: Service) -> Service {
  service.store(0x3000, "a".repeat(70))
  service.store(0x3000 + 50, [0])
  service
}

test "a zero-ended text costs nothing inside a counted one, and pays from there on" {
  watches: List<Text> = ["text(name, 48, 48)", "text(name, 0xffffffffffffffff)"]
  found = second_hit(with_long_name(batch()), watches, allowance: 4)
  expect last_value(found) == "\"{"a".repeat(50)}\"" and not found.frame.usage.is_cut_short
  expect found.frame.size() == 51
  expect second_hit(with_long_name(batch()), watches, allowance: 3).frame.usage.is_cut_short
}

test "a long text or slice shares the read of an array that's watched whole" {
  (array, list, value) = each(
    ("tag", "text(tag, 32)", "\"Acme\""),
    ("ring", "first(ring, 9).amount", "[100, 20, 5, 999]"),
    ("ring", "slice(ring, batch.count + 1, 9).amount", "[100, 20, 5, 999]"),
  )

  for watches in [[array, list], [list, array]] {
    allowance = 1 + Int(list.contains("batch"))
    found = second_hit(batch(), watches.map(text => "{text}"), allowance)
    expect "{found.frame.evaluate(list)}" == value and not found.frame.usage.is_cut_short
  }
}

test "a long text shares the pieces of an array that the condition read a byte of" {
  note = Variable { name: "note", type: :array(:u8, 70), location: :address(0x3000) }
  service = Service { ..with_long_name(batch()), symbols: Symbols([], [note]) }
  var watches: List<Text> = ["note", "text(note, 99)"]
  if each(false, true) { watches.reverse() }
  found = hit(service, watches, allowance: 3, only_if: "note[{each(1..9)}]")
  expect found.frame.size() == 70 and found.frame.usage == Usage { reads: 3 }
}

test "a long text doesn't read again the bytes that the condition read together" {
  only_if = List.filled_by(49, index => "name[{index}]").join(" + ")
  found = second_hit(with_long_name(batch()), ["text(name, 99)"], allowance: 3, only_if: only_if)
  expect found.read_texts() == ["49 at 0x3000", "1 at 0x3031", "1 at 0x3032"]
  expect last_value(found) == "\"{"a".repeat(50)}\"" and not found.frame.usage.is_cut_short
}

test "lists with many different counts are refused if their loops would pass max_items" {
  lists = List.filled_by(50, index => "first(batch.items, {1000 + 2 * index})")
  var watches = lists.map(text => text[..]), recorder = Recorder(batches.symbols())
  expect recorder.add(0, watches, reads: 1, max_items: 1000) succeeds
  watches.insert(0, whole_batch)
  expect recorder.add(0, watches, reads: 1, max_items: 1000) fails _
}

// Most of the pool is in the batch. A few links and cards lead elsewhere.
fn any_pool(edit rng: random.Rng) -> Service {
  var service = linked_pool(pool_size - rng.below(8))
  for _ in 0..rng.below(4) {
    target =
      [0, 0x9000, 0x1000, payment(rng.below(pool_size)), payment(pool_size - 1)][rng.below(5)]
    service.store_words(payment(20 + rng.below(40)) + 8 + 8 * rng.below(2), [target])
  }

  service
}

// Each # is a count.
const shapes: List<Text> = [
  "first(batch.items, #)",
  "first(batch.items, #).amount",
  "first(batch.items, #).next",
  "first(batch.items, #).card->number",
  "slice(batch.items, batch.count, #).amount",
  "slice(batch.items, batch.count + 2, #).amount",
  "slice(batch.items, batch.count + 2, #).card->number",
  "slice(batch.items, 61, #).next->amount",
  "text(name, #)",
  "text(&name[3], #)",
  "batch.items->next->amount",
  "ring[0].amount",
]

fn any_watch(edit rng: random.Rng) -> Text {
  shapes[rng.below(shapes.size)].replace(
    "#",
    "{[2, 30, 49, 50, 55, 56, 57, 59, 60, 99][rng.below(10)]}",
  )
}

type WatchCount = Size where 1 <= it <= 4

// With the large allowance, every item is planned one by one.
test "a small allowance changes no read that it can pay for" (seed: u32, count: WatchCount) {
  var rng = random.new(seed)
  service = with_long_name(any_pool(edit rng))
  var watches = List.filled_by(count, _ => any_watch(edit rng))
  watches.insert(if rng.below(8) == 0 { 1 } else { 0 }, whole_batch)
  watches.insert(rng.below(2), "text(name, {44 + rng.below(9)}, 99)")

  only_if: Str? = each(none, "batch.items->next->amount + name[1]")
  ample = second_hit(service, watches, allowance: 500, only_if)
  allowance = if rng.below(2) == 0 { ample.reads.size } else { rng.below(ample.reads.size) }
  found = second_hit(service, watches, allowance, only_if)
  expect found.reads == ample.reads[..allowance]
  expect found.frame.usage.is_cut_short == (allowance < ample.reads.size)
  found.expect_within_plan()
}
