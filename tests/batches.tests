import ../snappoint { BadExpression, Recorder, Target, Value }
import ./hits { Probe, hit }

fn refusal(text: Str) -> Text {
  var recorder = Recorder(symbols())
  _ = recorder.add(0, [text], reads: 9) catch e { return "{e.offset}: {e.message}" }
  "accepted"
}

test refusal {
  "slice(batch.count, 1, 1)"                          => "6: expected a pointer or an array"
  "slice(ring, name, 1)"                              => "12: expected an integer"
  "slice(ring, 1, batch.count)"                       => "15: expected a whole number that fits in a u64"
  "1 + slice(ring, 1, 1)"                             => "4: slice has to begin the expression"
  "slice(batch.items, batch.count, 200000000)"        => "32: the items could take 4 GiB or more"
  "slice(name, batch.count, 0x100000000)"             => "25: the items could take 4 GiB or more"
  "slice(name, batch.count, 0xffffffff)"              => "accepted"
  "slice(batch.items, 3, 200000000)"                  => "accepted"
  "slice(ring, batch.count, 200000000)"               => "accepted"
  "text(batch.items, 4, 4)"                           => "5: expected items that are u8 or i8"
  "text(name, batch.count, 0x100000000)"              => "24: the items could take 4 GiB or more"
  "slice(batch.items, batch.count, 200000000).amount" => "accepted"
  "first(ring, 2).cost"                               => "15: Payment has no field cost"
  "slice(tag, 2, 2).amount"                           => "17: only a record has fields"
  "text(batch.items, 4)"                              => "5: expected items that are u8 or i8"
  "text(name, batch)"                                 => "11: expected a whole number that fits in a u64"
  "text(name, 0xffffffffffffffff)"                    => "accepted"
  "!text(name, 4, 4)"                                 => "1: text has to begin the expression"
}

const whole_batch = "slice(batch.items, batch.count, 100000000)"

test "whole items take one read of exactly their bytes" {
  found = hit(batch(), [whole_batch])
  expect found.plan.reads() == 2 and found.plan.bytes() == 2_400_000_012
  expect found.read_texts() == ["12 at 0x800", "72 at 0x1000"]
  expect found.later("slice(batch.items, batch.count, 1)")
    == `[{amount: 100, card: 0x2000, next: null}, <2 more>]`
  expect found.later("slice(batch.items, batch.count, 0)") == "[<3 more>]"
  expect found.later("slice(batch.items, 4, 10)") == "<unavailable: memory at 0x1048>"
}

test "a refused read loses all of a slice's whole items" {
  found = hit(batch(count: 5), [whole_batch])
  expect found.read_texts() == ["12 at 0x800", "120 at 0x1000 (refused)"]
  expect found.values() == ["<unavailable: memory at 0x1000>"]
}

test "whole items aren't merged with a neighbor, and are read once however often they're watched" {
  found = hit(batch(), ["ring[2].amount", "slice(ring, 2, 2)", "slice(ring, 2, 2)"])
  expect found.read_texts() == ["8 at 0x1030", "48 at 0x1000"] and found.plan.reads() == 2
}

test "a caller can get how many items were left out" {
  expect hit(batch(), ["slice(name, 0xffffffffffffffff, 1)"]).frame.watches()[0].1
    == :value(:slice([:number(0x41)], u64.max_value() - 1))
}

test "a bad length comes before a null pointer, which only matters if an item is wanted" {
  (count, limit, value) = each(
    (0, 2, "[]"),
    (3, 0, "[<3 more>]"),
    (3, 2, "<null pointer>"),
    (-1, 2, "<index out of bounds>"),
    (-1, 0, "<index out of bounds>"),
  )

  found = hit(batch(items: 0, count), ["slice(batch.items, batch.count, {limit})"])
  expect found.values() == [value] and found.read_texts() == ["12 at 0x800"]
}

test "a length may be all that an array holds, and no more" {
  found = hit(batch(), ["slice(tag, 5, 2)", "slice(cards, batch.count, 1)", "slice(tag, 4, 1)"])
  expect found.values() == ["<index out of bounds>", "<index out of bounds>", "[65, <3 more>]"]
  expect found.read_texts() == ["4 at 0x808", "1 at 0x3000"]
}

test "a counted text is one read, and may have zeros in it" {
  found = hit(batch(), ["text(name, 8, 7)"])
  expect found.read_texts() == ["7 at 0x3000"]
  expect found.values() == [`"Acme\x00\"\xe9" <1 more>`]
  expect found.later("text(tag, 4, 2)") == `"Ac" <2 more>`
  expect found.later("text(name, 32)") == `"Acme"`
  expect found.later("text(name, 0, 2)") == `""`
  expect found.later("text(name, 8, 8)") == "<unavailable: memory at 0x3007>"
  expect found.frame.evaluate("text(&name[4], 9, 3)") == :value(:text([0, 0x22, 0xe9], 6))
}

test "only printable ASCII stands for itself" {
  expect "{Value.text([0x0a, 0x1f, 0x20, 0x27, 0x5c, 0x7b, 0x7e, 0x7f, 0xff], 0)}"
    == `"\x0a\x1f '\\{~\x7f\xff"`
}

test "variables can be called slice and text" {
  variables = ["slice", "text"].map(name => {
    Variable { name, type: :array(:i8, 8), location: :address(0x3000) }
  })

  service = Service { ..batch(), symbols: Symbols([], variables) }
  found = hit(service, ["slice[0] + text[1]", "slice(slice, 2, 1)", "text (text, 7, 7)"])
  expect found.values() == ["164", "[65, <1 more>]", `"Acme\x00\"\xe9"`]
}

test "a later read inside a slice costs nothing, whichever pointer led to it" {
  found = hit(
    batch(),
    ["slice(batch.items, batch.count, 10)", "batch.items[2].card->number", "ring[1].amount"],
    allowance: 3,
  )

  expect found.read_texts() == ["12 at 0x800", "72 at 0x1000", "4 at 0x2020"]
  expect found.values()[1..] == ["33", "20"] and not found.frame.usage.is_cut_short
}

test "a read that's only partly inside a slice is made whole" {
  found = hit(batch(), ["text(name, 3, 3)", "text(&name[3], 2, 2)", "text(name, 2, 2)", "tag"])
  expect found.read_texts() == ["3 at 0x3000", "2 at 0x3003", "4 at 0x3000"]
}

test "a slice serves later reads even if an earlier expression made its read" {
  expect hit(batch(), ["tag", "text(name, 4, 4)", "name[1]"]).read_texts() == ["4 at 0x3000"]
}

test "a part of a refused read costs nothing if it's inside a slice" {
  found = hit(batch(), ["slice(&ring[3], 1, 1)", "batch.items[3].next", "batch.items[4].amount"])
  expect found.read_texts()
    == ["24 at 0x1048", "8 at 0x800", "16 at 0x1058 (refused)", "8 at 0x1060 (refused)"]
}

test "a slice doesn't serve the next hit" {
  var recorder = Recorder(symbols())
  id = recorder.add(0, ["slice(batch.items, batch.count, 9)", "ring[2].amount"], reads: 9)
  for count in [3, 2] {
    with Target = batch(count: count) { recorder.pass(0) }
  }

  expect (try recorder.point(id)?.frame(2)).evaluate("ring[2].amount") == :value(:number(5))
}

test "fields can be picked later from whole items" {
  found = hit(batch(), [whole_batch])
  expect found.later("slice(batch.items, batch.count, 10).amount") == "[100, 20, 5]"
  expect found.later("slice(batch.items, batch.count, 2).amount") == "[100, 20, <1 more>]"
  expect found.later("slice(batch.items, batch.count, 0).amount") == "[<3 more>]"
  expect found.later("slice(batch.items, 4, 10).amount") == "<unavailable: memory at 0x1048>"
}

const amounts = "slice(batch.items, batch.count, 2).amount"
const numbers = "slice(batch.items, batch.count, 2).card->number"

test "an item's picked fields that touch are one read" {
  found = hit(batch(), [amounts, numbers])
  expect found.read_texts()
    == ["12 at 0x800", "16 at 0x1000", "16 at 0x1018", "4 at 0x2000", "4 at 0x2010"]
  expect found.values() == ["[100, 20, <1 more>]", "[11, 22, <1 more>]"]
}

test "a slice that's cut short is unavailable, though a smaller limit gives what's there" {
  found = hit(batch(), [amounts, numbers], allowance: 4)
  expect found.frame.usage.is_cut_short
  expect found.values() == ["[100, 20, <1 more>]", "<unavailable: memory at 0x2010>"]
  expect found.later("slice(batch.items, batch.count, 1).card->number") == "[11, <2 more>]"
}

test "a field is only picked as far as its own slice's limit" {
  expect hit(batch(), [amounts, "slice(batch.items, batch.count, 9).card"]).read_texts()
    == ["12 at 0x800", "16 at 0x1000", "16 at 0x1018", "8 at 0x1038"]
}

test "nothing is picked through a null pointer, or past a limit" {
  (items, count, value, reads) = each(
    (0, 0, "[]", 1),
    (0, 3, "<null pointer>", 1),
    (0, -1, "<index out of bounds>", 1),
    (0x1000, 2_000_000_000, "[100, 20, <1999999998 more>]", 3),
  )

  found = hit(batch(items, count), [amounts])
  expect found.values() == [value] and found.reads.size == reads
}

test "fields can be picked from an array, and through items that are pointers" {
  found = hit(batch(), [
    "slice(&ring[1], 2, 9).amount",
    "first(ring, 2).amount",
    "slice(cards, 2, 9)->number",
    "slice(ring, 5, 2)",
  ])

  expect found.values() == ["[20, 5]", "[100, 20]", "[22, 11]", "<index out of bounds>"]
  expect found.frame.size() == 48
}

test "a picked field that a path also needs is loaded once, whichever comes first" {
  var watches: List<Text> = ["*batch.items", amounts, numbers]
  if each(false, true) { watches.reverse() }
  expect hit(batch(), watches).read_texts().sorted()
    == ["12 at 0x800", "16 at 0x1018", "24 at 0x1000", "4 at 0x2000", "4 at 0x2010"]
}

test "picked items count toward max_items, and whole ones don't" {
  var recorder = Recorder(symbols())
  whole: List<Str> = [whole_batch, "text(name, batch.count, 1000)"]
  expect recorder.add(0, whole, reads: 99, max_items: 0) succeeds
  expect recorder.add(0, [amounts, numbers], reads: 99, max_items: 6) succeeds
  expect recorder.add(0, [amounts, numbers], reads: 99, max_items: 5) fails BadExpression { .. }
}

test "nothing past a text's zero is read" {
  found = hit(batch(), ["text(name, 32)"])
  expect found.values() == [`"Acme"`]
  expect found.read_texts() == List.filled_by(5, index => "1 at 0x300{index}")
  expect found.frame.regions().map(region => (region.address, region.bytes.size)) == [(0x3000, 5)]
  expect found.later("text(name, 4)") == `"Acme"...`
  expect found.later("text(tag, 3)") == `"Acm"...`
  expect found.later("text(tag, 4)") == `"Acme"` and found.later("text(tag, 32)") == `"Acme"`
  expect found.later("text(tag, 4, 2)") == `"Ac" <2 more>`
  expect found.later("name[5]") == "<unavailable: memory at 0x3005>"
  expect found.frame.evaluate("text(name, 2)") == :value(:unfinished_text([0x41, 0x63]))
}

test "a text looks no further than its limit, or its array's end" {
  expect hit(batch(), [each("text(name, 4)", "text(tag, 32)")]).frame.size() == 4
}

test "a text that's only partly captured is unavailable" {
  expect hit(batch(), ["text(name, 32)"], allowance: 4).values()
    == ["<unavailable: memory at 0x3004>"]
  found = hit(batch(), ["text(&name[5], 32)"])
  expect found.values() == ["<unavailable: memory at 0x3008>"] and found.reads.size == 4
}

test "a null text is a fault unless the limit is 0" {
  found = hit(batch(name: 0), ["text(name, 1)", "text(name, 0)"])
  expect found.values() == ["<null pointer>", `""...`] and found.reads == []
}

test "a byte that a path needs doesn't lead a text past its zero" {
  found = hit(batch(), ["name[5]", "text(name, 32)"])
  expect found.frame.size() == 6 and found.reads.size == 6
}

test "the bytes of a zero-ended text count toward max_items, as far as a hit could reach" {
  var recorder = Recorder(symbols())
  expect recorder.add(0, ["text(name, 32)"], reads: 99, max_items: 32) succeeds
  expect recorder.add(0, ["text(name, 32)"], reads: 99, max_items: 31) fails BadExpression { .. }
  expect recorder.add(0, ["text(name, 1000000000)"], reads: 9, max_items: 11) succeeds
}

fn planned_reads(watch: Str, only_if: Str?) -> Int {
  p = Variable { name: "p", type: :pointer(:record("Payment")), location: :register(0) }
  n = Variable { name: "n", type: :i32, location: :register(1) }
  name = Variable { name: "name", type: :pointer(:u8), location: :register(2) }
  Probe(Symbols(records(), [p, n, name]), [watch], 100, only_if).point().plan.reads()
}

// These are the counts under "Choosing `reads`" in README.md.
test planned_reads {
  "p", none                      => 0
  "p->amount", none              => 1
  "*p", none                     => 1
  "*p", "p->card"                => 3
  "p->card->number", none        => 2
  "first(p, 10).amount", none    => 19
  "first(p, 10).card", none      => 10
  "slice(p, n, 10)", none        => 1
  "text(name, n, 32)", none      => 1
  "slice(p, n, 10).amount", none => 10
  "text(name, 32)", none         => 32
}
