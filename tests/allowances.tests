// Checks that an allowance which covers a hit's reads gives all that an ample one does.

import random
import snappoint { Field, Record, Symbols, Type, Usage, Variable }

import ./hits { Hit }
import ./sparse { Service }

data Case { service: Service, watches: List<Text>, only_if: Text? = none }

fn Case.hit(self, allowance: Size) -> Hit {
  found = hits.hit(@service, @watches, allowance, @only_if)
  found.expect_within_plan()
  found
}

fn field(name: Str, offset: u32, take type: Type) -> Field { Field { name, offset, type } }

fn pointer_to(record: Str) -> Type { :pointer(:record(record)) }

fn global(name: Str, address: u64, take type: Type) -> Variable {
  Variable { name, type, location: :address(address) }
}

fn in_register(name: Str, number: u8, take type: Type) -> Variable {
  Variable { name, type, location: :register(number) }
}

fn numbers(first: Int, last: Int) -> Text {
  "[{List.filled_by(last - first + 1, index => "{first + index}").join(", ")}]"
}

// `p` and `q` point to the same merchant.
fn merchant_case(take watches: List<Text>, take only_if: Text? = none) -> Case {
  merchant = Record { name: "Merchant", size: 32, fields: [field("name", 0, :array(:u8, 32))] }
  symbols = Symbols(
    [merchant],
    [
      in_register("p", 0, pointer_to("Merchant")),
      in_register("q", 1, pointer_to("Merchant")),
      global("count", 0x1000, :u32),
    ],
  )

  var service = Service { symbols, registers: [0x1008, 0x1008] }
  service.store_32(0x1000, 7)
  service.store_words(0x1008, [0; 4])
  service.store(0x1008, "Acme Hardware and Garden")
  Case { service, watches, only_if }
}

test "a text isn't read again after its record was granted as a part of a refused read" {
  found = merchant_case(["*p", "text(p->name, 32)", "p[1]", "count"]).hit(each(4..40))
  expect found.read_texts()
    == ["64 at 0x1008 (refused)", "32 at 0x1008", "32 at 0x1028 (refused)", "4 at 0x1000"]
  expect found.values()[1] == "\"Acme Hardware and Garden\""
  expect found.values()[3] == "7" and not found.frame.usage.is_cut_short
}

test "picked fields aren't read again after their array was granted as a part of a refused read" {
  fields = [field("amount", 0, :i64), field("next", 8, pointer_to("Payment"))]
  symbols = Symbols(
    [Record { name: "Payment", size: 16, fields, link: "next" }],
    [
      global("ring", 0x2000, :array(:record("Payment"), 24)),
      global("bad", 0x1ffc, :u32),
      global("count", 0x1000, :u32),
    ],
  )

  var service = Service { symbols }
  service.store_32(0x1000, 7)
  for index in 0..24 { service.store_words(0x2000 + 16 * index, [index + 1, 0]) }

  watches: List<Text> = ["ring", "first(ring, 99).amount", "bad", "count"]
  found = Case { service, watches }.hit(each(4..30))
  expect found.read_texts()
    == ["388 at 0x1ffc (refused)", "384 at 0x2000", "4 at 0x1ffc (refused)", "4 at 0x1000"]
  expect found.values()[1] == numbers(1, 24)
  expect found.values()[3] == "7" and not found.frame.usage.is_cut_short
}

test "a text isn't read again after its record was got in pieces, through another pointer" {
  found = merchant_case(["*p", "*q", "text(q->name, 32)", "count"], "p->name[0]").hit(each(3..40))
  expect found.read_texts() == ["1 at 0x1008", "31 at 0x1009", "4 at 0x1000"]
  expect found.values()[2] == "\"Acme Hardware and Garden\""
  expect found.values()[3] == "7" and not found.frame.usage.is_cut_short
}

test "a link that two lists share is read once, though they begin a node apart" {
  node = pointer_to("Node")
  fields = [field("v", 0, :i64), field("next", 8, node), field("w", 16, :i64)]
  symbols = Symbols(
    [Record { name: "Node", size: 24, fields, link: "next" }],
    [in_register("pool", 0, node), in_register("h", 1, node), in_register("n", 2, :i32)],
  )

  var service = Service { symbols, registers: [0x1000, 0x1000, 10] }
  for index in 0..12 {
    address = 0x1000 + 24 * index
    service.store_words(address, [
      index + 1,
      if index < 11 { address + 24 } else { 0 },
      index + 101,
    ])
  }

  watches: List<Text> = ["slice(pool, n, 100)", "first(h, 100).v", "first(h->next, 100).w"]
  found = Case { service, watches }.hit(each(3..15))
  expect found.read_texts() == ["240 at 0x1000", "24 at 0x10f0", "24 at 0x1108"]
  expect found.values()[1..] == [numbers(1, 12), numbers(102, 112)]
    and not found.frame.usage.is_cut_short
}

// No byte of a node's address is 0, so a text can run through the nodes.
const pool = 0x0101_0101_0101_0101
const node_count = 48

fn node_at(index: Int) -> Int { pool + 32 * index }

// As in a union, the pool's bytes can be seen in several ways.
fn pool_symbols() -> Symbols {
  node = pointer_to("Node")
  records = [
    Record {
      name: "Node",
      size: 32,
      link: "next",
      fields: [
        field("v", 0, :i64),
        field("next", 8, node),
        field("w", 16, :i64),
        field("tag", 16, :u8),
        field("other", 24, node),
        field("before", 0, node),
      ],
    },
    Record { name: "Triple", size: 24, fields: [field("a", 0, :i64), field("b", 8, :i64)] },
    Record {
      name: "Pool",
      size: 32 * node_count,
      fields: [
        field("nodes", 0, :array(:record("Node"), node_count)),
        field("triples", 0, :array(:record("Triple"), 64)),
        field("bytes", 0, :array(:u8, 32 * node_count)),
        field("tail", 32 * 40 + 2, :array(:u8, 70)),
      ],
    },
  ]

  Symbols(records, [
    global("pool", pool, :record("Pool")),
    in_register("p", 0, pointer_to("Pool")),
    in_register("q", 1, pointer_to("Pool")),
    in_register("h", 2, node),
    in_register("n", 3, :i32),
  ])
}

// The nodes are linked in order. Near the node `edge`, a few links lead elsewhere, and a few bytes
// can't be read.
fn any_pool(edit rng: random.Rng, edge: Int) -> Service {
  var service = Service {
    symbols: pool_symbols(),
    registers: [pool, pool, pool, u64(edge + rng.below(5))],
  }

  for index in 0..node_count {
    service.store_words(node_at(index), [node_at(index), node_at(index + 1), pool, node_at(index)])
  }

  for _ in 0..rng.below(3) {
    target = [0, 0x9000, node_at(rng.below(node_count))][rng.below(3)]
    service.store_words(node_at(edge - 1) + 8 * rng.below(20), [target])
  }

  for _ in 0..rng.below(3) {
    _ = service.memory.swap_remove(u64(node_at(edge) + rng.below([8, 128][rng.below(2)])))
  }

  service
}

test "a plan allows for a long list's item that the condition cuts into pieces" {
  var service = Service { symbols: pool_symbols() }
  service.store(pool, List.filled(32 * node_count, u8(1)))
  watches: List<Text> = ["first(pool.nodes, 39)", "first(pool.nodes, 40).v"]
  case = Case { service, watches, only_if: "pool.bytes[1249] + pool.bytes[1252]" }

  expect case.hit(each(6..40)).frame.usage == Usage { reads: 6 }
}

// In each of these, $ is the pool, and # and % are a node's index and a byte's, near the edge.
// These come first, and give what's before the edge in few reads.
const openings: List<Text> = [
  "slice($.nodes, #, 99)",
  "slice($.nodes, #, 99)",
  "first($.nodes, #)",
  "first($.bytes, %); first($.bytes, %)",
  "first($.nodes, #); $",
]

const others: List<Text> = [
  "first($.nodes, #).v",
  "first($.nodes, #).v; first($.nodes, #).next",
  "first($.nodes, #).other->v",
  "first($.nodes, #).other->w; first($.nodes, #).other->other->v",
  "slice($.nodes, n, #).next; slice($.nodes, n, 99).w",
  "slice($.nodes, n, 99).tag; slice($.nodes, n, 99).next",
  "slice($.nodes, n, 99).other->w",
  "slice(&$.nodes[0], n, #).other",
  "slice(&$.nodes[1], n, #).v",
  "slice(&$.nodes[0], n, #).other; slice(&$.nodes[1], n, #).v",
  "slice(&$.nodes[#], 2, 2).v; slice(&$.nodes[#], 2, 2).next",
  "first($.triples, 56).a; first($.triples, 56).b",
  "text(&$.bytes[% - 60], 66)",
  "text(&$.bytes[%], 3)",
  "first($.nodes, #)",
  "first($.bytes, %)",
  "slice(&$.nodes[#], 2, 2)",
  "$.tail",
  "$.nodes[#]",
  "*$.nodes[#].other",
  "$.bytes[%] + $.bytes[%]",
  "n && $.bytes[%] + $.bytes[%] + $.bytes[%]",
  "n && $.nodes[#].v + $.nodes[#].w + $.nodes[#].next->tag + $.nodes[#].other->w",
  "n && $.nodes[41].other->w + $.nodes[41].other->other->v",
]

const heads: List<Text> = ["h", "h->next", "h->next->next", "$.nodes[0]", "$.nodes[0].next"]

const picks: List<Text> = [
  "", ".v", ".w", ".next", ".next->v", ".next->next->w", ".other->w", ".other->other",
  ".before->tag", ".next->other->next",
]

// Each is true.
const conditions: List<Text> = [
  "$.bytes[0]",
  "$.bytes[%] + $.bytes[%] || 1",
  "$.bytes[%] || $.bytes[%] || 1",
  "$.nodes[#].other->tag + $.nodes[#].v || 1",
]

fn any_of(edit rng: random.Rng, texts: [Text]) -> Text { texts[rng.below(texts.size)] }

fn any_linked_list(edit rng: random.Rng) -> Text {
  count = ["#", "#", "99", "{3 + rng.below(12)}"][rng.below(4)]
  "first({any_of(edit rng, heads)}, {count}){any_of(edit rng, picks)}"
}

fn any_case(edit rng: random.Rng) -> Case {
  edge = if rng.below(3) == 0 { 3 + rng.below(20) } else { 39 + rng.below(3) }
  ways: List<Text> = ["pool", "(*p)", "(*q)"]
  usual_way = any_of(edit rng, ways)
  linked_in_ten = [1, 8][rng.below(2)]
  var shapes = List.filled_by(1 + rng.below(4), _ => {
    if rng.below(10) < linked_in_ten { any_linked_list(edit rng) } else { any_of(edit rng, others) }
  })

  shapes.insert(Int(rng.below(4) == 0), any_of(edit rng, openings))
  shapes.insert(0, any_of(edit rng, conditions))

  texts = shapes.map(shape => {
    way = if rng.below(5) == 0 { any_of(edit rng, ways) } else { usual_way }
    var text = ""
    for byte in shape.bytes {
      match byte {
        '$' => text.add(way)
        '#' => text.add_int(edge - 1 + rng.below(4))
        '%' => text.add_int(32 * edge - 1 + rng.below(6))
        else => text.push(byte)
      }
    }

    text
  })

  Case {
    service: any_pool(edit rng, edge),
    watches: texts[1..].join(";").split(';').map(watch => "{watch}"),
    only_if: if rng.below(3) == 0 { texts[0] } else { none },
  }
}

// The ample allowance is more than any list's count, so there every item is planned one by one.
test "an allowance that covers an ample one's reads gives the same values, by no other reads" (
  seed: u32,
) {
  var rng = random.new(seed)
  case = any_case(edit rng)
  ample = case.hit(1000)
  for spare in [0, 1 + rng.below(30)] {
    found = case.hit(ample.reads.size + spare)
    expect ample.reads.filter(read => found.reads.has(read)) == found.reads
    expect found.values() == ample.values() and not found.frame.usage.is_cut_short
  }
}
