fn record_of(type: Type, size: u32 = 8, link: Text? = none) -> Record {
  Record { name: "Node", size, fields: [Field { name: "x", offset: 0, type }], link }
}

fn flaw_in(records: [Record], variables: [Variable] = []) -> Flaw? {
  _ = Symbols(records, variables) catch bad { return bad.flaw }
  none
}

test "a record can point to itself or to a later one" {
  later = Record { name: "Later", size: 1, fields: [] }
  expect flaw_in([record_of(:pointer(:record("Node")), link: "x")]) is none
  expect flaw_in([record_of(:pointer(:record("Later"))), later]) is none
}

test "a layout that can't be right is refused" {
  expect flaw_in([record_of(:record("Node"))]) == :declared_too_late
  expect flaw_in([record_of(:array(:pointer(:record("Gone")), 1))]) == :unknown_record
  expect flaw_in([record_of(:pointer(:pointer(:record("Gone"))))]) == :unknown_record
  expect flaw_in([record_of(:u64, size: 7)]) == :outside_record
  expect flaw_in([record_of(:u8, size: 0)]) == :empty
  expect flaw_in([record_of(:array(:u8, 0))]) == :empty
  expect flaw_in([record_of(:pointer(:array(:u64, 1 << 29)))]) == :too_large
  expect flaw_in([record_of(:u8), record_of(:u8)]) == :duplicate
  expect flaw_in([record_of(:pointer(:u8), link: each("x", "next"))]) == :bad_link
}

test "a refusal names the field" {
  field = Field { name: "x", offset: 0, type: :u8 }
  _ = Symbols([Record { name: "Node", size: 1, fields: [field, field] }], []) catch bad {
    expect "{bad}" == "Node.x is declared twice"
    return
  }

  expect false
}

test "a variable that can't be right is refused" {
  count = Variable { name: "count", type: :u8, location: :register(0) }
  expect flaw_in([], [count]) is none
  expect flaw_in([], [Variable { ..count, type: :record("Gone") }]) == :declared_too_late
  expect flaw_in([], [count, count]) == :duplicate
  expect flaw_in([], [Variable { ..count, type: :array(:u8, 2) }]) == :not_for_a_register
  expect flaw_in([], [Variable { ..count, type: :pointer(:record("Gone")) }]) == :unknown_record
  expect flaw_in([], [Variable { ..count, scope: Scope { first: 2, last: 1 } }]) == :empty_scope
}

test "a local hides a global, but only within its scope" {
  global = Variable { name: "count", type: :u8, location: :address(64) }
  local = Variable { ..global, location: :register(1), scope: Scope { first: 4, last: 6 } }
  symbols = Symbols([], [global, local])
  expect symbols.variable("count", each(4, 6)) == local
  expect symbols.variable("count", each(3, 7)) == global
  expect Symbols([], [local]).variable("count", 7) is none
}
