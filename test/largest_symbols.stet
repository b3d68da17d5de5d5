// Describes very large programs. Each takes a fraction of a second, unless a check is quadratic.

import ../snappoint { Field, Record, Scope, Symbols, Variable }

const count = 250_000

data TooSlow { title: Text }

fn describe(title: Str, records: [Record], variables: [Variable]) {
  start = Clock.monotonic()
  _ = Symbols(records, variables)
  time = Clock.monotonic() - start
  Console.print("{count} {title}: {time}")
  if time > 10s { fail TooSlow { title } }
}

fn local(name: Str, function: Int) -> Variable {
  scope = Scope { first: u64(10 * function), last: u64(10 * function + 9) }
  Variable { name, type: :u64, location: :register(1), scope }
}

fn link(name: Str, offset: Int) -> Field {
  Field { name, offset: u32(offset), type: :pointer(:record("R0")) }
}

fn main() {
  records = List.filled_by(count, n => Record { name: "R{n}", size: 8, fields: [link("next", 0)] })
  describe("records", records, [])

  fields = List.filled_by(count, n => link("f{n}", 8 * n))
  describe("fields of one record", [Record { name: "R0", size: 8 * count, fields }], [])
  describe("locals of one function", [], List.filled_by(count, n => local("v{n}", 0)))
  describe("functions that each have a `self`", [], List.filled_by(count, n => local("self", n)))
}
