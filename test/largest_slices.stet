// Watches a very long batch and name, whole and item by item.

import ../snappoint { Outcome, Recorder, Target, Value }
import ../tests/batches

data WrongAnswer { expression: Text }

const pool = 0x10000

// `batch` has all of the payments. They come first in the pool, and the name follows them.
data Pool { count: Size, batch: List<u8>, bytes: List<u8> }

// Each payment links to the next, and the name has a letter for each.
fn Pool.new(count: Size) -> Pool {
  var bytes = List<u8>()
  for index in 0..count {
    next = if index + 1 < count { pool + 24 * (index + 1) } else { 0 }
    for field in [index, 0, next] { bytes.put_le64(u64(field)) }
  }

  bytes.grow_by(count, 'a')
  bytes.push(0)
  Pool { count, batch: concat([u64(pool).le_bytes(), u64(count).le_bytes()]), bytes }
}

Pool is Target {
  fn register(self, number: u8) -> u64? { [u64(pool + 24 * @count)].get(number) }

  fn read(self, address: u64, size: Size, edit into: List<u8>) -> Bool {
    (base, memory) = if address < pool { (0x800, @batch[..]) } else { (pool, @bytes[..]) }
    start = Size.of(i128(address) - base) else return false
    into.extend(memory.slice(start, start + size) else return false)
    true
  }
}

// The last watch has to have this value, and the hit has to make exactly this many reads.
fn watch(service: Pool, watches: [Str], reads: Size, value: Value) {
  var recorder = Recorder(batches.symbols())
  last = watches.last() else panic("there are watches")

  start = Clock.monotonic()
  id = recorder.add(0, watches, reads)
  planned = Clock.monotonic()
  with Target = service { recorder.pass(0) }
  captured = Clock.monotonic()
  frame = recorder.point(id)?.frame(1) else panic("the point was hit")
  outcome = frame.evaluate(last)
  evaluated = Clock.monotonic()

  if outcome != Outcome.value(value) or frame.usage.reads != reads or frame.usage.is_cut_short {
    fail WrongAnswer { expression: last }
  }

  Console.print(
    "{last} of {service.count} with {reads} reads: planned in {planned - start}, "
      + "captured in {captured - planned}, evaluated in {evaluated - captured}"
  )
}

fn watch_pool(count: Size, is_read_whole: Bool) {
  service = Pool(count)
  amounts = List.filled_by(count, n => Value.number(n))
  name = Value.text(List.filled(count, 'a'), 0)
  picks = "slice(batch.items, batch.count, 0xffffffffffffffff).amount"
  letters = "text(name, 0xffffffffffffffff)"
  if is_read_whole {
    payments = "slice(batch.items, batch.count, 178956970)"
    watch(service, [payments, picks], reads: 2, :slice(amounts, 0))
    watch(service, [payments, "first(batch.items, 0xffffffff).amount"], reads: 2, :items(amounts))
    apart = ["first(batch.items->next, 0xffffffff).card", "first(batch.items, 0xffffffff).amount"]
    watch(service, [payments, apart[0], apart[1]], reads: 2, :items(amounts))
    watch(service, ["text(name, {count}, 0xffffffff)", letters], reads: 2, name)
  } else {
    watch(service, [picks], reads: 1 + count, :slice(amounts, 0))
    watch(service, [letters], reads: 1 + count, name)
  }
}

fn main() {
  watch_pool(2_000_000, is_read_whole: true)
  watch_pool(200_000, is_read_whole: false)
}
