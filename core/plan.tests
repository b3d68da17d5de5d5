import ./compiler { compile }
import ./sample

fn plan_for(watches: [Str]) -> Plan {
  symbols = sample.symbols()
  Plan.of(symbols, watches.map(text => compile(symbols, sample.instruction, text)), 100)
}

fn cost(watches: [Str]) -> (Int, Int) {
  plan = plan_for(watches)
  (plan.reads(), plan.bytes())
}

test "a field through two pointers takes three reads" {
  expect "{plan_for(["payment->card->holder->risk * 2"])}" == """
    v0 = register 1
    read 8 at v0+24, giving v2
    read 8 at v2+8, giving v4
    read 2 at v4+2
    """
}

test "a guarded read follows what decides it" {
  expect "{plan_for(["slot > 1 || limits[slot]"])}" == """
    v0 = register 0
    read 4 at v0-4, giving v2
    v3 = greater(v2, 1)
    v5 = equal(v3, 0)
    v7 = within(v2, 4)
    v9 = scale(v7, 2)
    v10 = advance(0, v9)
    read 2 at v10+256 if v5
    """
}

test "neighbors are read together, but a gap isn't bridged" {
  expect cost(["payment->next", "payment->merchant", "payment->amount"]) == (1, 20)
  expect cost(["payment->amount", "payment->merchant"]) == (2, 12)
  expect cost(["limits[0]", "limits[1]", "limits[3]"]) == (2, 6)
}

test "bytes inside a larger need cost nothing more" {
  expect cost(["payment->flags[1]", "*payment", "payment->amount + 1"]) == (1, 32)
  expect cost(["score && payment->merchant", "*payment"]) == (1, 32)
}

test "the last item's link isn't read" {
  expect cost(["first(history, 3).amount"]) == (4, 8 + 16 + 16 + 8)
}

test "a list shares its reads with a path along it" {
  expect cost(["history->next->next->amount", "first(history, 3).amount"]) == (4, 8 + 16 + 16 + 8)
}

test "an address, a register or an empty array needs no read" {
  expect cost(["&payment->flags[1]", "score + 1", "first(limits, 0)"]) == (0, 0)
}

test "each link of an && chain is guarded by all those before it" {
  expect "{plan_for(["score && limits[0] && limits[3]"])}" == """
    v0 = register 2
    v2 = not_equal(v0, 0)
    read 2 at 0x100 if v2, giving v5
    v6 = not_equal(v5, 0)
    v7 = v2 and v6
    read 2 at 0x106 if v7
    """
}

test "a read that's needed under two guards has a step for each" {
  expect "{plan_for(["score && limits[1]", "limits"])}" == """
    v0 = register 2
    v2 = not_equal(v0, 0)
    read 8 at 0x100 if v2
    read 8 at 0x100, unless already read
    """
}

test "each list can skip to the end of its own expression" {
  expect "{plan_for(["first(payment, 3).next", "first(payment, 2).card", "limits[0]"])}" == """
    v0 = register 1
    read 8 at v0+8, giving v2
    v3 = v2 unless null or visited
    skip 4 steps unless v3
    read 8 at v3+8, giving v4
    v5 = v4 unless null or visited
    skip 1 step unless v5
    read 8 at v5+8
    read 8 at v0+24
    skip 1 step unless v3
    read 8 at v3+24
    read 2 at 0x100
    """
}
