import ./compiler { compile }
import ./sample

fn graph_for(watches: [Str], allowance: Size = 100) -> Graph {
  symbols = sample.symbols()
  expressions = watches.map(text => compile(symbols, sample.instruction, text))
  Graph.of(symbols, expressions, allowance)
}

fn loads(watches: [Str], allowance: Size = 100) -> Int {
  graph_for(watches, allowance).nodes.count(node => node is :load(_, _, _))
}

test "a path that expressions have in common is loaded once" {
  expect loads(["payment->card->holder->risk", "payment.card.holder.age"]) == 2
  expect loads(["limits[slot]", "payment[slot].amount"]) == 1
}

test "a list shares its links with other lists and with plain paths" {
  expect loads(["first(history, 3).amount"]) == 3
  expect loads(["first(history, 3).amount", "first(history, 2)"]) == 3

  // A path goes on where a list loops back, so they have separate nodes for one value.
  graph =
    graph_for(["history->next->next->amount", "first(history, 3).amount", "first(history, 2)"])
  values = graph.ids.filter_map((node, id) => if node is :load(_, _, _) {
    graph.original(id)
  } else {
    none
  })

  expect Set.of(values).size == 3
}

test "a load under && reuses one that's sure to have been made, and no other" {
  expect loads(["score && payment->amount > 0 && payment->amount < 9"]) == 1
  expect loads(["payment->amount + 1", "score || payment->amount"]) == 1
  expect loads(["score && payment->amount", "score || payment->amount"]) == 2
}

test "a huge count is planned only as far as the allowance could reach" {
  expect loads(["first(history, 0xffffffffffffffff).amount"], allowance: 4) == 8
}
