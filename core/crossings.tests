// Checks the example atop crossings.stet.

import ./compiler { compile }
import ./sample

fn example() -> Graph {
  symbols = sample.symbols()
  watches = [
    "slice(payment, 50, 50)",
    "first(payment, 100).amount",
    "first(payment->next, 100).merchant",
  ]
  Graph.of(symbols, watches.map(text => compile(symbols, sample.instruction, text)), allowance: 3)
}

fn describe(series: Series) -> Text {
  "{series.size} at {series.offset} of {series.place(series.from)} to {series.place(series.to - 1)}"
}

test "two lists that begin a node apart have four series, in one family of three" {
  graph = example()
  all = graph.tracks.flat_map(track => track.roles().map(role => series_of(graph, track, role)))
  expect all.map(((_, series)) => describe(series))
    == ["8 at 0 of 6 to 99", "8 at 8 of 6 to 98", "4 at 16 of 7 to 100", "8 at 8 of 7 to 99"]

  families = Crossings.of(graph, [], graph.needs().1).families.values()
  expect families.size == 1
  expect families[0].all().map(describe)
    == ["8 at 0 of 6 to 99", "8 at 8 of 6 to 99", "4 at 16 of 7 to 100"]
}

test "the atlas merges an item with the series that go as far as its node" {
  graph = example()
  (_, needs) = graph.needs()
  crossings = Crossings.of(graph, [], needs)
  merchants = SeriesId { track: 1, role: :picked(0) }
  task = try graph.tasks.first_where(each => each is :capture(_, id) and id == merchants)
  :capture(need, _) = task else panic("it was just found")
  item = crossings.item_read(graph, need, merchants)
  atlas = crossings.atlas(graph, crossings.merge(graph, needs), Overlaps.empty(graph))

  (node, offset, size) = each((60, 0, 20), (100, 16, 4))
  read = atlas.read(item, u64(node - 1))
  expect read.offset == offset and read.size == size
}
