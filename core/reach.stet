// Decides how much of each list is planned item by item, and how the rest is divided into loops.

import ./expression { Expression }

// A list's first `unrolled` items are planned one by one, and each stretch after them as a loop.
internal data Reach { count: u64, unrolled: u64, stretches: List<Stretch> }

// The items from `from` up to `to`. No expression takes different fields from two of them.
internal data Stretch { from: u64, to: u64 }

// What a point's lists have in common.
internal type Limits {
  // How many of a list's items are sure to use up the allowance, unless their bytes come from a
  // slice, an array or the condition. Near its head, one read may give two nodes, as with `p[1]`
  // and `p->next[-1]`. Past where any path leads, each costs its own.
  unrolled: u64,
  // Each later item at which some expression stops taking fields or links, in order.
  stops: List<u64>,
  // The position of the first slice or text. The lists before it pay for each item, so need no
  // loop.
  first_slice: Int,
}

internal fn Limits.of(expressions: [Expression], allowance: Size) -> Limits {
  unrolled = u64(allowance + 1 + (expressions.map(longest_path).max() else 0))
  var stops = List<u64>()
  for expression in expressions {
    (count, _) = list_shape(expression)
    if count > unrolled { stops.push(count) }
    if count > unrolled + 1 and expression.result is :walk(_) { stops.push(count - 1) }
  }

  stops.sort()
  stops.dedup()
  first_slice = expressions.find_where(each => each.result is :slice(_) | :zero_ended(_))
  Limits { unrolled, stops, first_slice: first_slice else expressions.size }
}

// The expression has to be the point's, at this position.
internal fn Limits.reach(self, position: Int, expression: Expression) -> Reach {
  (count, _) = list_shape(expression)
  loops = if position < @first_slice { 0 } else { @stops.partition_point(stop => stop <= count) }
  Reach {
    count,
    unrolled: min(count, @unrolled),
    stretches: List.filled_by(loops, index => {
      Stretch { from: if index == 0 { @unrolled } else { @stops[index - 1] }, to: @stops[index] }
    }),
  }
}

// Finds the expression that takes a point's lists past this many items. Each pointer that's
// followed from an item counts as another.
internal fn first_to_exceed(expressions: [Expression], allowance: Size, max_items: Size) -> Int? {
  limits = Limits.of(expressions, allowance)
  var total: i128 = 0
  for index, expression in expressions {
    (reach, (_, hops)) = (limits.reach(index, expression), list_shape(expression))

    // A loop takes as much memory as an item, but only matters if there are many different counts.
    total += max(i128(reach.unrolled), reach.stretches.size) * (1 + hops)
    if total > max_items { return index }
  }

  none
}

// No path in the expression passes more records than this.
fn longest_path(expression: Expression) -> Int {
  (_, hops) = list_shape(expression)
  1 + hops + expression.nodes.count(node => node is :load(_, _, _))
}

// The most items that the expression takes one by one, and how many pointers it follows from each.
fn list_shape(expression: Expression) -> (u64, Size) {
  match expression.result {
    :walk(walk) => (walk.count, walk.pick.hops.size)
    :slice(slice) if slice.pick is some(pick) => (slice.limit, pick.hops.size)
    :zero_ended(text) => (text.limit, 0)
    :slice(_) | :single(_) => (0, 0)
  }
}
