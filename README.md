# snappoint
Inspect a live simulated service without holding it at a breakpoint. You choose an instruction and some typed expressions. The package plans the loads that they need, shares the common ones, and saves just those bytes each time that the program passes. Afterward you browse the frames, and evaluate new expressions against whatever was saved.

## Start here
Add the package to your program with `stet add DIR local/snappoint`, where DIR is this folder.

```stet
import local/snappoint { Field, Record, Recorder, Symbols, Variable }
import local/snappoint/machine { Machine, first_address }

fn main() {
  // What a compiler's debug information would say about the program.
  payment = Record {
    name: "Payment",
    size: 24,
    link: "next",
    fields: [
      Field { name: "amount", offset: 0, type: :i64 },
      Field { name: "next", offset: 8, type: :pointer(:record("Payment")) },
      Field { name: "merchant", offset: 16, type: :u32 },
    ],
  }

  queue = Variable { name: "queue", type: :pointer(:record("Payment")), location: :register(1) }
  var recorder = Recorder(Symbols([payment], [queue]))

  // Watch instruction 1, with at most 8 reads a hit, and keep the latest 100 frames.
  id = recorder.add(1, ["first(queue, 1000).amount"], reads: 8, keep: 100)

  // A circular list of two payments, and a program that wipes the first one's amount.
  var program = Machine([:set(1, first_address), :store(0, 8, 1, 0), :halt], memory_size: 48)
  program.store(first_address, 8, 950)
  program.store(first_address + 8, 8, first_address + 24)
  program.store(first_address + 24, 8, 20)
  program.store(first_address + 32, 8, first_address)
  program.run(edit recorder, steps: 1000)

  point = recorder.point(id) else panic("the point wasn't removed")
  for frame in point.frames() {
    for text in ["first(queue, 5).amount", "queue->amount + queue->next->amount", "queue->merchant"] {
      Console.print("{text} = {frame.evaluate(text)}")
    }
  }
}
```
It prints:
```text
first(queue, 5).amount = [950, 20, <loops back>]
queue->amount + queue->next->amount = 970
queue->merchant = <unavailable: memory at 0x1010>
```
For a larger example, which watches a fraud screening service, run `stet run demo/main.stet`.

### A batch and a name
When the service decides how long something is, watch it with `slice` or `text`.

```stet
import local/snappoint { Field, Record, Recorder, Symbols, Variable }
import local/snappoint/machine { Machine, first_address }

fn main() {
  amount = Field { name: "amount", offset: 0, type: :i64 }
  payment = Record { name: "Payment", size: 8, fields: [amount] }
  variables = [
    Variable { name: "items", type: :pointer(:record("Payment")), location: :register(1) },
    Variable { name: "count", type: :i32, location: :register(2) },
    Variable { name: "name", type: :array(:u8, 8), location: :address(first_address + 32) },
  ]

  // The batch takes one read, and the name one for each byte up to its zero.
  var recorder = Recorder(Symbols([payment], variables))
  id = recorder.add(2, ["slice(items, count, 1000)", "text(name, 32)"], reads: 9)

  // A batch of three with a stale payment after it, and a name with old bytes after its zero.
  var program = Machine([:set(1, first_address), :set(2, 3), :halt], memory_size: 40)
  for index, number in [u64(100), 20, 5, 999] {
    program.store(first_address + u64(8 * index), 8, number)
  }

  program.store(first_address + 32, 8, 0x39e9_2200_656d_6341)
  program.run(edit recorder, steps: 1000)

  frame = recorder.point(id)?.frame(1) else panic("the program passed the point")
  for text in ["slice(items, count, 2).amount", "items[3]", "text(name, 32)", "text(name, 4, 2)"] {
    Console.print("{text} = {frame.evaluate(text)}")
  }
}
```
It prints:
```text
slice(items, count, 2).amount = [100, 20, <1 more>]
items[3] = <unavailable: memory at 0x1018>
text(name, 32) = "Acme"
text(name, 4, 2) = "Ac" <2 more>
```
A caller needn't parse these. The Value is `:slice(items, more)` or `:text(bytes, more)`, where `more` is how many were left out. A zero-ended text that reached its limit is `:unfinished_text(bytes)`.

### A condition
To catch a rare pass, give the point an `only_if`.

```stet
import local/snappoint { Field, Record, Recorder, Symbols, Variable }
import local/snappoint/machine { Machine, first_address }

fn main() {
  amount = Field { name: "amount", offset: 0, type: :i64 }
  payment = Record { name: "Payment", size: 8, fields: [amount] }
  p = Variable { name: "p", type: :pointer(:record("Payment")), location: :register(1) }

  // The ordinary payments are skipped, so they can't push out the one frame that's kept.
  var recorder = Recorder(Symbols([payment], [p]))
  id = recorder.add(1, ["p"], reads: 9, keep: 1, only_if: "p->amount > 900")

  // A program that goes through four payments.
  var program = Machine([:set(1, first_address), :add_constant(1, 1, 8), :jump(1)], memory_size: 32)
  for index, number in [u64(20), 950, 7, 35] {
    program.store(first_address + u64(8 * index), 8, number)
  }

  program.run(edit recorder, steps: 9)

  point = recorder.point(id) else panic("the point wasn't removed")
  Console.print("{point.hits} hit, {point.skipped} skipped")
  for frame in point.frames() {
    Console.print("{frame.evaluate("p->amount")} at {frame.evaluate("p")}")
  }
}
```
It prints:
```text
1 hit, 3 skipped
950 at 0x1008
```
A condition gives a bool, an integer or a pointer, as on the left of `&&`. If it's false, the pass is skipped: nothing is read for the watches, and nothing is saved. If it's a fault or is unavailable, the pass is a hit, and you can evaluate the condition on its frame to see what went wrong.

A condition that runs out of reads lets the pass through too, and may still be false on that frame. Only `frame.usage.is_cut_short` shows it.

The condition's reads come first, and **count toward `reads`**, so leave room for them. They aren't merged with the watches', which read around the bytes that the condition asked for. `point.plan.reads()` allows for both.

## Calls
| Call | What it does |
|-|-|
| `Symbols(records, variables)` | Describes the program. It fails with a BadSymbol if a layout is impossible, or a type is too deep. |
| `recorder.add(instruction, watches, reads, keep, max_items, only_if)` | Sets a point. It fails with a BadExpression, which says where the mistake is. Without `keep`, every frame is kept. |
| `recorder.point(id)`, `recorder.remove(id)` | Finds a point, or stops it and hands it over with its frames. |
| `point.hits`, `point.skipped`, `point.dropped()` | How many passes were hits, how many the condition skipped, and how many of the hits' frames `keep` dropped. |
| `point.frame(hit)`, `point.frames()` | One frame, by a hit's number from 1, or all that are kept. |
| `point.plan` | Prints as a list of steps. Its `reads()` and `bytes()` say what a hit can cost, with its condition, though a merged read that has to be split costs more reads. |
| `frame.watches()` | Each watched expression, with its outcome. |
| `frame.evaluate(text)` | The outcome of any expression: `:value`, `:unavailable`, or a `:fault` such as a null pointer. |
| `frame.usage`, `frame.regions()`, `frame.size()` | The reads that the hit made, whether it ran out, and the bytes that it saved. |

To watch a simulator of your own, have it provide the port `Target`, which reads a register or some bytes. Then, just before each instruction, call `with Target = simulator { recorder.pass(instruction) }`, as machine.stet does. Its `read` is handed an empty list, and has to add all of the bytes, or add none and return false. Any other size is a panic.

## Expressions
| Write | For |
|-|-|
| `score`, `12`, `0x1f`, `true`, `false`, `null` | A variable that's in scope at the instruction, or a literal. A decimal with a leading zero, such as `0644`, is refused, since C would take it for octal. |
| `a.b`, `a->b` | A field. Either spelling goes through a pointer. |
| `*p`, `&x`, `a[i]` | As in C, but an array's index is checked |
| `-x`, `!x` | Negation. `!`, `&&` and `\|\|` take an integer, a bool or a pointer. |
| `* / %`, `+ -`, `&`, `\|`, `== != < <= > >=`, `&&`, `\|\|` | Operators, from the tightest to the loosest. Unlike in C, `a & 4 == 4` is `(a & 4) == 4`. |
| `first(list, 3)` | Up to three items of a linked list or an array. It has to begin the expression, and the count is a literal. |
| `first(list, 3).card->number` | One field from each item of a linked list or an array, without capturing the rest |
| `slice(items, length, 10)` | Items that lie one after another, from a pointer or an array. It gives `length` of them, up to the limit of 10, and says how many were left out. They take one read, and are refused if they could take 4 GiB or more. |
| `slice(items, length, 10).card->number` | One field from each of those items, in at most one read for each item and each pointer that's followed |
| `text(bytes, length, 32)` | A slice of u8 or i8 items, in double quotes. `"` and `\` get a backslash, and a byte that isn't printable ASCII is shown as `\xe9`. |
| `text(bytes, 32)` | The bytes before the first zero, or up to an array's end, at a read each. If the limit comes first, three dots follow. |

Like `first`, `slice` and `text` have to begin the expression, and their limit is a literal. A length is any integer expression. One that's negative, or more than an array holds, is an index out of bounds.

Once a hit has a slice's whole items or a counted text, a later read that lies inside those bytes costs nothing. So watch the slice first. A linked list's nodes cost no reads inside a slice, but they do inside an array that's watched whole.

Fields that are picked through a wild pointer can use up the allowance, since each item is tried. So watch them last.

If several variables of one name are in scope, the narrowest scope wins, so an outer variable that moves can hide an inner one. Don't list the outer one where the inner one is in scope. Two variables with the same name and scope are refused as duplicates, even if the name is empty.

The types are integers, bools, pointers, arrays and records, on a little-endian machine with eight-byte pointers. There are no floats, string literals or casts.

A type can be at most 1,000 deep, and so can whatever a pointer points to. An integer, a bool or a pointer is 0 deep. An array is one deeper than its item, and a record is one deeper than its deepest field, or 1 deep if it has none.

A whole record or array can have at most 1,000 integers, bools and pointers for each of its bytes, which only unions can exceed. An expression that would give one with more, even as an item of a list or a slice, is a BadExpression, whether it's watched or evaluated later. The type is still accepted, and you can watch its fields. Records with no fields don't count toward this limit, so a union of them can still give an enormous value.

## Cost
On one busy x86-64 core, a hit on a field through two pointers took 40 to 90 ns, and one with the demo's nine reads 100 to 190 ns (bench/main.stet). An instruction with no point usually costs one table lookup.

A pass that `payment->amount < 0` skipped took 30 to 50 ns, and skipped passes use no more memory however many there are. If a watch has to read around many of the condition's loads, a hit's time grows with the square of their number: 100 took 0.2 ms, and 10,000 took 0.7 s (test/skipped_passes.stet).

`first` is planned item by item, up to its count or just past the allowance, whichever is less. Each item takes 1 to 2 KB while the point is being set. A hit spends no time on the items past where a list ends, loops back or loses its link. `add` refuses a point whose lists need more than `max_items` in all, counting one more for each pointer that's followed from an item. The default is a million, which takes seconds to plan, and 1 GB or more.

A slice's picked items and a zero-ended text's bytes are planned and counted in the same way, and a hit spends no time on those past the length or the zero. Whole items and counted text don't count, and take about 3 µs to set with any limit. A list that lies inside a slice can be longer than the allowance, so the rest of it is planned as a loop. With 2,000,000 items, a hit took 80 to 360 ns for each (test/largest_slices.stet). A point with thousands of different counts has many such loops, and then those count toward `max_items`.

If such a loop crosses other expressions' bytes, a hit looks up the read that each item belongs to. That adds 10 to 50 ns for an item that's already granted, and up to 500 ns for one that has to be read. The time to set a point grows with the square of how many of its picked slices overlap: 2,000 took 0.2 s.

After a refused read, a hit's time is in proportion to the parts that it tries, in whatever order they come. A text of 65,535 letters in a buffer that was refused took 50 ms (test/refused_reads.stet).

The time to plan a chain of `&&` or `||` grows with the square of its length: 1,000 loads took 13 ms, and 16,000 took 4 s.

## What's proved, and what's tested
Proved, for any simulator and whatever is in its memory:
- **A frame holds just what its own hit read.** Each byte and register has a value that the simulator gave for it during that hit, and none that was given is missing. Later passes don't change it.
- **The right frames are kept.** `point.frame` and `point.frames` give exactly the latest `keep` hits, or all if there's no limit, each under its own number.
- **A skipped pass leaves nothing saved, and costs no frame.** It adds one to `skipped`, and leaves `hits` and the frames as they were. A point with no condition skips nothing. Which passes a condition skips is only tested.
- **A pass hits or skips each of its instruction's points once,** changes no other point, and reads only for those points. Adding or removing a point leaves the others alone, and no id is given out twice.
- **A point makes no more than its `reads` in one pass,** including its condition's reads, whatever a list or a length holds. It never asks for the same address and size twice in a pass. `frame.usage.reads` is how many it made, and `is_cut_short` is only true if the allowance was used up.
- **`recorder.pass` ends, and doesn't panic,** if the simulator's calls end, don't panic, and append as many bytes as they say. The exceptions are running out of memory, and a point's count of hits or skipped passes overflowing, which takes 2^56 of them. How soon a pass ends isn't proved.
- **Loading a number from a frame gives what its saved bytes hold,** or reports the address as missing if any of them wasn't saved. A record, an array, a list, a slice or a text is unavailable if one of the loads for its contents is missing, and not shorter or filled in. That a missing operand, index, length or pointer makes the rest of an expression unavailable, as in `a + b` or `p->x`, is only tested.
- **The package's machine gives a hit exactly the bytes that are in its memory.**

The compiler checks that a `Target` call can't change its simulator, and that evaluating a frame can't reach one.

That an expression gives the right value isn't proved. Parsing it, choosing which bytes to read, doing its arithmetic and passing results between its parts are only tested. tests/ compares them with a plain breakpoint, on random expressions and layouts, with slices, texts, padding, unions, circles, wild pointers, unreadable bytes, missing registers, and several points that come and go:
- A watched expression has the value that it had at the hit.
- A pass is skipped just when its condition was false, if the allowance covers it, and then makes only the condition's reads.
- A new expression is right if its bytes were saved, and otherwise names the first thing that's missing.
- A frame has the bytes that its expressions need, and no others, so nothing past a length, a limit or a text's zero.
- Each read is for some expression, they take their turns in order, and a hit costs no more than its plan says.

These are also only tested:
- A load that expressions have in common is made once, with or without an `only_if`. That's tried on random mixes of `&&` and `||`, and on small circular lists (core/capture.tests).
- A condition that reads nothing leaves the watches' reads as they were (tests/reads.tests).
- A hit that runs out of reads sets `is_cut_short`, and a plan keeps to `max_items`. Both are tried on random lists.
- After a refused merge, the parts that are read match a byte-by-byte model (tests/refusals.tests).
- After a slice, just the reads that lie inside it are left out (tests/reads.tests), even for lists that are longer than the allowance (tests/long_lists.tests).
- If a hit makes n reads with an ample allowance, any allowance of n or more gives the same values, in no more reads, and isn't cut short. That's tried on random long lists and texts, with unions, conditions and unreadable bytes (tests/allowances.tests).
- A hit doesn't wait for items or bytes that aren't there (timed in test/short_lists.stet and test/short_slices.stet).
- After a refused read, a hit's time doesn't grow with the square of a text's or a list's length (timed in test/refused_lengths.stet).
- Leading zeros, types that are too deep, and values with too much for each byte are refused. That's tried on random literals and types.
- An unfinished expression is refused, whatever the variables and fields are named (tests/names.tests).
- Examples cover merging neighbors into one read, how a text is shown, the 4 GiB limit on a slice, checking symbols, error messages, the machine's instructions and registers, and its pass before each instruction.

Setting a point and looking at a frame aren't proved free of panics, and some of their indexes are checked at run time. Neither happens during a pass. They're tested on odd expressions and extreme symbols, including types that are nested a million times.
