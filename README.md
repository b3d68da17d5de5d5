# snappoint
This package lets you inspect a simulated service without holding it at a breakpoint. You choose an instruction and some expressions, such as `payment->card->number`. Each time that the service reaches that instruction, the package saves just the bytes that those expressions need, and the service carries on. Afterward you can browse what was saved, and evaluate new expressions against it. An expression that needs a byte which wasn't saved is reported as unavailable.

## How it works
- A **point** is an instruction together with the expressions to save there, which are its **watches**. It may also have a **condition**, which picks the moments that you care about.
- A **pass** happens each time that the service is just about to run the point's instruction. The pass is **skipped** if the condition is false. Otherwise it's a **hit**, and saves a **frame** of bytes and registers.
- A **read** is one request to the simulator for one stretch of bytes. It's **granted** if the simulator gives those bytes, and **refused** if it can't, as with a wild pointer. Fetching a register isn't a read.
- The **allowance** is the most reads that a point may make in one pass, counting those that are refused. You set it with `reads`.
- Neighboring bytes that are reached through the same pointer are **merged** into one read. If a merged read is refused, its parts are tried one by one.

## Start here
Add the package to your program with `stet add DIR local/snappoint`, where DIR is this folder. Then save this example as main.stet, and run it with `stet run main.stet`. It watches a circular list on the small machine that comes with the package.

```stet
import local/snappoint { Field, Record, Recorder, Symbols, Variable }
import local/snappoint/machine { Machine, first_address }

fn main() {
  // What a compiler's debug information would say about the program.
  payment = Record {
    name: "Payment",
    size: 24,
    link: "next",
    fields: [
      Field { name: "amount", offset: 0, type: :i64 },
      Field { name: "next", offset: 8, type: :pointer(:record("Payment")) },
      Field { name: "merchant", offset: 16, type: :u32 },
    ],
  }

  queue = Variable { name: "queue", type: :pointer(:record("Payment")), location: :register(1) }
  var recorder = Recorder(Symbols([payment], [queue]))

  // Watch instruction 1, with at most 8 reads a hit, and keep the latest 100 frames.
  id = recorder.add(1, ["first(queue, 1000).amount"], reads: 8, keep: 100)

  // A circular list of two payments, and a program that wipes the first one's amount.
  var program = Machine([:set(1, first_address), :store(0, 8, 1, 0), :halt], memory_size: 48)
  program.store(first_address, 8, 950)
  program.store(first_address + 8, 8, first_address + 24)
  program.store(first_address + 24, 8, 20)
  program.store(first_address + 32, 8, first_address)
  program.run(edit recorder, steps: 1000)

  point = recorder.point(id) else panic("the point wasn't removed")
  for frame in point.frames() {
    for text in ["first(queue, 5).amount", "queue->amount + queue->next->amount", "queue->merchant"] {
      Console.print("{text} = {frame.evaluate(text)}")
    }
  }
}
```
It prints:
```text
first(queue, 5).amount = [950, 20, <loops back>]
queue->amount + queue->next->amount = 970
queue->merchant = <unavailable: memory at 0x1010>
```
The first amount is still 950, though the program wiped it after the hit. The sum wasn't watched, but its bytes were saved. The merchant's bytes weren't, so it's unavailable.

For a larger example, which watches a fraud screening service, run `stet run demo/main.stet`.

### A batch and a name
When the service decides how long something is, watch it with `slice` or `text`.

```stet
import local/snappoint { Field, Record, Recorder, Symbols, Variable }
import local/snappoint/machine { Machine, first_address }

fn main() {
  amount = Field { name: "amount", offset: 0, type: :i64 }
  payment = Record { name: "Payment", size: 8, fields: [amount] }
  variables = [
    Variable { name: "items", type: :pointer(:record("Payment")), location: :register(1) },
    Variable { name: "count", type: :i32, location: :register(2) },
    Variable { name: "name", type: :array(:u8, 8), location: :address(first_address + 32) },
  ]

  // The batch takes one read, and the name one for each byte up to its zero.
  var recorder = Recorder(Symbols([payment], variables))
  id = recorder.add(2, ["slice(items, count, 1000)", "text(name, 32)"], reads: 9)

  // A batch of three with a stale payment after it, and a name with old bytes after its zero.
  var program = Machine([:set(1, first_address), :set(2, 3), :halt], memory_size: 40)
  for index, number in [u64(100), 20, 5, 999] {
    program.store(first_address + u64(8 * index), 8, number)
  }

  program.store(first_address + 32, 8, 0x39e9_2200_656d_6341)
  program.run(edit recorder, steps: 1000)

  frame = recorder.point(id)?.frame(1) else panic("the program passed the point")
  for text in ["slice(items, count, 2).amount", "items[3]", "text(name, 32)", "text(name, 4, 2)"] {
    Console.print("{text} = {frame.evaluate(text)}")
  }
}
```
It prints:
```text
slice(items, count, 2).amount = [100, 20, <1 more>]
items[3] = <unavailable: memory at 0x1018>
text(name, 32) = "Acme"
text(name, 4, 2) = "Ac" <2 more>
```
A caller needn't parse these. The Value is `:slice(items, more)` or `:text(bytes, more)`, where `more` is how many were left out. A zero-ended text that reached its limit is `:unfinished_text(bytes)`.

### A condition
To catch a rare pass, give the point a condition with `only_if`.

```stet
import local/snappoint { Field, Record, Recorder, Symbols, Variable }
import local/snappoint/machine { Machine, first_address }

fn main() {
  amount = Field { name: "amount", offset: 0, type: :i64 }
  payment = Record { name: "Payment", size: 8, fields: [amount] }
  p = Variable { name: "p", type: :pointer(:record("Payment")), location: :register(1) }

  // The ordinary payments are skipped, so they can't push out the one frame that's kept.
  var recorder = Recorder(Symbols([payment], [p]))
  id = recorder.add(1, ["p"], reads: 9, keep: 1, only_if: "p->amount > 900")

  // A program that goes through four payments.
  var program = Machine([:set(1, first_address), :add_constant(1, 1, 8), :jump(1)], memory_size: 32)
  for index, number in [u64(20), 950, 7, 35] {
    program.store(first_address + u64(8 * index), 8, number)
  }

  program.run(edit recorder, steps: 9)

  point = recorder.point(id) else panic("the point wasn't removed")
  Console.print("{point.hits} hit, {point.skipped} skipped")
  for frame in point.frames() {
    Console.print("{frame.evaluate("p->amount")} at {frame.evaluate("p")}")
  }
}
```
It prints:
```text
1 hit, 3 skipped
950 at 0x1008
```
A condition gives a bool, an integer or a pointer, as on the left of `&&`. It's worked out first. If it's false, the pass is skipped, so no memory or register is fetched for the watches, and nothing is saved. Otherwise the frame has the condition's bytes and registers too, though the condition isn't one of its watches.

## Choosing `reads`
Start with a generous allowance, run the service on typical data, and look for the largest `frame.usage.reads`. If a hit made n reads with plenty to spare, any allowance of n or more gives it the same values. You can also add up what the expressions take:

| Expression | The most reads that it takes, if its variables are in registers |
|-|-|
| `p` | It takes none. |
| `p->amount`, `*p` | A value takes one, even if it's a whole record or array. |
| `p->card->number` | Each pointer that has to be loaded takes one more, so this takes two. |
| `first(p, 10).amount` | Each item takes two, or one if the field is next to the link. The last item's link isn't read. |
| `slice(p, n, 10)`, `text(name, n, 32)` | All of the items together take one. |
| `slice(p, n, 10).amount` | Each item takes one. |
| `text(name, 32)` | Each byte takes one, including the zero. |

The total is often less, since a load that several expressions need is made once. Leave room for two other costs:
- **The condition's reads come first, and count toward `reads`.** They aren't merged with the watches' reads, which go around the bytes that the condition asked for. So a whole record takes three reads in all if the condition tests a field in its middle.
- **A refused read counts,** and so does each part that's tried after it.

`point.plan.reads()` gives a total that includes the condition, but not those parts. It counts a long list only about as far as the allowance could pay for, and it can overestimate lists that overlap.

Reads go to the watches in the order that you gave them, so put the important ones first. If a hit runs out, it's **cut short**. Then `frame.usage.is_cut_short` is true, and any watch that's missing a byte is unavailable. Once a hit has a slice's whole items or a text with a length, a later read that lies inside those bytes costs nothing, so watch the slice first.

The allowance doesn't limit how many bytes a hit saves. Your expressions do, and `point.plan.bytes()` gives the most.

## What makes a point slow
The service waits during a pass, but usually not for long. On one busy x86-64 core, a hit on a field through two pointers took 40 to 90 ns, a hit with nine reads took 100 to 190 ns, and a skipped pass took 30 to 50 ns (bench/main.stet). An instruction with no point usually costs one table lookup. Skipped passes use no more memory, however many there are.

These make a **hit** slow:
- **Many items.** A hit spends time on each item of a linked list, each field that's picked from a slice, and each byte of a zero-ended text, even if it costs no read. With 2,000,000 items, that was 80 to 360 ns each (test/largest_slices.stet). A large count or limit does no harm by itself, since a hit stops at the length or the zero, or where a list ends, loops back or loses its link.
- **Long lists that overlap other watches.** If such a list has more items than the allowance has reads, each further item adds 10 to 50 ns, or up to 500 ns if it has to be read.
- **A large merged read that's refused.** The time is in proportion to the parts that are then tried, in whatever order they come. A text of 65,535 letters in a refused buffer took 50 ms (test/refused_reads.stet).
- **A condition with many loads inside something that's watched.** The time grows with the square of their number. It was 0.2 ms for 100 loads, and 0.7 s for 10,000 (test/skipped_passes.stet).

These make **setting** a point slow:
- **A large count together with a large allowance.** Linked lists, picked fields and zero-ended texts are planned item by item, up to their count or just past the allowance, whichever is less. Each item takes 1 to 2 KB while the point is being set, so a million take seconds, and 1 GB or more. A slice's whole items, or a text with a length, take about 3 µs with any limit.
- **Many overlapping slices with picked fields.** The time grows with the square of their number, and was 0.2 s for 2,000.
- **A long chain of `&&` or `||`.** The time grows with the square of its length. It was 13 ms for 1,000 loads, and 4 s for 16,000.

## Calls
| Call | What it does |
|-|-|
| `Symbols(records, variables)` | Describes the program. It fails with a BadSymbol if a layout is impossible, or a type is too deep. |
| `recorder.add(instruction, watches, reads, keep, max_items, only_if)` | Sets a point. It fails with a BadExpression, which says where the mistake is. Without `keep`, every frame is kept. |
| `recorder.point(id)`, `recorder.remove(id)` | Finds a point, or stops it and hands it over with its frames. |
| `point.hits`, `point.skipped`, `point.dropped()` | How many passes were hits, how many the condition skipped, and how many of the hits' frames `keep` dropped. |
| `point.frame(hit)`, `point.frames()` | One frame, by a hit's number from 1, or all that are kept. |
| `point.plan` | Prints as a list of steps. Its `reads()` and `bytes()` say what a hit can cost, with its condition, though a merged read that has to be split costs more reads. |
| `frame.watches()` | Each watched expression, with its outcome. |
| `frame.evaluate(text)` | The outcome of any expression: `:value`, `:unavailable`, or a `:fault` such as a null pointer. |
| `frame.usage`, `frame.regions()`, `frame.size()` | The reads that the hit made, whether it ran out, and the bytes that it saved. |

To watch a simulator of your own, have it provide the port `Target`, which reads a register or some bytes. Then, just before each instruction, call `with Target = simulator { recorder.pass(instruction) }`, as machine.stet does.

## Expressions
| Write | For |
|-|-|
| `score`, `12`, `0x1f`, `true`, `false`, `null` | A variable that's in scope at the instruction, or a literal |
| `a.b`, `a->b` | A field. Either spelling goes through a pointer. |
| `*p`, `&x`, `a[i]` | As in C, but an array's index is checked |
| `-x`, `!x` | Negation. `!`, `&&` and `\|\|` take an integer, a bool or a pointer. |
| `* / %`, `+ -`, `&`, `\|`, `== != < <= > >=`, `&&`, `\|\|` | Operators, from the tightest to the loosest |
| `first(list, 3)` | Up to three items of a linked list or an array. It has to begin the expression, and the count is a literal. |
| `first(list, 3).card->number` | One field from each item of a linked list or an array, without capturing the rest |
| `slice(items, length, 10)` | Items that lie one after another, from a pointer or an array. It gives `length` of them, up to the limit of 10, and says how many were left out. |
| `slice(items, length, 10).card->number` | One field from each of those items, in at most one read for each item and each pointer that's followed |
| `text(bytes, length, 32)` | A slice of u8 or i8 items, in double quotes. `"` and `\` get a backslash, and a byte that isn't printable ASCII is shown as `\xe9`. |
| `text(bytes, 32)` | The bytes before the first zero, or up to an array's end, at a read each. If the limit comes first, three dots follow. |

Like `first`, `slice` and `text` have to begin the expression, and their limit is a literal. A length is any integer expression. One that's negative, or more than an array holds, is an index out of bounds.

## Limits
- The types are integers, bools, pointers, arrays and records, on a little-endian machine with eight-byte pointers. There are no floats, string literals or casts.
- A type has to take less than 4 GiB. A slice's whole items, or a text with a length, are refused if they could take 4 GiB or more.
- A type can be at most 1,000 deep, and so can whatever a pointer points to. An integer, a bool or a pointer is 0 deep. An array is one deeper than its item, and a record is one deeper than its deepest field, or 1 deep if it has none.
- A whole record or array can have at most 1,000 integers, bools and pointers for each of its bytes, which only unions can exceed. An expression that would give one with more, even as an item of a list or a slice, is a BadExpression, whether it's watched or evaluated later. The type is still accepted, and you can watch its fields. Records with no fields don't count toward this limit, so a union of them can still give an enormous value.
- Two variables with the same name and the same scope are refused as duplicates. That includes two variables with no name.
- Brackets and prefix operators can nest at most 99 deep.
- A decimal with a leading zero, such as `0644`, is refused, since C would take it for octal.
- `add` refuses a point that would have to plan more than `max_items` items one by one. The default is a million, and each pointer that's followed from an item counts as one more. A slice's whole items and a text with a length don't count. The rest of a list that's longer than the allowance may be planned as loops, and if a point has thousands of different counts, those loops count too.

## Warnings
- **A condition that's a fault or is unavailable counts as true.** The pass is a hit, and you can evaluate the condition on its frame to see what went wrong.
- **A condition that runs out of reads counts as true too,** though it may evaluate to false on that frame. Only `frame.usage.is_cut_short` shows what happened.
- **Fields that are picked through a wild pointer can use up the allowance,** since each item is tried. So watch them last.
- **A linked list's nodes still cost reads inside an array that's watched whole.** They cost none inside a slice, so watch the array with `slice`.
- **An outer variable that moves can hide an inner one.** A variable that moves is listed once for each place, each time with its own scope. If several variables of one name are in scope, the narrowest scope wins, and in a tie the first that was listed does. So don't list the outer one where the inner one is in scope.
- **`&` and `|` bind more tightly than comparisons.** Unlike in C, `a & 4 == 4` means `(a & 4) == 4`.
- **Your own simulator's `read` has to give all of the bytes or none.** It's handed an empty list, and has to add them all, or else add none and return false. Any other size is a panic.

## What's proved, and what's tested
These are proved for any simulator, whatever is in its memory:
- **A frame holds just what its own hit read.** Each byte and register has a value that the simulator gave for it during that hit, and none that was given is missing. Later passes don't change it.
- **The right frames are kept.** `point.frame` and `point.frames` give exactly the latest `keep` hits, or all if there's no limit, each under its own number.
- **A skipped pass leaves nothing saved, and costs no frame.** It adds one to `skipped`, and leaves `hits` and the frames as they were. A point with no condition skips nothing. Which passes a condition skips is only tested.
- **A pass hits or skips each of its instruction's points once,** changes no other point, and reads only for those points. Adding or removing a point leaves the others alone, and no id is given out twice.
- **A point makes no more than its `reads` in one pass,** including its condition's reads, whatever a list or a length holds. It never asks for the same address and size twice in a pass. `frame.usage.reads` is how many it made, and `is_cut_short` is only true if the allowance was used up.
- **`recorder.pass` ends, and doesn't panic,** if the simulator's calls end, don't panic, and append as many bytes as they say. The exceptions are running out of memory, and a point's count of hits or skipped passes overflowing, which takes 2^56 of them. How soon a pass ends isn't proved.
- **Loading a number from a frame gives what its saved bytes hold,** or reports the address as missing if any of them wasn't saved. A record, an array, a list, a slice or a text is unavailable if one of the loads for its contents is missing, and not shorter or filled in. That a missing operand, index, length or pointer makes the rest of an expression unavailable, as in `a + b` or `p->x`, is only tested.
- **The package's machine gives a hit exactly the bytes that are in its memory.**

The compiler checks that a `Target` call can't change its simulator, and that evaluating a frame can't reach one.

That an expression gives the right value isn't proved. Parsing it, choosing which bytes to read, doing its arithmetic and passing results between its parts are only tested. tests/ compares them with a plain breakpoint, on random expressions and layouts, with slices, texts, padding, unions, circles, wild pointers, unreadable bytes, missing registers, and several points that come and go:
- A watched expression has the value that it had at the hit.
- A pass is skipped just when its condition was false, if the allowance covers it, and then makes only the condition's reads.
- A new expression is right if its bytes were saved, and otherwise names the first thing that's missing.
- A frame has the bytes that its expressions need, and no others, so nothing past a length, a limit or a text's zero.
- Each read is for some expression, they take their turns in order, and a hit costs no more than its plan says.

These are also only tested:
- A load that expressions have in common is made once, with or without an `only_if`. That's tried on random mixes of `&&` and `||`, and on small circular lists (core/capture.tests).
- A condition that reads nothing leaves the watches' reads as they were (tests/reads.tests).
- A hit that runs out of reads sets `is_cut_short`, and a plan keeps to `max_items`. Both are tried on random lists.
- After a merged read is refused, the parts that are read match a byte-by-byte model (tests/refusals.tests).
- After a slice, just the reads that lie inside it are left out (tests/reads.tests), even for lists that are longer than the allowance (tests/long_lists.tests).
- If a hit makes n reads with an ample allowance, any allowance of n or more gives the same values, in no more reads, and isn't cut short. That's tried on random long lists and texts, with unions, conditions and unreadable bytes (tests/allowances.tests).
- A hit doesn't wait for items or bytes that aren't there (timed in test/short_lists.stet and test/short_slices.stet).
- After a refused read, a hit's time doesn't grow with the square of a text's or a list's length (timed in test/refused_lengths.stet).
- Leading zeros, types that are too deep, and values with too much for each byte are refused. That's tried on random literals and types.
- An unfinished expression is refused, whatever the variables and fields are named (tests/names.tests).
- Examples cover the warnings about conditions, reads and variables, merging neighbors into one read, how a text is shown, the other limits, checking symbols, error messages, the machine's instructions and registers, and its pass before each instruction.

Setting a point and looking at a frame aren't proved free of panics, and some of their indexes are checked at run time. Neither happens during a pass. They're tested on odd expressions and extreme symbols, including types that are nested a million times.
