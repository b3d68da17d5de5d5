# snappoint
Inspect a live simulated service without holding it at a breakpoint. You choose an instruction and some typed expressions. The package plans the loads that they need, shares the common ones, and saves just those bytes each time that the program passes. Afterward you browse the frames, and evaluate new expressions against whatever was saved.

## Start here
Add the package to your program with `stet add DIR local/snappoint`, where DIR is this folder.

```stet
import local/snappoint { Field, Record, Recorder, Symbols, Variable }
import local/snappoint/machine { Machine, first_address }

fn main() {
  // What a compiler's debug information would say about the program.
  payment = Record {
    name: "Payment",
    size: 24,
    link: "next",
    fields: [
      Field { name: "amount", offset: 0, type: :i64 },
      Field { name: "next", offset: 8, type: :pointer(:record("Payment")) },
      Field { name: "merchant", offset: 16, type: :u32 },
    ],
  }

  queue = Variable { name: "queue", type: :pointer(:record("Payment")), location: :register(1) }
  var recorder = Recorder(Symbols([payment], [queue]))

  // Watch instruction 1, with at most 8 reads a hit, and keep the latest 100 frames.
  id = recorder.add(1, ["first(queue, 1000).amount"], reads: 8, keep: 100)

  // A circular list of two payments, and a program that wipes the first one's amount.
  var program = Machine([:set(1, first_address), :store(0, 8, 1, 0), :halt], memory_size: 48)
  program.store(first_address, 8, 950)
  program.store(first_address + 8, 8, first_address + 24)
  program.store(first_address + 24, 8, 20)
  program.store(first_address + 32, 8, first_address)
  program.run(edit recorder, steps: 1000)

  point = recorder.point(id) else panic("the point wasn't removed")
  for frame in point.frames() {
    for text in ["first(queue, 5).amount", "queue->amount + queue->next->amount", "queue->merchant"] {
      Console.print("{text} = {frame.evaluate(text)}")
    }
  }
}
```
It prints:
```text
first(queue, 5).amount = [950, 20, <loops back>]
queue->amount + queue->next->amount = 970
queue->merchant = <unavailable: memory at 0x1010>
```
For a larger example, which watches a fraud screening service, run `stet run demo/main.stet`.

## Calls
| Call | What it does |
|-|-|
| `Symbols(records, variables)` | Describes the program. It fails with a BadSymbol if a layout is impossible, or a type is too deep. |
| `recorder.add(instruction, watches, reads, keep, max_items)` | Sets a point. It fails with a BadExpression, which says where the mistake is. Without `keep`, every frame is kept. |
| `recorder.point(id)`, `recorder.remove(id)` | Finds a point, or stops it and hands it over with its frames. |
| `point.hits`, `point.dropped()` | How often the program passed, and how many of those frames `keep` dropped. |
| `point.frame(hit)`, `point.frames()` | One frame, by a hit's number from 1, or all that are kept. |
| `point.plan` | Prints as a list of steps. Its `reads()` and `bytes()` say what a hit can cost, though a merged read that has to be split costs more reads. |
| `frame.watches()` | Each watched expression, with its outcome. |
| `frame.evaluate(text)` | The outcome of any expression: `:value`, `:unavailable`, or a `:fault` such as a null pointer. |
| `frame.usage`, `frame.regions()`, `frame.size()` | The reads that the hit made, whether it ran out, and the bytes that it saved. |

To watch a simulator of your own, have it provide the port `Target`, which reads a register or some bytes. Then, just before each instruction, call `with Target = simulator { recorder.pass(instruction) }`, as machine.stet does. Its `read` is handed an empty list, and has to add all of the bytes, or add none and return false. Any other size is a panic.

## Expressions
| Write | For |
|-|-|
| `score`, `12`, `0x1f`, `true`, `false`, `null` | A variable that's in scope at the instruction, or a literal. A decimal with a leading zero, such as `0644`, is refused, since C would take it for octal. |
| `a.b`, `a->b` | A field. Either spelling goes through a pointer. |
| `*p`, `&x`, `a[i]` | As in C, but an array's index is checked |
| `-x`, `!x` | Negation. `!`, `&&` and `\|\|` take an integer, a bool or a pointer. |
| `* / %`, `+ -`, `&`, `\|`, `== != < <= > >=`, `&&`, `\|\|` | Operators, from the tightest to the loosest. Unlike in C, `a & 4 == 4` is `(a & 4) == 4`. |
| `first(list, 3)` | Up to three items of a linked list or an array. It has to begin the expression, and the count is a literal. |
| `first(list, 3).card->number` | One field from each item of a linked list, without capturing the rest |

The types are integers, bools, pointers, arrays and records, on a little-endian machine with eight-byte pointers. There are no floats, strings or casts.

A type can be at most 1,000 deep, and so can whatever a pointer points to. An integer, a bool or a pointer is 0 deep. An array is one deeper than its item, and a record is one deeper than its deepest field, or 1 deep if it has none.

## Cost
On one busy x86-64 core, a hit on a field through two pointers took 40 to 90 ns, and one with the demo's nine reads 100 to 190 ns (bench/main.stet). An instruction with no point usually costs one table lookup.

`first` is planned item by item, up to its count or just past the allowance, whichever is less. Each item takes 1 to 2 KB while the point is being set. A hit spends no time on the items past where a list ends, loops back or loses its link. `add` refuses a point whose lists need more than `max_items` in all, counting one more for each pointer that's followed from an item. The default is a million, which takes seconds to plan, and 1 GB or more.

After a refused merge, a hit keeps the granted parts in order of address, which adds 15 to 80 ns for each. If one read has thousands of parts, watch them from the lowest address up: 50,000 took 5 ms that way, and 350 ms in reverse.

The time to plan a chain of `&&` or `||` grows with the square of its length: 1,000 loads took 13 ms, and 16,000 took 4 s.

## What's proved, and what's tested
Proved, for any simulator and whatever is in its memory:
- **A frame holds what its own hit was given.** Each of its bytes and registers is one that the simulator gave during that hit, for that address or register, and no address or register that was given is missing. Later hits don't change it. That covers saving the bytes, playing them back and joining them into regions.
- **The right frames are kept.** `point.frame` and `point.frames` give exactly the latest `keep` hits, or all if there's no limit, each under its own number.
- **A pass hits each of its instruction's points once,** changes no other point, and reads nothing outside those hits. Adding or removing a point leaves the others alone, and no id is given out twice.
- **A hit makes no more reads than its point was given,** and never asks for the same address and size twice. `frame.usage.reads` is how many it made, and `is_cut_short` is only true if it made them all.
- **`recorder.pass` ends, and doesn't panic,** if the simulator's calls end, don't panic, and append as many bytes as they say. The exceptions are running out of memory, and a point's count of hits overflowing, which takes 2^56 of them.
- **A load from a frame** gives the number in the saved bytes if one region has them all, and otherwise reports that address as missing. An operator, a record, an array or a list that asks for something missing is missing too, and not shorter or filled in.
- The package's machine gives a hit exactly the bytes that are in its memory.

The compiler checks that a `Target` call can't change its simulator, and that evaluating a frame can't reach one.

The proofs stop at what an expression means. Parsing it, choosing which bytes to read, doing its arithmetic and passing results between its parts are only tested. tests/ compares them with a plain breakpoint, on random expressions and layouts, with padding, unions, circles, wild pointers, unreadable bytes, missing registers, and several points that come and go:
- A watched expression has the value that it had at the hit.
- A new expression is right if its bytes were saved, and otherwise names the first thing that's missing.
- A frame has the bytes that its expressions need, and no others.
- Each read is for some expression, they take their turns in order, and a hit costs no more than its plan says.

That a common load is made once is tested on random mixes of conditions, and on small circular lists (core/capture.tests). That a list which outruns the allowance sets `is_cut_short`, and that a plan keeps to `max_items`, are tested on random lists. Which parts of a refused merge are read is compared with a byte-by-byte model (tests/refusals.tests). That a hit doesn't wait for missing items is timed (test/short_lists.stet). Leading zeros and the limit on depth are tested on random literals and types. Merging neighbors into one read, checking symbols, error messages, the machine's instructions and registers, and its pass before each instruction are tested by examples.

Setting a point and looking at a frame aren't proved free of panics, and some of their indexes are checked at run time. Neither happens during a pass. They're tested on odd expressions and extreme symbols, including types that are nested a million times.
