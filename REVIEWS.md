# Reviews
## 2027-01-08, at 7a3501d
### Bug: after a refused read, one hit can hold the service for minutes
**Input.** `buf` is an array of 131,072 u8s at `first_address`, on a `Machine` with 65,536 bytes of memory, so the array's second half can't be read. The memory holds 65,535 letters and a zero. Set a point with no condition, and pass it once:

    recorder.add(0, ["buf", "text(buf, 131072)"], reads: 131072)

**Right answer.** The read of `buf` is refused, and the text is then read byte by byte, in milliseconds. SPEC.md says that the service isn't held. README.md says that each part of a refused merge adds 15 to 80 ns. The ticket for conditions says that a point with no condition keeps its speed.

**What it did.** That one `recorder.pass` took **160 s**. The same caller took 54 ms at 427aaf9, before conditions were added. Both made 65,537 reads and saved the text. Twice the text takes four times as long.

README.md's own example has it too: "watch them from the lowest address up: 50,000 took 5 ms that way, and 350 ms in reverse". The order that it advises is now by far the slower. For the last three rows, `buf` has 2n bytes, the first n can be read, `reads` is 2n, and the watches are `buf[0]`, `buf[1]` and so on to `buf[n]`.

| One hit | At 427aaf9 | Now |
|-|-|-|
| The input above | 54 ms | 160 s |
| The same at half the size | 17 ms | 37 s |
| The same with 4,096 readable bytes of 8,192 | 3 ms | 0.47 s |
| n = 50,000, from the lowest address up | 33 ms | 96 s |
| n = 5,000, from the lowest address up | 1.4 ms | 0.75 s |
| n = 50,000, in reverse | 0.67 s | 0.83 s |

### For the owner to decide
These follow from rules in NOTES.md, so I don't count them as bugs. A and B are the payments of the ticket for conditions (tests/conditions.stet).
1. **A condition that needs more reads than `reads` stops filtering.** With `reads: 1` and `only_if: "p->card->number == 11"`, passing A, B, B gives three hits, though B's number is 22. With `keep`, the ordinary payments would push out the rare one again. Each frame is marked as cut short, but `add` gives no warning. Should it refuse such a point?
2. **Adding a condition can cost a watch its value,** though the ticket says that each gives what it would with no condition. With `reads: 2`, `p->card->number` on A is 11, but only if `p->amount > 900`, it's unavailable. A record of three i64s that's watched whole takes one read, but three if the condition is its middle field, and it's unavailable with two. These are NOTES.md's two open questions.
3. **A frame's condition can evaluate to false.** That happens if the allowance ran out in the condition, and another pointer had already fetched the bytes that were left. With `p` and `q` both at B and `reads: 1`, `p->amount + (&p->amount)[1] && q->amount > 900` saves a frame, on which it's `false`. So evaluating the condition doesn't always show what went wrong, as README.md suggests. Only `is_cut_short` does.

### What else I tried
I found no wrong value, wrong skip, stray byte or panic.
- About 600,000 passes of 120,000 random points, against a separately written model of a breakpoint. They mixed conditions, lists, slices, texts, unions, circles, pointers to the same place, unreadable bytes, missing registers, both ends of the address space and small allowances, with memory that changed between passes. I checked values, skips, later expressions, the bytes that were read and the plan's bounds, and compared each point with one that had no condition.
- 2,000 of those points with no condition gave the same reads and values as at 427aaf9.
- The ticket's cases 1, 4 and 7, malformed and faulting conditions, nesting at 99 and 100, a sum of 200,000 terms, and a point with a condition and no watches.
- A list that grows to 100,000 nodes and shrinks to two again is as quick as before.
- A record whose padding can't be read is unavailable with no condition, and has its true value if the condition read its fields. A slice rereads the bytes that the condition asked for. NOTES.md allows both, and neither gives a wrong value.

### What's called proved
On a scratch copy, I made a missing operand count as 0, and removed the line that sets `is_cut_short`. All 186 claims were still proved. The committed code does both rightly, but README.md read as though an operator on missing bytes were proved to be unavailable.
