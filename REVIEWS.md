# Reviews
## 2027-01-08, at 7a3501d
### Bug: after a refused read, one hit can hold the service for minutes
**Input.** `buf` is an array of 131,072 u8s at `first_address`, on a `Machine` with 65,536 bytes of memory, so the array's second half can't be read. The memory holds 65,535 letters and a zero. Set a point with no condition, and pass it once:

    recorder.add(0, ["buf", "text(buf, 131072)"], reads: 131072)

**Right answer.** The read of `buf` is refused, and the text is then read byte by byte, in milliseconds. SPEC.md says that the service isn't held. README.md says that each part of a refused merge adds 15 to 80 ns. The ticket for conditions says that a point with no condition keeps its speed.

**What it did.** That one `recorder.pass` took **160 s**. The same caller took 54 ms at 427aaf9, before conditions were added. Both made 65,537 reads and saved the text. Twice the text takes four times as long.

README.md's own example has it too: "watch them from the lowest address up: 50,000 took 5 ms that way, and 350 ms in reverse". The order that it advises is now by far the slower. For the last three rows, `buf` has 2n bytes, the first n can be read, `reads` is 2n, and the watches are `buf[0]`, `buf[1]` and so on to `buf[n]`.

| One hit | At 427aaf9 | Now |
|-|-|-|
| The input above | 54 ms | 160 s |
| The same at half the size | 17 ms | 37 s |
| The same with 4,096 readable bytes of 8,192 | 3 ms | 0.47 s |
| n = 50,000, from the lowest address up | 33 ms | 96 s |
| n = 5,000, from the lowest address up | 1.4 ms | 0.75 s |
| n = 50,000, in reverse | 0.67 s | 0.83 s |

### For the owner to decide
These follow from rules in NOTES.md, so I don't count them as bugs. A and B are the payments of the ticket for conditions (tests/conditions.stet).
1. **A condition that needs more reads than `reads` stops filtering.** With `reads: 1` and `only_if: "p->card->number == 11"`, passing A, B, B gives three hits, though B's number is 22. With `keep`, the ordinary payments would push out the rare one again. Each frame is marked as cut short, but `add` gives no warning. Should it refuse such a point?
2. **Adding a condition can cost a watch its value,** though the ticket says that each gives what it would with no condition. With `reads: 2`, `p->card->number` on A is 11, but only if `p->amount > 900`, it's unavailable. A record of three i64s that's watched whole takes one read, but three if the condition is its middle field, and it's unavailable with two. These are NOTES.md's two open questions.
3. **A frame's condition can evaluate to false.** That happens if the allowance ran out in the condition, and another pointer had already fetched the bytes that were left. With `p` and `q` both at B and `reads: 1`, `p->amount + (&p->amount)[1] && q->amount > 900` saves a frame, on which it's `false`. So evaluating the condition doesn't always show what went wrong, as README.md suggests. Only `is_cut_short` does.

### What else I tried
I found no wrong value, wrong skip, stray byte or panic.
- About 600,000 passes of 120,000 random points, against a separately written model of a breakpoint. They mixed conditions, lists, slices, texts, unions, circles, pointers to the same place, unreadable bytes, missing registers, both ends of the address space and small allowances, with memory that changed between passes. I checked values, skips, later expressions, the bytes that were read and the plan's bounds, and compared each point with one that had no condition.
- 2,000 of those points with no condition gave the same reads and values as at 427aaf9.
- The ticket's cases 1, 4 and 7, malformed and faulting conditions, nesting at 99 and 100, a sum of 200,000 terms, and a point with a condition and no watches.
- A list that grows to 100,000 nodes and shrinks to two again is as quick as before.
- A record whose padding can't be read is unavailable with no condition, and has its true value if the condition read its fields. A slice rereads the bytes that the condition asked for. NOTES.md allows both, and neither gives a wrong value.

### What's called proved
On a scratch copy, I made a missing operand count as 0, and removed the line that sets `is_cut_short`. All 186 claims were still proved. The committed code does both rightly, but README.md read as though an operator on missing bytes were proved to be unavailable.

## 2027-01-08, at 961d0ef
The code hasn't changed since the review above, so its bug is still open. I found two more.

### Bug 1: after a refused merge, a text or a picked array rereads granted bytes, and later watches are lost
**Input.** A Merchant is 32 bytes, and its one field is `name`, an array of 32 u8s. A `Machine` has 40 bytes of memory. `count`, a u32 at 0x1000, is 7. `p` is in a register, and points to a Merchant at 0x1008, whose name is "Acme Hardware and Garden" and then zeros. So `p[1]` can't be read. Pass this point once:

    recorder.add(0, ["*p", "text(p->name, 32)", "p[1]", "count"], reads: 9)

**Right answer.** There are four reads: 64 bytes at 0x1008 (refused), 32 at 0x1008, 32 at 0x1028 (refused) and 4 at 0x1000. `count` is 7, and the hit isn't cut short. That's what it does with `reads: 30`. NOTES.md's rule 4 says that a common load "is made once, even after a refusal". It also says that a part whose bytes were granted to other parts "costs no read, doesn't cut the hit short", and that a list that's longer than the allowance can get its items "from an array that's watched whole".

**What it did.** It was granted the 32 bytes at 0x1008, and then spent the other seven reads on seven of those same bytes, from 0x1013 to 0x1019. The hit was cut short, and **`count` was unavailable**. It's lost with every allowance from 4 to 13. With 14 the hit makes 13 reads, and only from 23 up does it make four. If `p[1]` can be read, `reads: 2` is enough.

Two other inputs have the same result:
- **Picked fields.** `ring` is an array of 24 Payments, and `bad` is an unreadable u32 just before it. Watching `ring`, `first(ring, 99).amount`, `bad` and `count` takes four reads with `reads: 500`, but loses `count` with `reads: 4`.
- **A condition, with no refusal.** `p` and `q` both point to the Merchant above. Watch `*p`, `*q`, `text(q->name, 32)` and `count`, only if `p->name[0]`. That takes three reads with `reads: 30`. With `reads: 9` it rereads the same seven bytes and loses `count`, which is 7 with no condition.

### Bug 2 (minor): a variable with no name makes unfinished expressions give values
**Input.** `Symbols` accepts a variable whose name is "", as a caller might get from the debug information for an unnamed parameter. Make it an i32 in a register that holds 5000, and let `p->amount` be 950. Set a point with `only_if: "p->amount >"`.

**Right answer.** A BadExpression, as the ticket's case 7 says of that text and of the empty one. A BadSymbol for the variable would do too.

**What it did.** It set the point, and **skipped the payment of 950** with no warning. The empty condition was accepted too. As watches, `p->amount -` gave -4050, and `p->amount++` gave 10950.

### For the owner to decide
These follow from rules in NOTES.md, so I don't count them as bugs.
1. **An outer variable that moves can hide an inner one of the same name.** A variable that moves is listed once for each place, and the narrowest scope wins. Say that the outer `i` is 1, and is listed for instructions 0 to 11, 12 to 15 and 16 to 99, while the inner `i` is 2, for 10 to 19. Then `i` gives 2 at instructions 11 and 17, but 1 at 13, with no warning. Should a variable's scope be given apart from where it's kept?
2. **A linked list doesn't use the array that holds its nodes.** `pool` is 24 Payments, linked in order from `p`. With `reads: 9`, watching `pool`, `first(p, 99).amount` and `count` spends eight reads on bytes that it has, and loses `count`. With `slice(pool, 24, 24)` in place of `pool`, two reads give all three. The rule on overlapping pointers allows that, but the one on lists that get their items "from an array that's watched whole" reads as if it shouldn't happen.
3. **One wild pointer can use up the allowance.** If `p` is wild and `n` is 100, `slice(p, n, 100).amount` spends all nine reads on refusals, though it's unavailable after the first, and a later `count` is lost.

### What else I tried
- 180,000 random points with lists, slices and texts that are longer than the allowance, mixed with whole arrays, pointers to the same place and conditions. In 30,000 of them, unreadable neighbors could be watched too. I ran each with an ample allowance, and then with just the reads that it had used. With the ample one, every value matched a frame that held all of memory, and every hit kept to its plan. There was no panic. Apart from bug 1, the hits that I traced were cut short only where NOTES.md says that a long list's reads aren't merged.
- README.md's three examples, from another project by `stet add`, and the demo. The examples print what it says.
- Odd literals, operators and characters, narrow values in register 255, a point at the last instruction, and removing a point twice. `Symbols` accepts names such as `größe` and `a::b`, but an expression that uses one is refused.
- Large points: 100,000 slices, 1,000 overlapping lists or texts, a path of 100,000 pointers, and a list of 999,999 items. None took over 6 s to set, or 3 s to hit.
- A hit's time can depend on a record's exact size. Picking one field from 250,000 records took 1.4 s if they were 3,632 bytes each, and 49 ms if they were 3,640.
