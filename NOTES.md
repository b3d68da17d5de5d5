# Notes
## Rules that must always hold
1. What I watched has the value that it had at that moment, whatever the service did afterward.
2. I'm never shown a guess. If an answer needs a byte that wasn't captured, I'm told that it's unavailable.
3. A hit never makes more reads than I allowed, even on a circular list, and whatever a length holds.
4. Only the bytes that my expressions need are saved, and a load that they have in common is made once, even after a refusal.
5. Watching never changes, stops or crashes the service, whatever is in its memory.
6. The service doesn't wait for items or bytes that aren't there.
7. Nothing past a length, a limit or a text's zero is read or saved, unless another expression needs it.
8. A pass is skipped only if its condition was false at that moment.
9. A skipped pass leaves nothing saved, and never costs me a frame that I had.
10. A refused read never makes a hit's time grow with the square of a text's or a list's length.
11. If a hit makes n reads with an ample allowance, any allowance of n or more gives the same values, in no more reads, and the hit isn't cut short. This outranks saving a read with a small allowance.
12. An unfinished expression is refused, whatever my variables and fields are named.

## Other rules
README.md explains the terms, and gives the rules that aren't here.

### Reads
- **When needs are merged.** Needs that touch or overlap are one read, if they're reached through the same pointer and under the same guards. A gap is never read to save a read. The allowance changes neither which needs are merged nor whose turn a merged read takes. Lists share their nodes' reads even if one begins further along.
- **What guards a need.** Memory on the right of `&&` or `||` is only needed when the left doesn't decide. Each picked item, and each byte of a zero-ended text, has a guard of its own, which is that the length reaches it. Slices with the same `items` and `length` share those guards. A load's guards are those of every expression that makes it, so with `a && p->x + p->y` and `b && p->x`, x and y are read apart, and x just once. So are an item's touching fields, when another expression needs just one.
- **What's read whole.** A slice's whole items, or a text with a length, are one read of exactly their bytes. It's never merged or split, even if the condition or earlier reads gave some of its bytes. A whole record or array is read with its padding, so it's lost if that can't be read. A register that's named anywhere is always saved, and whole.
- **How watches read around the condition.** They make the reads that they would with no condition, less the bytes that it asked for through the same pointer in that pass. Each stretch that's left is one read, in the turn of the first watch that needs it. It's saved or lost by itself, even within a whole record or array.
- **What follows a refusal.** Each part of a refused merged read is tried in its own expression's turn, and is tried whole if any of its bytes is missing. A pointer that's refused in its first turn isn't followed, even if a later part is granted its bytes. A hit goes on to a slice's later items after a picked field is refused or meets a null pointer, but a zero-ended text stops at a refused byte.
- **When a read is left out.** Such a read costs nothing, doesn't cut the hit short, and can still lead to further memory. It's left out in these cases, whichever pointer led to it. Reads that overlap in any other way are both made, and the frame shows their bytes once.
  - The hit has already made a read of the same address and size, even one that was refused.
  - It's a part of a merged read, and other parts of that read were granted all of its bytes. Merged reads of the same address and size count as one.
  - It lies wholly inside one slice's whole items, or one text with a length, that the hit already has. That holds for any number of a list's nodes, but not for a read that lies across two slices.
  - It lies inside an array that's watched whole, once a text or picked fields have gone through more of that array's items than the allowance has reads. The same goes for a read that the condition made of those items.

### Values
- A list is a chain of linked records, or an array. `first` doesn't read its last item's link, so it can't say whether there are more. It stops when it returns to a node that it has passed.
- A list, a slice or a text that was only partly captured can be evaluated with a smaller count, which gives the part that's there.
- To evaluate a record or an array later, its fields are enough, but a record with no fields needs all of its bytes.
- Memory that was refused is unavailable, like memory that nobody asked for. `frame.usage` counts the refusals.
- A slice's `items` and `length` are always worked out, in that order. So an array that's reached through a null pointer is a fault, even if no item is wanted.
- If an expression meets several problems, the leftmost is reported. A fault in one item of a list or a slice is the whole one's.
- Arithmetic is exact, and a result that fits neither an i64 nor a u64 is an overflow. Addresses wrap around, as the machine's do.
- A pointer can only be compared with a pointer, and only for equality. For arithmetic, write `&p[i]`.
- `*&x` is x, even at address 0. Any other pointer is null if it's 0.
- A variable or a field may have no name, but no expression can mean it.

### Limits
- Whether a slice "could take 4 GiB or more" goes by the least of the limit, an array's length and a constant `length`, and not by the range of `length`'s type. A plan's bytes go by the same count.
- The limit of 1,000 for each byte goes by the whole value or item, with its padding, and not by each record inside it. A count, a limit or a constant length of 0 gives no item, so it isn't refused.
