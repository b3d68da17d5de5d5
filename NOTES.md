# Notes
## Rules that must always hold
1. What I watched has the value that it had at that moment, whatever the service did afterward.
2. I'm never shown a guess. If an answer needs a byte that wasn't captured, I'm told that it's unavailable.
3. A hit never makes more reads than I allowed, even on a circular list, and whatever a length holds.
4. Only the bytes that my expressions need are saved, and a load that they have in common is made once, even after a refusal.
5. Watching never changes, stops or crashes the service, whatever is in its memory.
6. The service doesn't wait for items or bytes that aren't there.
7. Nothing past a length, a limit or a text's zero is read or saved, unless another expression needs it.
8. A pass is skipped only if its condition was false at that moment.
9. A skipped pass leaves nothing saved, and never costs me a frame that I had.
10. A refused read never makes a hit's time grow with the square of a text's or a list's length.
11. If a hit makes n reads with an ample allowance, any allowance of n or more gives the same values, in no more reads, and the hit isn't cut short. This outranks saving a read with a small allowance.
12. An unfinished expression is refused, whatever my variables and fields are named.

## Other rules
- Any simulator can be watched through `Target`.
- A point is hit just before its instruction runs.
- A point's condition is worked out first, and is true or false as it would be on the left of `&&`. One that's a fault or is unavailable counts as true, even if it's the allowance that it ran out of.
- A skipped pass reads no memory and no register for the watches, so the condition's reads are never merged with theirs. It counts only in `skipped`.
- A frame has its condition's bytes and registers, and its usage and allowance count those reads, but the condition isn't one of its watches.
- In a hit, the watches make the reads that they would with no condition, less the bytes that the condition asked for through the same pointer in that pass. Each stretch that's left is one read, in the turn of the first watch that needs it. A slice's whole items and a counted text are still read whole.
- One read is one request for one run of bytes, whether or not it's granted. Registers aren't reads. The bytes of a hit are bounded by its expressions, and not by the allowance.
- Reads go to a point's expressions in the order that they were given.
- Needs that touch or overlap, and are reached through the same pointer under the same `&&` or `||` conditions, are one read. A load's conditions are those of every expression that makes it, so with `a && p->x + p->y` and `b && p->x`, x and y are read apart, and x just once. So are an item's touching fields, when another expression needs just one. A gap is never read to save a read.
- A record or an array that's watched whole is read whole, with its padding, so it's lost if that can't be read. But if the condition asked for some of it, each piece around those bytes is saved or lost by itself. To evaluate one later, its fields are enough, but a record with no fields needs all of its bytes.
- If the target refuses a merged read, its parts are tried one by one, each in its own expression's turn. The refused read and each try count against the allowance.
- A part whose bytes were all granted to other parts of the same merged read costs no read, doesn't cut the hit short, and can lead to further memory. One with any byte missing is tried whole. Merged reads of the same address and size count as one, whichever pointers led to them.
- A pointer that's refused in its first turn isn't followed, even if a later expression's part is granted its bytes.
- Within a hit, a read of the same address and size is never made twice, even if it was refused. Reads that overlap only because two pointers happen to be close are both made, unless the later one is inside a slice, and the frame shows their bytes once.
- The memory on the right of `&&` or `||` is captured only when the left doesn't decide. A register that's named anywhere is always saved, and whole.
- A list is a chain of linked records, or an array. A pointer with a separate length is watched with `slice` or `text`.
- A slice's `items` and `length` are always worked out, in that order. So an array that's reached through a null pointer is a fault, even if no item is wanted.
- A slice's whole items, and a counted text, are one read of exactly their bytes. It's never merged or split, and is made even if earlier reads gave some of its bytes.
- Whether they "could take 4 GiB or more" goes by the least of the limit, an array's length and a constant `length`, and not by the range of `length`'s type. A plan's bytes go by the same count.
- Once a hit has those bytes, a later read that lies wholly inside them costs nothing, doesn't cut the hit short, and can lead to further memory. That holds for any pointer, and for any number of a list's nodes. A read that lies across two slices is made.
- A picked item is needed under a condition of its own, which is that the length reaches it, and so is a byte of a zero-ended text. Slices with the same `items` and `length` share those conditions.
- A list may have more items than the allowance has reads, and get them from a slice. A text or picked fields may get them from their own array too, if it's watched whole, but a linked list's nodes cost reads there. Once a text or picked fields are that far into such an array, a later read inside the array is left out too, as is one inside a read that the condition made of the same items.
- The allowance doesn't change which needs are merged, or whose turn a merged read takes. Lists share their nodes' reads even if one begins further along.
- A hit goes on to a slice's later items after a picked field is refused or meets a null pointer. A zero-ended text stops at a byte that's refused.
- `first` doesn't read its last item's link, so it can't say whether there are more. It stops when it returns to a node that it has passed.
- A list, a slice or a text that was only partly captured is unavailable, and not shorter. A smaller count gives the part that's there.
- Memory that the target refused is unavailable, like memory that nobody asked for. `frame.usage` counts the refusals.
- If an expression meets several problems, the leftmost is reported. A fault in one item of a list or a slice is the whole one's.
- Arithmetic is exact, and a result that fits neither an i64 nor a u64 is an overflow. Addresses wrap around, as the machine's do.
- A pointer can only be compared with a pointer, and only for equality. For arithmetic, write `&p[i]`.
- `*&x` is x, even at address 0. Any other pointer is null if it's 0.
- If several variables of one name are in scope, the narrowest scope wins, and in a tie the first that was listed.
- A variable or a field may have no name, but no expression can mean it.
- The limit of 1,000 for each byte goes by the whole value or item, with its padding, and not by each record inside it. A count, a limit or a constant length of 0 gives no item, so it isn't refused.
- Brackets and prefix operators nest at most 99 deep, to protect the stack. A type takes less than 4 GiB.
