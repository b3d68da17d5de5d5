# Notes
## Open questions
- **What is one read?** SPEC.md doesn't say. Here it's one request for one run of bytes, of any length, whether or not the target grants it. Registers aren't reads. The bytes of a hit are bounded by its expressions, and not by the allowance.
- **What is a list?** Here it's a chain of records that ends in a null pointer, or an array of a fixed length. A pointer with a separate length can only be indexed.
- **Whose simulator?** SPEC.md names none. The package has a small machine of its own, and a port for any other.

## Rules that must always hold
1. What I watched has the value that it had at that moment, whatever the service did afterward.
2. I'm never shown a guess. If an answer needs a byte that wasn't captured, I'm told that it's unavailable.
3. A hit never makes more reads than I allowed, even on a circular list.
4. Only the bytes that my expressions need are saved, and a load that they have in common is made once.
5. Watching never changes, stops or crashes the service, whatever is in its memory.
