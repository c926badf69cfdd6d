# Notes

## Open questions about the spec
The spec is a short brief, so these were decided here.
- **What do the inputs look like?** The image is a raw file of one stretch of memory, with 64-bit little-endian words. Its roots and allocations are in a text file, the map.
- **Should the map have a checksum of the image?** It hasn't, so any image of the right size is accepted: a damaged one, another run's, or one that a running simulator is still changing through a memory mapping. A block that's in use may then be called lost.
- **Is a block that's inside a root reachable,** as a stack from the allocator would be? Only if something points at it. Otherwise it's reported as a leak, though its words count as roots. The alternative is to call it reachable.
- **Is a block "reachable" if a start pointer leads to it from a block that's only reached through an interior pointer?** No. It's reachable only if some chain from a root has start pointers all the way. Otherwise it's "interior only".
- **Do interior pointers hold lost blocks together?** Yes. Among lost blocks, any pointer counts.
- **Which leak gets a block that several lead to?** Just one, since bytes are counted once: the one at the highest address. So addresses can decide which call site ranks first, and mending that site alone won't free the block. The alternative is to list shared blocks by themselves.
- **Which bytes rank a call site?** Those of its leaks and of all that hangs beneath them, since that's what mending it would free.
- **Whose mistake is a cycle that several call sites allocated?** The site that allocated most of the cycle's bytes. In a tie, the first by name.

## Rules that must always hold
1. Every allocated block lands in exactly one class, and its bytes are counted once.
2. A block reached from a root through start addresses is never called lost.
3. A block is called lost exactly when no chain of pointers, of either kind, leads to it from a root.
4. A lost cycle that no other lost block points at is reported as one leak.
5. Every lost block is in one leak, whose first block leads to it. A block that merely hangs beneath another is never called a leak.
6. Every aligned word of a root or a block is tested as a pointer, and nothing else is.
7. A map that breaks a rule of its format, or an image that isn't the size that its map gives, is refused, and never gives a report.
8. A map that's cut short at any byte before its `end` is complete never gives a report or a list.
9. No root, register or block in a map is ever silently left out, wherever an end line stands.

## Other rules
- A pointer just past a block's end doesn't point at it.
- A word that's only partly inside a block or a root isn't tested.
- A block of size 0 takes up its one address, and a pointer to that address reaches it.
- A block at address 0 is refused, since every null would point at it.
- Roots may overlap each other, or a block.
- A leak is named by the lowest address in its cycle. A block that points only at itself is reported as a block, and not as a cycle.
- Call sites with equal bytes are in order of name, and leaks with equal bytes in order of address.
- The end line is `end` in lower case. Like any line, it may have blanks around it, and may finish with CR LF or with the file. The word in a call site or a comment isn't an end line.
- More text on the end line, even a comment, gets "nothing can come after end". So does any later line that isn't blank or a comment, including a second `end`. An `end` before the image line gets "expected the image line first".
- If several things are wrong, the message is for the first of these: the earliest bad line, no image line, no end line, blocks that overlap, an image of the wrong size. So a cut that leaves a bad last line is reported as that line.
- A refusal prints nothing on standard output.
- A map with a zero byte anywhere is refused as having one, even in a comment or after the end line.
- A call site has to be UTF-8, and its control characters are printed as U+FFFD.
- An image that changes during the scan is refused, and so is a map that changes before the scan ends. That's judged by a file's size and its time of last change.
- A map may have up to 2,147,483,647 blocks.
