# Notes

## Open questions about the spec
None.

## Rules that must always hold
1. Every allocated block lands in exactly one class, and its bytes are counted once.
2. A block is called lost exactly when no chain of pointers, of either kind, leads to it from a root. So a block reached from a root through start addresses is never called lost.
3. Every lost block is in one leak, whose first block leads to it. A lost cycle that no other lost block points at is reported as one leak, and a block that merely hangs beneath another is never called a leak.
4. Every aligned word that's wholly inside a root or a block is tested as a pointer, and no other word is.
5. A map is read whole or refused: no root, register or block is ever silently left out, wherever an end line stands, and however a line ends. It's refused if it breaks a rule of its format, has a CR inside a line, is cut short at any byte before its `end` is complete, or gives another size than the image has. A refusal prints nothing on standard output.
6. An image or a map that's seen to change between its opening and the scan's end is refused, even if the two would have matched. That's judged by a file's size and its time of last change. An image that's replaced before the map has been read is refused too, even by a file with the same bytes. A rename or a removal after that changes nothing.
7. The same memory, roots, registers and blocks give the same output and exit code, however the memory is divided into regions, however those are ordered in the file, and whatever is skipped.
8. A pointer whose tag fits in the top `--tag-bits` bits keeps its block alive just as it would without the tag. A block whose own address uses those bits leaves no room for a tag. A value that's its address as it stands, or is inside it, still points at it, and one with other top bits doesn't. So one value can keep two blocks alive: one as it stands, and another without its tag.
9. A root line that wholly holds two or more blocks gets a warning on standard error, unless the run is refused. The warning changes neither standard output nor the exit code. It comes before the report or the list, so it's printed even if they can't be written.
10. A call site that's over 100 columns wide is shown whole, and pads no other row.

## Other rules

### What a map may have
- The end line is `end` in lower case. Like any line, it may have blanks around it, and may finish with CR LF or with the file. The word in a call site or a comment isn't an end line.
- At either end of a line, a form feed counts as a blank, so a CR beside it there is accepted.
- A map with a zero byte anywhere is refused as having one, even in a comment or after the end line.
- An empty region overlaps nothing and holds no block. A root of size 0 may stand at its address, as at any region's end.
- A file can hold 2^56 bytes, as one region can. The line that takes the sum past that gets "the sizes add up to more than a file can hold". Each gap between regions also counts as up to 64 bytes of the memory's own 2^56, and if only that takes it past, the first line after the image and skip lines gets the message.
- Roots may overlap each other, or a block.
- A map may have up to 2,147,483,647 blocks. One at address 0 is refused, since every null would point at it.
- A call site has to be UTF-8, and its control characters are printed as U+FFFD.

### Which message a refusal gets
- If several things are wrong, the message is for the first of these: the earliest bad line, no image line, no end line, blocks that overlap, an image of the wrong size. So a cut that leaves a bad last line is reported as that line. A file that has changed may be reported in place of any of them. Only line feeds count lines.
- Within any line, even a comment or one after the end line, a zero byte is reported first, then a CR inside it, and then its other mistakes. An image line's own mistakes come before its overlap with an earlier region, and that before a sum that's too large.
- Until there's been an image line, any line but a skip line gets "expected the image line first", even an unknown one. A late image or skip line gets "image and skip lines have to come first", whatever its numbers are.
- More text on the end line, even a comment, gets "nothing can come after end". So does any later line that isn't blank or a comment, including a second `end`.

### What's reported
- A pointer just past a block's end doesn't point at it, but a pointer to the address of a block of size 0 reaches that block.
- Among lost blocks, any pointer counts, including an interior one.
- A block that points only at itself is reported as a block, and not as a cycle.
- Call sites with equal bytes go by name, both in the ranking and for the blame of a cycle. Leaks with equal bytes are in order of address.
