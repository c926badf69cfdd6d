# Notes

## Open questions about the spec
None.

## Rules that must always hold
1. Every allocated block lands in exactly one class, and its bytes are counted once.
2. A block reached from a root through start addresses is never called lost.
3. A block is called lost exactly when no chain of pointers, of either kind, leads to it from a root.
4. A lost cycle that no other lost block points at is reported as one leak.
5. Every lost block is in one leak, whose first block leads to it. A block that merely hangs beneath another is never called a leak.
6. Every aligned word of a root or a block is tested as a pointer, and nothing else is.
7. A map that breaks a rule of its format, or an image that isn't the size that its map gives, is refused, and never gives a report.
8. A map that's cut short at any byte before its `end` is complete never gives a report or a list.
9. No root, register or block in a map is ever silently left out, wherever an end line stands, and however a line ends. A line with a CR inside it is refused.
10. The same memory, roots, registers and blocks give the same output and exit code, however the memory is divided into regions, however those are ordered in the file, and whatever is skipped.
11. A map with one image line and no skip line gives the output and exit code that it gave before there could be more, and as quickly, if it was accepted then.
12. A pointer whose tag fits in the top `--tag-bits` bits keeps its block alive just as it would without the tag. A block whose own address uses those bits leaves no room for a tag. A value that's its address as it stands, or is inside it, still points at it, and one with other top bits doesn't. So a tagged kernel heap can't be checked.
13. Without `--tag-bits`, or with `--tag-bits 0`, every output and exit code is what it was before there was such an option, and comes as quickly.
14. An image that's seen to change after it's opened and before the scan ends, or is replaced before the map has been read, never gives a report or a list.
15. A root line that wholly holds two or more blocks gets a warning on standard error, unless the run is refused. The warning changes neither standard output nor the exit code.
16. A call site that's over 100 columns wide is shown whole, and pads no other row.

Rules 11 and 13 give way to rules 9, 14, 15 and 16.

## Other rules
- The image is a raw file of regions of memory and skipped bytes, back to back in the order of their lines. Its roots and allocations are in the map.
- The image's name is looked up once more, just after the map has been read. Another file there is refused even if it has the same bytes. A rename or a removal after that changes nothing, since the open file is the one that's scanned.
- An empty region overlaps nothing and holds no block. A root of size 0 may stand at its address, as at any region's end.
- A file can hold 2^56 bytes, as one region can. The line that takes the sum past that gets "the sizes add up to more than a file can hold". Each gap between regions also counts as up to 64 bytes of the memory's own 2^56, and if only that takes it past, the first line after the image and skip lines gets the message.
- Until there's been an image line, any line but a skip line gets "expected the image line first", even an unknown one. A late image or skip line gets "image and skip lines have to come first", whatever its numbers are.
- An image line's own mistakes are reported before its overlap with an earlier region, and that before a sum that's too large.
- There's no checksum of the image, so any image of the right size is accepted.
- Lying inside a root doesn't make a block reachable, though its words count as roots.
- A block that several leaks lead to goes to the leak at the highest address.
- A start pointer from a block that's "interior only" doesn't make its target reachable.
- Among lost blocks, any pointer counts, including an interior one.
- A cycle is charged to the call site that allocated most of its bytes. In a tie, that's the first by name.
- A pointer just past a block's end doesn't point at it.
- With `--tag-bits`, one value can point at two blocks: at one whose address uses the tag's bits, as it stands, and at another without its tag. It keeps both alive.
- A word that's only partly inside a block or a root isn't tested.
- A block of size 0 takes up its one address, and a pointer to that address reaches it.
- A block at address 0 is refused, since every null would point at it.
- Roots may overlap each other, or a block.
- The warning about a root comes before the report or the list, so it's printed even if they can't be written.
- A leak is named by the lowest address in its cycle. A block that points only at itself is reported as a block, and not as a cycle.
- Call sites with equal bytes are in order of name, and leaks with equal bytes in order of address.
- The end line is `end` in lower case. Like any line, it may have blanks around it, and may finish with CR LF or with the file. The word in a call site or a comment isn't an end line.
- More text on the end line, even a comment, gets "nothing can come after end". So does any later line that isn't blank or a comment, including a second `end`.
- If several things are wrong, the message is for the first of these: the earliest bad line, no image line, no end line, blocks that overlap, an image of the wrong size. So a cut that leaves a bad last line is reported as that line. A file that has changed may be reported in place of any of them.
- A refusal prints nothing on standard output.
- A map with a zero byte anywhere is refused as having one, even in a comment or after the end line.
- A CR inside a line is reported before the line's other mistakes, except a zero byte, even in a comment or after the end line. Only line feeds count lines. At either end of a line, a form feed counts as a blank, so a CR beside it there is accepted.
- A call site has to be UTF-8, and its control characters are printed as U+FFFD.
- An image or a map that changes between its opening and the scan's end is refused, even if the two would have matched. That's judged by a file's size and its time of last change.
- A map may have up to 2,147,483,647 blocks.
