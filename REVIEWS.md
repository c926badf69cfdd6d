# Reviews

## 2027-01-07, at b41ba25

### Bug: an image that's rewritten while the map is being read gives a wrong report, with no warning
README.md said that "a file that's rewritten during the run" is refused. NOTES.md only promises that for the scan, but nothing tells a user when the scan starts.

Here are two saves of a program that leaks nothing. The second is saved while the first is being checked: the image in place, and then the map by a rename. The `register` lines only make the map take a moment to read, as a large heap's does.

    image() { python3 -c "import sys; sys.stdout.buffer.write(($1).to_bytes(32, 'little'))" > i; }
    map() {
      printf 'image 0x1000 32\nroot 0x1000 8\nblock %s 8 a\n' $1
      yes 'register 0' | head -n 20000000
      echo end
    }
    map 0x1010 > m; map 0x1018 > next; image 0x1010
    tmp/main i m --blocks & sleep 0.03; image 0x1018; mv next m; wait $!

- **The right answer** is a refusal with exit code 2, as for a rewrite a moment later, or else the list for either save. In each, the block is reachable and the exit code is 0.
- **The program** printed `0x1010 8 lost 0x1010 leaked a` and exited with 1, three times out of three. That heap never existed, and a block whose start was in a root is called lost.

The window is narrow. The new image has to be the same size, and be whole before the map has been read, and the map mustn't be rewritten in place before the scan ends. A test in src/main.tests expects a rewrite "before the scan" to be accepted.

### For the owner to decide
README.md or NOTES.md names each of these, and each can mislead a user.
1. **A root that covers the heap hides most leaks.** The words of lost blocks and of free space then count as roots. With `root 0x555500000000 670768` added to README.md's example, its 175 leaks of 307,247 bytes become 5 of 320. Two blocks that only point at each other give "No blocks are lost" and exit code 0. That's what a heap in a global array gets, if the globals are given as one root. Should a root leave out the blocks inside it, or should there be a warning?
2. **A tagged pointer to a block at a high address isn't followed.** With `--tag-bits 8`, `register 0xf4ff800000001000` leaves the block at 0xffff800000001000 lost, with no warning. This is NOTES.md's open question.
3. **Addresses can decide which call site ranks first.** If 8-byte leaks from sites a and b both point at one 800-byte block, b gets 808 bytes and a gets 8, just because b's block is higher. The report doesn't say that the block is shared.
4. **Another run's image of the same size is accepted,** since there's no checksum. It gives the same false leak as the bug above.

### What was tried, and found right
- About 17,000 small random heaps, and 387 of 8,191 to 270,000 blocks, against a separate checker in Python. The report, `--blocks` and the exit code all agreed, on 1, 3 and 4 cores, from a file and from a pipe. They had tags of up to 16 bits, unaligned and empty blocks, blocks of up to 20 MB, shuffled and empty regions up to the top of the address space, skip lines, up to 40,000 call sites, CR LF, a byte order mark and odd spacing.
- Two million blocks as chains, a grid, hubs, ties, separate call sites, separate regions and separate roots each took under 2 s. A 5 GB block and an 8 TB sparse image took under 3 s. The slowest was a million blocks 64 KB apart in a 64 GB sparse image, at 9 s. The same 8 MB root of pointers, listed 500 times, took 4 s and 2 GB.
- Malformed numbers, control characters in call sites, a 100 MB call site, a block listed 5,000 times, a map given twice over, swapped arguments and bad options.
- Inputs through links, a named pipe and a pipe that stalls for 70 s, the program piped into itself, and a closed standard output.
