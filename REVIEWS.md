# Reviews

Since these reviews, the first one's bug and items 6, 9 and 10 have been fixed. Item 1 now gets a warning, and the owner has kept item 2 as a rule.

## 2027-01-07, at b41ba25

### Bug: an image that's rewritten while the map is being read gives a wrong report, with no warning
README.md said that "a file that's rewritten during the run" is refused. NOTES.md only promises that for the scan, but nothing tells a user when the scan starts.

Here are two saves of a program that leaks nothing. The second is saved while the first is being checked: the image in place, and then the map by a rename. The `register` lines only make the map take a moment to read, as a large heap's does.

    image() { python3 -c "import sys; sys.stdout.buffer.write(($1).to_bytes(32, 'little'))" > i; }
    map() {
      printf 'image 0x1000 32\nroot 0x1000 8\nblock %s 8 a\n' $1
      yes 'register 0' | head -n 20000000
      echo end
    }
    map 0x1010 > m; map 0x1018 > next; image 0x1010
    tmp/main i m --blocks & sleep 0.03; image 0x1018; mv next m; wait $!

- **The right answer** is a refusal with exit code 2, as for a rewrite a moment later, or else the list for either save. In each, the block is reachable and the exit code is 0.
- **The program** printed `0x1010 8 lost 0x1010 leaked a` and exited with 1, three times out of three. That heap never existed, and a block whose start was in a root is called lost.

The window is narrow. The new image has to be the same size, and be whole before the map has been read, and the map mustn't be rewritten in place before the scan ends. A test in src/main.tests expects a rewrite "before the scan" to be accepted.

### For the owner to decide
README.md or NOTES.md names each of these, and each can mislead a user.
1. **A root that covers the heap hides most leaks.** The words of lost blocks and of free space then count as roots. With `root 0x555500000000 670768` added to README.md's example, its 175 leaks of 307,247 bytes become 5 of 320. Two blocks that only point at each other give "No blocks are lost" and exit code 0. That's what a heap in a global array gets, if the globals are given as one root. Should a root leave out the blocks inside it, or should there be a warning?
2. **A tagged pointer to a block at a high address isn't followed.** With `--tag-bits 8`, `register 0xf4ff800000001000` leaves the block at 0xffff800000001000 lost, with no warning. This is NOTES.md's open question.
3. **Addresses can decide which call site ranks first.** If 8-byte leaks from sites a and b both point at one 800-byte block, b gets 808 bytes and a gets 8, just because b's block is higher. The report doesn't say that the block is shared.
4. **Another run's image of the same size is accepted,** since there's no checksum. It gives the same false leak as the bug above.

### What was tried, and found right
- About 17,000 small random heaps, and 387 of 8,191 to 270,000 blocks, against a separate checker in Python. The report, `--blocks` and the exit code all agreed, on 1, 3 and 4 cores, from a file and from a pipe. They had tags of up to 16 bits, unaligned and empty blocks, blocks of up to 20 MB, shuffled and empty regions up to the top of the address space, skip lines, up to 40,000 call sites, CR LF, a byte order mark and odd spacing.
- Two million blocks as chains, a grid, hubs, ties, separate call sites, separate regions and separate roots each took under 2 s. A 5 GB block and an 8 TB sparse image took under 3 s. The slowest was a million blocks 64 KB apart in a 64 GB sparse image, at 9 s. The same 8 MB root of pointers, listed 500 times, took 4 s and 2 GB.
- Malformed numbers, control characters in call sites, a 100 MB call site, a block listed 5,000 times, a map given twice over, swapped arguments and bad options.
- Inputs through links, a named pipe and a pipe that stalls for 70 s, the program piped into itself, and a closed standard output.

## 2027-01-07, a second review, at cc9e0d4

No new bug was found. The code hasn't changed since the review above, so its bug is still open.

### For the owner to decide
None of these breaks a rule as NOTES.md gives it, but each can hurt a user.

5. **A pointer back to an owner moves the blame to the wrong call site.** A lost 16-byte block from `load_config` points at two 40-byte blocks from `new_node`, and the report ranks `load_config`. If the nodes also point back at it, the report has `1. new_node: 96 bytes in 3 blocks, 1 leak`, and `load_config` is only one of its rows. The mistake is the same, but a cycle is charged to the site with most of its bytes. Parent pointers are common, and README.md doesn't give that rule.
6. **A program that's piped into the checker can be checked against its last run's image.** That happens if it saves the image by a rename, even though it writes the map afterwards, as README.md asks. Neither save here leaks, but it printed `0x1018 8 lost 0x1018 leaked a` and exited with 1, three times out of three. README.md says that the image has to be in place at the start. Should a run be refused if the image's name has come to mean another file?

       image() { python3 -c "import sys; sys.stdout.buffer.write(($1).to_bytes(32, 'little'))"; }
       map() { printf 'image 0x1000 32\nroot 0x1000 8\nblock %s 8 a\nend\n' $1; }
       image 0x1010 > i
       { image 0x1018 > next; mv next i; map 0x1018; } | tmp/main i /dev/stdin --blocks

7. **An image can change all through the scan and not be refused,** if one long `write` over it was already under way. Its size and time of last change then stay the same, so watching it from the start, for the bug above, wouldn't catch this. Both saves here fit the one map and leak nothing. It printed `0x1010 8 lost 0x1010 leaked a`, three times out of three. README.md warns of writes through a memory mapping, but not of this.

       import os, subprocess, threading, time
       N = 1 << 30
       def save(at): m = bytearray(N); m[at:at + 2] = b"\x10\x10"; return m
       open("m", "w").write(f"image 0x1000 {N}\nroot 0x1000 8\nroot {0x1000 + N - 8} 8\nblock 0x1010 8 a\nend\n")
       open("i", "wb").write(save(0))
       threading.Thread(target=os.write, args=(os.open("i", os.O_WRONLY), save(N - 8))).start()
       time.sleep(0.05); subprocess.run(["tmp/main", "i", "m", "--blocks"])

8. **A huge block that was never touched takes minutes.** A sparse image's holes are read if they're inside a block. One 64 GB block of nothing but a hole took 16 s, and a 1 TB one took 6 minutes, though zeros point at nothing. The answer was right. It isn't counted as a bug, since only a reservation of hundreds of gigabytes takes that long.
9. **One long call site pads every row of its table.** With 20,000 interior-only sites, of which one is a 48 KB backtrace, a 1 MB map gave a report of over 900 MB, nearly all spaces.
10. **A line that ends in a lone CR can swallow the next,** in a map whose other lines end in LF. In `# globals\rroot 0x1000 8`, the root is part of the comment, so its block is called lost with no warning. After a block line, it becomes part of the call site. A lone CR could be refused, as a zero byte is.

### What was tried, and found right
- 678 random heaps of up to 140,000 blocks, against a new checker in Python. The report's words and numbers, `--blocks` and the exit code all agreed. They ran with `STET_CORES` from 1 to 256, and 150 ran under valgrind, which has no AVX-512. Over 400 had maps large enough to be read in parts, with comments of up to 10 MB among the image lines, among the blocks and after `end`. Others had terabytes between blocks, sizes and numbers of call sites at the limits of their packed fields, and tagged heaps that cross 2^48, 2^56 and 2^63.
- 18,000 changes of one byte to a block line that's among good ones. Each was read correctly, or refused with the right line number.
- The server's heap gives the same report on 1 to 256 cores, and as the builds from before regions and before tags. Its median time was 0.70 s against their 0.68 and 0.67 s, and single runs vary by more than that. With 16 tag bits it took 0.7 s, or 0.8 s in 300 regions and 1.9 s in 100,000.
- Two million 4 KB blocks, and five million with long call sites, decimal addresses, tabs or comments, each took under 4 s. 200,000 lost 8 KB tables of pointers took 7 s.
- Low limits on memory, stack, open files and output size, a full disk, and a slow reader of a non-blocking pipe. Each gave the whole answer, or else exit code 2, 3 or 102.
