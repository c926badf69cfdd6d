# Lost Block Finder

`lostblocks` finds memory leaks in a program that frees its own memory, as a C program does. A few mistakes can lose ten thousand blocks, since everything that hangs beneath a lost block is lost with it. This command traces those blocks back to the few that were really leaked, and ranks the places in the code that allocated them.

It doesn't run the program. It reads two files that a simulated program saves at one moment:
- The **image** has the raw bytes of the program's memory.
- The **map** is text. It says which addresses those bytes had, and lists each allocated **block** with its **call site**, which is the place in the code that allocated it. It also lists the **roots**, such as globals, stacks and registers, which the program can always read.

`lostblocks` tests every aligned word of the roots and the blocks as a possible pointer. A block is lost if no chain of pointers leads to it from a root.

Given the blocks and pointers that were found, it's proved that just the right blocks are called lost, that each of those is in exactly one leak, and that the totals count each byte once. Reading the two files, choosing which call site to blame and printing the report are mostly just tested. [The last section](#whats-proved-and-whats-tested) gives the details.

## An example
You need Stet and Python 3. From the top of this project, these commands build the checker, save the memory of a simulated program that has three mistakes as leaky.image and leaky.map, and check it:

    stet build -o tmp/lostblocks
    python3 examples/leaky.py
    tmp/lostblocks leaky.image leaky.map --leaks 1

The last one prints this report, and exits with 1 because something is lost:

```text
               blocks    bytes
reachable       2,047   57,825
interior only       1      264
lost           10,445  307,247
total          12,493  365,336

What's lost comes down to 175 leaks from 3 call sites.

1. load_config (config.c:12): 289,470 bytes in 10,235 blocks, 5 leaks
   leaked, from load_config (config.c:12)  320 bytes in 5 blocks
   beneath, from new_node (parser.c:41)    204,600 bytes in 5,115 blocks
   beneath, from copy_name (lexer.c:88)    84,550 bytes in 5,115 blocks
   leak at 0x555500000050: a block of 64 bytes, with 58,028 bytes in 2,046 blocks beneath
   and 4 more leaks

2. open_session (session.c:30): 12,800 bytes in 60 blocks, 20 leaks
   leaked, from open_session (session.c:30)  1,920 bytes in 20 blocks
   leaked, from start_timer (timer.c:17)     640 bytes in 20 blocks
   beneath, from new_buffer (buffer.c:9)     10,240 bytes in 20 blocks
   leak at 0x55550009bf30: a cycle of 128 bytes in 2 blocks, with 512 bytes in 1 block beneath
   and 19 more leaks

3. copy_path (http.c:61): 4,977 bytes in 150 blocks, 150 leaks
   leaked, from copy_path (http.c:61)  4,977 bytes in 150 blocks
   leak at 0x5555000a0190: a block of 59 bytes
   and 149 more leaks

Reachable only through interior pointers:
   from new_string (string.c:20)  264 bytes in 1 block
```

## How to read the report
The table at the top puts each block in one of three classes:
- A block is **reachable** if some chain of pointers from a root leads to it, and each points at a block's start.
- It's **interior only** if a chain leads to it, but every such chain has a pointer into the middle of a block. It may well be in use, so it doesn't count as lost. The report ends with the call sites of these blocks.
- It's **lost** if no chain leads to it.

A **leak** is a lost block, or a cycle of them, that no other lost block points at. The other lost blocks hang **beneath** a leak that leads to them. Each leak is charged to one call site, and the sites are ranked by the bytes of their leaks and of all that's beneath.

So start with the first site. In the example, five blocks from `load_config` were leaked, and they took 10,230 blocks from `new_node` and `copy_name` with them. Freeing those five configurations, with all that they own, would recover 289,470 of the 307,247 lost bytes.

Under each site, the "leaked" rows say where the leaks' own blocks were allocated, and the "beneath" rows say where the rest were. Then come its largest leaks, each with its address. A cycle's address is that of its lowest block.

A call site that's over 100 columns wide, as it's shown, doesn't count towards its table's width. Its row has the whole name, two spaces and the amount.

## Options and exit codes
The command is `lostblocks IMAGE MAP`, and it takes these options:
- `--leaks N` lists each call site's N largest leaks, and 3 by default.
- `--blocks` prints a tab-separated line for every block in place of the report, with its address, size, class, leak, role and call site.
- `--tag-bits N` follows [pointers that carry a tag](#tagged-pointers) in their top N bits.

The exit code is 0 if nothing is lost, 1 if something is, 2 for bad input and 3 if the output couldn't be written. It's 102 if memory runs out, and 141 if the output's reader goes away.

## The inputs
The image is a file of raw memory, in one region or many, with 64-bit little-endian words. It can't be a pipe. The map looks like this, and examples/leaky.py shows how to write both:

```text
# Numbers are in decimal, or in hex after 0x.
# The file has a header, and then the globals, the heap and the stack.
skip 64
image 0x601000 4096
image 0x555500000000 135168
image 0x7ffc00000000 8192
root 0x601000 4096
root 0x7ffc00001f00 256
register 0x555500000048
block 0x555500000040 24 new_node (parser.c:41)
end
```

| Line | What it says |
|-|-|
| `image ADDRESS SIZE` | A region of memory, whose bytes come next in the file. Its address is a multiple of 8, and its size may be odd or 0. |
| `skip SIZE` | The file's next bytes aren't memory, such as a header or padding. They're never tested. |
| `root ADDRESS SIZE` | Memory whose words the program can always read, such as globals or a stack |
| `register VALUE` | A root that isn't in memory |
| `block ADDRESS SIZE SITE` | An allocation. Its call site is the rest of the line. |
| `end` | The map is whole. The word is alone on its line, and only blank lines and comments may follow. |

A line ends at a line feed, and may have CRs at either end. One with a CR inside it, between things other than blanks and CRs, is refused, even if it's a comment, since the CR could hide another line.

Image and skip lines come before all the others, and there has to be an image line. The file holds their bytes back to back, in the order of the lines, so its size has to be their sum. Regions may be in any order, anywhere in the 64-bit address space, but can't overlap.

Regions whose addresses touch are continuous memory, even if they're apart in the file. A root or a block may run across them, but can't have a byte in a gap, and a value in a gap points at nothing. Blocks may come in any order, but can't overlap.

A writer adds `end` last, once the image is saved too. A map without it is refused, since it may have been cut short. That goes for an older map too, until the line is added.

Both files have to be from the same moment. There's no checksum, so another run's image of the same size can give a wrong report with no warning. Stop the simulated program, or copy its memory, first, since writes through a memory mapping can go unnoticed, and so can one long write that's already under way.

The image is opened before the map is read, so it has to be in place when `lostblocks` starts, even if the map comes from a pipe. It's refused if its size or its time of last change alters before the scan ends, or if its name leads to another file, or to none, once the map has been read.

## What can mislead you
### A leak can be missed
A number that happens to look like a pointer keeps a block alive.

Lying inside a root doesn't make a block reachable, or a heap that's carved out of a global array could never show a leak. But every word of a root is tested, even in a lost block or in free space, so **leave the heap out of the roots, or most leaks will be missed.** To keep an allocated stack from being called lost, add a `register` line with its address.

If one root line wholly holds two or more blocks, this is printed on standard error:

    lostblocks: warning: the root at 0x555500000000 covers more than one block, so leaks may be missed

It's printed once, for the lowest such root, with or without `--blocks`, and never with a refusal. It changes neither standard output nor the exit code. An empty block takes up its one address. **Other overlaps go unwarned,** though they can hide leaks too: a root that holds one block alone, such as an allocated stack, or only parts of others, and a heap that's covered by a root for each block.

### The wrong call site can get the blame
A cycle is charged to the call site that allocated most of its bytes, so a pointer back to an owner can move the blame. If a lost 16-byte block from `load_config` points at two 40-byte blocks from `new_node`, the report ranks `load_config`. If the nodes also point back at it, the three are one cycle, and the report ranks `new_node`, though the mistake is the same. `load_config` is then only one of its "leaked" rows.

A block that several leaks lead to goes to the leak at the highest address. So addresses can decide which call site ranks first, and mending that site alone may not free the block.

## Tagged pointers
On 64-bit ARM an allocator may keep a tag in a pointer's top byte, and a lock-free list often keeps a counter in its top 16 bits. `--tag-bits N`, from 0 to 16 and 0 by default, takes the top N bits as zero in every word and register that's tested as a pointer. What's left points at a block's start, into its middle or at nothing, and tags needn't agree. With `--tag-bits 8`, 0x2a00555500001000 points at 0x555500001000, and 0x2a01555500001000 doesn't. The addresses on image, root and block lines carry no tag, and nor do those in the output.

**With more tag bits, more numbers look like pointers, so a leak is more easily missed.** Give no more than the program uses.

A block whose own address uses those bits, as a kernel's do, has no room for a tag. A value that's its address as it stands, or is inside it, still points at it. One with other top bits doesn't, so a tagged kernel heap can't be checked.

## Speed
A server's heap of 10 million blocks, with a 2.3 GB image and a 610 MB map, takes 0.45 to 0.65 s and 265 MB on four shared cores, if the files are in the page cache. About a fifth of that time is the system copying them. Spread over 300 regions across 46 TB, it takes a tenth longer, and the same memory. To make that heap, in one region or in 300:

    stet build bench/server_heap.stet -o tmp/server_heap && tmp/server_heap tmp
    tmp/server_heap tmp --regions 300

With `--tag-bits N`, that command tags every pointer. A tagged heap takes the same memory, but it can take longer. With `--tag-bits 16`, 10 million blocks in 300 regions took 27% longer than without tags in one trial, and 45% longer in another. If a block's own address uses the tag's bits, the image is scanned twice, which takes a little over twice as long and half as much memory again.

A sparse image's holes are read if they're inside a block, so a huge block that was never touched is slow. One of 64 GB took 15 s.

Each step runs on all cores:
1. The map is parsed in parts, with vector code for the usual lines. Each block is packed into eight bytes, and they're sorted by address. The image and skip lines, and all of a map from a pipe, are parsed on one core.
2. The image is read in pieces. Vector code discards the words that are outside the heap's range, and a bitmap finds each other word's block, usually without a search. The bitmap takes up to 1/32 of the distance from the first block to the last, in which a gap between regions counts as at most 64 bytes. If that would be over 8 MB and over 512 bytes a block, it's made coarser, and most words need a search. With more than 8 tag bits, text looks like addresses, so another pass discards the words that point into long gaps between regions.
3. Each core searches from some of the roots with marks of its own, and they pool them now and then.
4. The lost blocks are dealt into piles with no pointers between them, and each pile is searched for its leaks.
5. The leaks are ranked, and the report is written.

What can't be divided is slower. One scattered chain of 3 million blocks takes 1 s if it's reachable, and 1.9 s if it's lost. A 512 MB image of nothing but random pointers takes 0.6 s if its blocks are reachable, and about 2 s if all are lost. The server's heap takes 3 s if one more block is a terabyte away in the same region of a sparse image. If that block has its own region at the top of the address space, it takes 1.2 s, since text then looks like pointers until it's looked up. 100,000 small regions take 0.2 s. Three million separate leaks take 430 MB, and a million different call sites 500 MB.

## What's proved, and what's tested
The proofs are about the code that the program runs, on any number of cores. They say what's true of any answer that it gives. That it gives one, and doesn't refuse good input or stop at a failed check, is only tested.

**Proved of the findings.** These start from the blocks that were read from the map and the pointers that the scan found. Reading and scanning are only partly proved, so a block or a pointer that they missed would still give a wrong report.
- Every block gets exactly one class, as it's defined above. So a block reached from a root through start addresses is never called lost, and only lost blocks point at a lost block (`classes.classify`).
- Every lost block, and no other, is in exactly one leak. The block that names the leak leads to all the rest of it (`leaks.group`).
- A block that merely hangs beneath another is never called a leak. Just the leak's own block or cycle counts as leaked, and a cycle is named by its lowest address (`leaks.group`).
- A lost cycle that no other lost block points at is one leak (`leaks.a_cycle_is_one_leak`).
- Each leak is charged to just one call site, with the right numbers of blocks and bytes, both leaked and beneath. A site's total is the sum of its leaks, and also of its rows. The sites' totals count each lost byte once (`ranking.rank_culprits`).
- The totals at the top of the report count each block and its bytes once, under its own class (`report.write`).
- `--blocks` works from those same classes, leaks and roles (`Classes.list`, `AllLeaks.by_block`).

**Proved of reading the map:**
- The blocks that were read from an accepted map are in order, and don't overlap (`Parser.finish`).
- The code that reads one line at a time takes only `end` as the end line, and accepts only blank lines and comments after it. A map is accepted only once it has been seen to end (`Parser.add_line`, `Parser.finish`).
- That code accepts no line with a CR inside it (`Parser.add_line`). The quick reader of block lines has its own check, which is only tested.
- A large map is read in parts. Joining them keeps the total number of roots, registers and blocks, and refuses a part that has any of those, or another `end`, after the end line (`Parser.append`).
- The search for a root to warn of finds the lowest that wholly holds two of the blocks that were read, and finds none only if there's none (`covering_roots.lowest`).

**Proved of the scan:**
- Taking off a tag clears just the top N bits. So if an address doesn't use those bits, any tag there leaves just that address (`pointer.without_tag`, `pointer.a_tag_changes_nothing`).
- Once the regions are laid out, each byte of memory is pointed at by its own address and no other. A value in a gap points at nothing (`Layout.only_its_address_points_at`, `Layout.offset_of`, `Layout.measure_from`).
- Looking up a byte finds the block that has it, if there is one, and says whether it's that block's start (`BlockIndex.pointer_to`).
- Of the words that are picked for testing, each one that points into a block without its tag is found, in order, and no other is. The quick passes that discard words never drop such a pointer (`Sieve.cover`, `Sieve.sift`, `vacancies.find`).

**Checked on every run,** which the proofs rely on. If a check fails, the program stops.
- Every pointer that was found leads to a block, and every block has a list of its pointers (`Graph.new`).
- The lost blocks are shared out among the cores in piles, and no pointer leads from one pile to another.
- Most indexes and sums are in range.

**Only tested.** What follows isn't proved. Besides examples, the tests compare the program with two other checkers, neither of which it ever runs. The **model**, in src/model.tests, is a slow checker that's written from the spec. The **plain versions**, in src/plain, are simple forms of the program's steps, which can take larger heaps than the model can. The tests of the whole command are in src/scenes.
- **The scan finds just the image's pointers.** Every class rests on that. Reading the image in pieces, picking the words to test, and noting which block or root holds each pointer aren't proved. The whole scan is compared with the model.
- **The blocks, roots and registers are those that the map lists,** and a map with a mistake, a zero byte or a CR inside a line is refused. Reading a map quickly, or in parts, is tested against reading it a line at a time, and that is tested by examples, and on random maps with every mix of line endings.
- **The output doesn't depend on how memory is divided, ordered or padded.** Laying out the regions, refusing those that overlap, placing roots and blocks in them, and reading each byte from its place in the file aren't proved. Random heaps are cut up and saved in random ways, and compared with the model.
- **Tags that fit change nothing in the output.** Passing `--tag-bits` to the scan, taking the tags off registers, and the second scan for blocks whose addresses use those bits aren't proved. Heaps with random tags are compared with the model, and with the same heaps without tags.
- Tests check which leak gets a block that several lead to, which call site a leak is charged to, which site's row a block is in, that a site is listed only once, and the order of sites and leaks. These are compared with the plain versions, and those with the model.
- Turning the findings into the report's text, the `--blocks` list, the warning and the exit code is only tested.
- A map that was cut short, or has more after its end line, is refused. Splitting it into lines and reading them quickly aren't proved. Random maps are cut at every byte, and given an end line at every place.
- A file that's rewritten between its opening and the scan's end is refused, as is an image that's replaced before the map has been read. Each is tried before every file operation of a run, and a script tries them on an image whose map comes from a pipe.

Scripts run the built program on a million blocks, on 100,000 regions, both also with `--tag-bits`, on a sparse image of 8 TB, and on 20,000 call sites of which one has 48 KB.
