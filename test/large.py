#!/usr/bin/env python3
"""Runs $PROGRAM on a large heap whose answer is known from how it was built.

The blocks are scattered, so that every pointer misses the cache. An argument sets how many blocks
each of the five structures has. The files are left in the working folder, for timing by hand.
"""
import os
import random
import shutil
import subprocess
import sys
import time
from array import array

BASE = 0x7F00_0000_0000
SLOT = 64  # Each block has 48 of its slot's bytes.
SIZE = 48
count = int(sys.argv[1]) if len(sys.argv) > 1 else 200_000
rng = random.Random(1)

slots = list(range(5 * count))
rng.shuffle(slots)
names = ["tree", "interior", "chain", "ring", "single"]
parts = {name: slots[i * count : (i + 1) * count] for i, name in enumerate(names)}
tree, interior, chain, ring, single = parts.values()
words = array("Q", bytes(len(slots) * SLOT))


def address(slot):
    return BASE + slot * SLOT


def store(slot, field, value):
    words[slot * SLOT // 8 + field] = value


for i in range(count):
    if i > 0:
        store(tree[(i - 1) // 2], (i - 1) % 2, address(tree[i]))
        store(interior[i - 1], 0, address(interior[i]) + 8)
        store(chain[i - 1], 0, address(chain[i]))
    store(ring[i - 1], 0, address(ring[i]))
    store(ring[i], 1, address(ring[i - 1]))
    store(single[i], 0, address(tree[i]))
    store(tree[i], 2, address(chain[i]) + SIZE)  # This is just past the block's end.
    store(tree[i], 7, address(single[i]))  # This is in free memory.

# The last block is three times as large as the rest together, and is mostly noise. Its last word
# is all that keeps the tree alive.
buffer = address(len(slots))
noise = rng.randbytes(3 * SLOT * 5)
buffer_size = len(noise) * count + 8
with open("large.image", "wb") as image:
    words.tofile(image)
    image.writelines(noise for _ in range(count))
    image.write(address(tree[0]).to_bytes(8, "little"))

with open("large.map", "w") as lines:
    lines.write(f"image {BASE:#x} {len(slots) * SLOT + buffer_size}\n")
    lines.write(f"register {buffer:#x}\nregister {address(interior[0]) + 8:#x}\n")
    lines.write(f"block {buffer:#x} {buffer_size} buffer\n")
    for name, part in parts.items():
        lines.writelines(f"block {address(slot):#x} {SIZE} {name}\n" for slot in part)
    lines.write("end\n")

start = time.monotonic()
command = [os.environ["PROGRAM"], "large.image", "large.map", "--leaks", "1"]
run = subprocess.run(command, capture_output=True, text=True)
print(f"{len(slots) + 1:,} blocks in {time.monotonic() - start:.2f} s")


def amount(blocks):
    return f"{blocks * SIZE:,} bytes in {blocks:,} block{'s' * (blocks != 1)}"


expected = f"""
    blocks bytes
    reachable {count + 1:,} {count * SIZE + buffer_size:,}
    interior only {count:,} {count * SIZE:,}
    lost {3 * count:,} {3 * count * SIZE:,}
    total {5 * count + 1:,} {5 * count * SIZE + buffer_size:,}
    What's lost comes down to {count + 2:,} leaks from 3 call sites.
    1. chain: {amount(count)}, 1 leak
    leaked, from chain {amount(1)}
    beneath, from chain {amount(count - 1)}
    leak at {address(chain[0]):#x}: a block of {SIZE} bytes, with {amount(count - 1)} beneath
    2. ring: {amount(count)}, 1 leak
    leaked, from ring {amount(count)}
    leak at {address(min(ring)):#x}: a cycle of {amount(count)}
    3. single: {amount(count)}, {count:,} leaks
    leaked, from single {amount(count)}
    leak at {address(min(single)):#x}: a block of {SIZE} bytes
    and {count - 1:,} more leaks
    Reachable only through interior pointers:
    from interior {amount(count)}
"""
if run.returncode != 1 or run.stdout.split() != expected.split():
    sys.exit(f"expected:{expected}but got exit code {run.returncode}:\n{run.stdout}{run.stderr}")

# A counter in each pointer's top 16 bits changes nothing, once the option says so.
tagged_words = array("Q", (word and word | (n % 65521) << 48 for n, word in enumerate(words)))
shutil.copyfile("large.image", "tagged.image")
with open("tagged.image", "r+b") as image:
    tagged_words.tofile(image)
tagged = subprocess.run(
    [command[0], "tagged.image", *command[2:], "--tag-bits", "16"], capture_output=True, text=True
)
if (tagged.returncode, tagged.stdout) != (1, run.stdout):
    sys.exit(f"with tags, got exit code {tagged.returncode}:\n{tagged.stdout}{tagged.stderr}")

# A map reads the same from a pipe, and a mistake far into a large one is reported with its line.
with open("large.map") as lines:
    text = lines.read()
piped = subprocess.run(
    [command[0], "large.image", "/dev/stdin", *command[3:]], input=text, capture_output=True, text=True
)
if (piped.returncode, piped.stdout) != (1, run.stdout):
    sys.exit(f"from a pipe, got exit code {piped.returncode}:\n{piped.stdout}{piped.stderr}")


def expect_refusal(damaged, problem):
    with open("damaged.map", "w") as lines:
        lines.write(damaged)
    for source, piped_text in [("damaged.map", ""), ("/dev/stdin", damaged)]:
        for options in [[], ["--blocks"]]:
            arguments = [command[0], "large.image", source, *options]
            got = subprocess.run(arguments, input=piped_text, capture_output=True, text=True)
            if (got.returncode, got.stdout, got.stderr) != (2, "", f"lostblocks: in the map, {problem}\n"):
                sys.exit(f"{arguments}: expected {problem}, but got exit code {got.returncode}: {got.stderr}")


body = text.removesuffix("end\n")
end_line = len(slots) + 5
expect_refusal(body + "block 1 1 outside\nend\n", f"line {end_line}: this isn't all inside the image")
expect_refusal(text + "end", f"line {end_line + 1}: nothing can come after end")

# The map is cut, or ended, just before its first lost block.
kept = body[: body.index(f"block {address(chain[0]):#x} ")]
for cut in [kept, body]:
    expect_refusal(cut, "there's no end line, so it may have been cut short")
expect_refusal(kept + "end\n" + body[len(kept) :], f"line {2 * count + 6}: nothing can come after end")

# A lone CR would hide the first lost block in the call site before it.
hidden = kept.removesuffix("\n") + "\r" + text[len(kept) :]
expect_refusal(hidden, f"line {2 * count + 4}: there's a carriage return inside the line")
