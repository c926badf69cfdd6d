#!/usr/bin/env python3
"""Runs $PROGRAM on 100,000 regions from all over the address space, saved in a random order.

They're in pairs that touch, and a block runs across each pair. Its second half points at the next
block of its chain. An argument sets how many pairs there are.
"""
import os
import random
import subprocess
import sys
import time

count = int(sys.argv[1]) if len(sys.argv) > 1 else 50_000
rng = random.Random(1)

# A pair's regions have 16 and 13 bytes, so there's a gap after each pair.
SIZE = 29
starts = {8, (1 << 64) - 32}
while len(starts) < count:
    starts.add(rng.randrange(2, (1 << 59) - 1) * 32)
blocks = sorted(starts)
rng.shuffle(blocks)
kept, lost = blocks[: count // 2], blocks[count // 2 :]


def word(value):
    return value.to_bytes(8, "little")


# Each block's first half points into the gaps on both sides of a lost block.
regions = []
for chain in [kept, lost]:
    for address, following in zip(chain, chain[1:] + [0]):
        near = rng.choice(lost)
        regions.append((address, word(near - 1) + word(near + SIZE)))
        regions.append((address + 16, word(following) + b"spare"))
rng.shuffle(regions)

# The skipped bytes would keep the lost chain alive, if they were tested.
image, lines = [], []
for address, contents in regions:
    skipped = word(lost[0])[: rng.choice([0, 3, 8])]
    image += [skipped, contents]
    lines += [f"skip {len(skipped)}\n", f"image {address:#x} {len(contents)}\n"]
with open("regions.image", "wb") as file:
    file.writelines(image)

# The long call site makes the map large enough to be read in parts.
site = "new_node" + " (inlined)" * 12
head = "".join(lines)
body = f"register {kept[0]:#x}\n" + "".join(f"block {at:#x} {SIZE} {site}\n" for at in blocks) + "end\n"


def expect(text, expected, *options):
    with open("regions.map", "w") as file:
        file.write(text)
    for source, piped_text in [("regions.map", ""), ("/dev/stdin", text)]:
        start = time.monotonic()
        arguments = [os.environ["PROGRAM"], "regions.image", source, "--blocks", *options]
        got = subprocess.run(arguments, input=piped_text, capture_output=True, text=True)
        print(f"{len(regions):,} regions from {source} in {time.monotonic() - start:.2f} s")
        if (got.returncode, got.stdout, got.stderr) != expected:
            sys.exit(f"got exit code {got.returncode}:\n{got.stdout[:1000]}{got.stderr}")


def expect_refusal(text, problem):
    expect(text, (2, "", f"lostblocks: in the map, {problem}\n"))


findings = dict.fromkeys(kept, "reachable\t-\t-") | dict.fromkeys(lost, f"lost\t{lost[0]:#x}\tbeneath")
findings[lost[0]] = f"lost\t{lost[0]:#x}\tleaked"
rows = "".join(f"{at:#x}\t{SIZE}\t{findings[at]}\t{site}\n" for at in sorted(blocks))
listed = (1, "address\tsize\tclass\tleak\trole\tsite\n" + rows, "")
expect(head + body, listed)

# Most of these addresses use the bits that a tag would have, and they still have to be followed.
expect(head + body, listed, "--tag-bits", "16")

expect_refusal(head, "there's no end line, so it may have been cut short")
expect_refusal(
    f"{head}image {kept[0] + 24:#x} 1\n{body}", f"line {len(lines) + 1}: this overlaps an earlier region"
)
expect_refusal(
    head + body.replace("end\n", "skip 0\nend\n"),
    f"line {len(lines) + count + 2}: image and skip lines have to come first",
)
