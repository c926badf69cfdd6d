#!/usr/bin/env python3
"""Saves a new image while $PROGRAM waits for its map to come through a named pipe.

The simulated machine of src/main.tests has no pipes. No save here leaks anything.
"""
import os
import subprocess
import sys

EARLIER, LATER = 0x1010, 0x1018  # Where each save has its one block.
CHANGED = (2, "", 'lostblocks: "i": it has changed since it was read\n')


def save(name, block):
    with open(name, "wb") as image:
        image.write(block.to_bytes(32, "little"))


def listed(block):
    return (0, f"address\tsize\tclass\tleak\trole\tsite\n{block:#x}\t8\treachable\t-\t-\ta\n", "")


def expect(expected, meanwhile, block):
    """Calls `meanwhile` once the earlier image is open, and then sends the map that has `block`."""
    save("i", EARLIER)
    os.utime("i", (0, 0))  # Another write within a tick of the disk's clock would keep its time.
    command = [os.environ["PROGRAM"], "i", "pipe", "--blocks"]
    run = subprocess.Popen(command, stdout=subprocess.PIPE, stderr=subprocess.PIPE, text=True)

    # This waits until the program opens the map, which it does after the image.
    with open("pipe", "w") as lines:
        meanwhile()
        lines.write(f"image 0x1000 32\nroot 0x1000 8\nblock {block:#x} 8 a\nend\n")
    output = run.communicate()
    if (run.returncode, *output) != expected:
        sys.exit(f"{meanwhile.__name__}: expected {expected}, but got {(run.returncode, *output)}")


def do_nothing():
    pass


def rewrite():
    save("i", LATER)


def replace():
    save("next", LATER)
    os.rename("next", "i")


def remove():
    os.remove("i")


os.mkfifo("pipe")
expect(listed(EARLIER), do_nothing, EARLIER)
for block in [LATER, EARLIER]:
    for change in [rewrite, replace, remove]:
        expect(CHANGED, change, block)
