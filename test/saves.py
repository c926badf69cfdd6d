#!/usr/bin/env python3
"""Saves a new image while $PROGRAM waits for its map to come through a named pipe.

The simulated machine of src/scenes/changed_files.tests has no pipes. No save here leaks anything.
"""
import os
import shutil
import subprocess
import sys

EARLIER, LATER = 0x1010, 0x1018  # Where each save has its one block.
CHANGED = (2, "", 'lostblocks: "i": it has changed since it was read\n')


def save(name, block):
    with open(name, "wb") as image:
        image.write(block.to_bytes(32, "little"))


def link_to(target):
    os.symlink(target, "link")
    os.rename("link", "i")


def listed(block):
    return (0, f"address\tsize\tclass\tleak\trole\tsite\n{block:#x}\t8\treachable\t-\t-\ta\n", "")


def expect(expected, meanwhile, block, is_link=False):
    """Calls `meanwhile` once the earlier image is open, and then sends the map that has `block`."""
    save("first", EARLIER)
    os.utime("first", (0, 0))  # Another write within a tick of the disk's clock would keep its time.
    if is_link:
        link_to("first")
    else:
        os.rename("first", "i")
    command = [os.environ["PROGRAM"], "i", "pipe", "--blocks"]
    run = subprocess.Popen(command, stdout=subprocess.PIPE, stderr=subprocess.PIPE, text=True)

    # This waits until the program opens the map, which it does after the image.
    with open("pipe", "w") as lines:
        meanwhile()
        lines.write(f"image 0x1000 32\nroot 0x1000 8\nblock {block:#x} 8 a\nend\n")
    output = run.communicate()
    if (run.returncode, *output) != expected:
        sys.exit(f"{meanwhile.__name__}: expected {expected}, but got {(run.returncode, *output)}")


def do_nothing():
    pass


def rewrite():
    save("i", LATER)


def replace():
    save("next", LATER)
    os.rename("next", "i")


def remove():
    os.remove("i")


def replace_with_a_copy():
    shutil.copy2("i", "next")  # This has the same size and time.
    os.rename("next", "i")


def link_to_another():
    save("second", LATER)
    link_to("second")


def link_to_nothing():
    link_to("missing")


def link_to_itself():
    link_to("i")


def move_away_and_back():
    os.rename("i", "away")
    os.rename("away", "i")


os.mkfifo("pipe")
changes = [rewrite, replace, remove, replace_with_a_copy, link_to_another, link_to_nothing, link_to_itself]
for is_link in [False, True]:
    for harmless in [do_nothing, move_away_and_back]:
        expect(listed(EARLIER), harmless, EARLIER, is_link)
    for change in changes:
        for block in [LATER, EARLIER]:
            expect(CHANGED, change, block, is_link)
