"""Simulates a C program with three mistakes, and saves its memory as leaky.image and leaky.map."""
import random
import struct

BASE = 0x5555_0000_0000
GLOBALS_SIZE = 64
memory = bytearray(GLOBALS_SIZE)
blocks = {}
rng = random.Random(1)


def malloc(size, site):
    address = BASE + len(memory) + 16  # The allocator keeps a header before each block.
    memory.extend(bytes(16 + -(-size // 16) * 16))
    blocks[address] = (size, site)
    return address


def free(address):
    del blocks[address]  # As in C, its bytes stay as they were.


def store(address, value):
    struct.pack_into("<Q", memory, address - BASE, value)


def parse(depth):
    node = malloc(40, "new_node (parser.c:41)")
    store(node, malloc(rng.randrange(4, 30), "copy_name (lexer.c:88)"))
    if depth > 0:
        store(node + 8, parse(depth - 1))
        store(node + 16, parse(depth - 1))
    return node


# Mistake 1: each reload overwrites the global, and never frees the old configuration.
for _ in range(6):
    config = malloc(64, "load_config (config.c:12)")
    store(config, parse(9))
    store(BASE, config)

# Mistake 2: a session and its timer count references to each other, so neither is freed.
for _ in range(20):
    session = malloc(96, "open_session (session.c:30)")
    timer = malloc(32, "start_timer (timer.c:17)")
    store(session, timer)
    store(timer, session)
    store(session + 8, malloc(512, "new_buffer (buffer.c:9)"))

# Mistake 3: a request is freed, but its path isn't.
for _ in range(150):
    request = malloc(48, "read_request (http.c:55)")
    store(request, malloc(rng.randrange(8, 60), "copy_path (http.c:61)"))
    free(request)

# This isn't a mistake: a string library hands out pointers that skip its header.
store(BASE + 8, malloc(264, "new_string (string.c:20)") + 8)

with open("leaky.image", "wb") as image:
    image.write(memory)
with open("leaky.map", "w") as lines:
    print(f"image {BASE:#x} {len(memory)}\nroot {BASE:#x} {GLOBALS_SIZE}", file=lines)
    for address, (size, site) in blocks.items():
        print(f"block {address:#x} {size} {site}", file=lines)
    print("end", file=lines)  # This comes last, once the image is saved too.
