#!/bin/sh
# Tests the output and exit codes of the built program, $PROGRAM. It runs in an empty folder.
set -eu

# Runs a command, saves what it prints in the files out and err, and checks its exit code.
expect_exit() {
  expected_code=$1
  shift
  code=0
  "$@" > out 2> err || code=$?
  if [ "$code" != "$expected_code" ]; then
    echo "$*: expected exit code $expected_code, but got $code: $(cat err)"
    exit 1
  fi
}

expect_text() {
  grep -qF -- "$2" "$1" || { echo "expected '$2' in $1, but got: $(cat "$1")"; exit 1; }
}

printf '12345678' > image
printf 'image 8 8\nregister 8\nblock 8 8 main.c:1\nend\n' > map
expect_exit 0 "$PROGRAM" image map

python3 "$(dirname "$0")/../examples/leaky.py"
expect_exit 1 "$PROGRAM" leaky.image leaky.map
expect_text out "What's lost comes down to 175 leaks from 3 call sites."
expect_text out '1. load_config (config.c:12): 289,470 bytes in 10,235 blocks, 5 leaks'
expect_text out '2. open_session (session.c:30): 12,800 bytes in 60 blocks, 20 leaks'
expect_text out '3. copy_path (http.c:61): 4,977 bytes in 150 blocks, 150 leaks'
expect_text out 'from new_string (string.c:20)  264 bytes in 1 block'
mv out untagged.out

# A root over the whole heap hides most of them, so it gets a warning.
{ grep -vx end leaky.map; printf 'root 0x555500000000 670768\nend\n'; } > covered.map
expect_exit 1 "$PROGRAM" leaky.image covered.map
expect_text out "What's lost comes down to 5 leaks"
expect_text err 'lostblocks: warning: the root at 0x555500000000 covers more than one block'

# Each word of that image is a pointer or 0. With a tag on every pointer, the report is the same.
python3 -c '
from array import array
words = array("Q", open("leaky.image", "rb").read())
open("tagged.image", "wb").write(array("Q", (word and word | 0xb4 << 56 for word in words)))
'
expect_exit 1 "$PROGRAM" tagged.image leaky.map --tag-bits 8
cmp out untagged.out
expect_exit 1 "$PROGRAM" tagged.image leaky.map
expect_text out "What's lost comes down to 12,493 leaks"

# One of 20,000 interior-only call sites is a 48 KB backtrace. The report stays under 1 MB.
python3 -c '
sites = ["frame < " * 6000 + "main"] + [f"site_{n}" for n in range(1, 20_000)]
open("wide.image", "wb").write(bytes(8 * len(sites)))
lines = (f"register {8 * n + 9}\nblock {8 * n + 8} 8 {site}\n" for n, site in enumerate(sites))
open("wide.map", "w").write(f"image 8 {8 * len(sites)}\n" + "".join(lines) + "end\n")
'
"$PROGRAM" wide.image wide.map | head -c 1000000 > out
expect_text out 'frame < main  8 bytes in 1 block'
[ "$(tail -n 1 out)" = '   from site_9999   8 bytes in 1 block' ] || { echo "the rows are padded"; exit 1; }

expect_exit 2 "$PROGRAM" image missing
expect_text err 'no such file or folder'

expect_exit 2 "$PROGRAM" . map
expect_text err "it's a folder"

expect_exit 2 "$PROGRAM" /dev/null map
expect_text err "it's a pipe, a socket or a device"

expect_exit 2 timeout 5 "$PROGRAM" image /dev/zero
expect_text err "line 1: there's a zero byte"

if [ -e /dev/full ]; then
  expect_exit 3 sh -c '"$PROGRAM" image map > /dev/full'
  expect_text err 'the output is incomplete'
fi

expect_exit 0 "$PROGRAM" --help
expect_text out usage

# Two blocks are 8 TB apart in a sparse file, if this disk can have one.
if truncate -s 8T sparse.image 2> /dev/null; then
  printf 'image 0 0x80000000000\nregister 8\nblock 8 8 near\nblock 0x7fffffffff8 8 far\nend\n' > sparse.map
  expect_exit 1 "$PROGRAM" sparse.image sparse.map
  expect_text out 'leak at 0x7fffffffff8: a block of 8 bytes'
  rm sparse.image
fi
