#!/bin/sh
# Checks the size of the reserved stack that README.md gives. It makes its own build, since the
# development build that tests use takes more memory.
set -eu

stet build bench/memory.stet -o tmp/memory
size=$(tmp/memory)
echo "each place of a reserved stack takes $size bytes"
[ "$size" = 144 ]
