#!/bin/sh
# The test runner counts memory in its own way. Only a built program has the real allocator.
set -e
folder=$(mktemp -d)
trap 'rm -rf "$folder"' EXIT
stet build tests/memory_full_size.stet -o "$folder/memory"
"$folder/memory"
