#!/bin/sh
# Needs an optimized build, as full_size.sh does, and about 1 GB of memory.
set -e
folder=$(mktemp -d)
trap 'rm -rf "$folder"' EXIT
stet build tests/huge.stet -o "$folder/huge"
"$folder/huge"
