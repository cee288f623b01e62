#!/bin/sh
# Needs an optimized build, as full_size.sh does, and about 1 GB of memory.
set -e
folder=$(mktemp -d)
trap 'rm -rf "$folder"' EXIT
stet build tests/newick_full_size.stet -o "$folder/newick_full_size"
"$folder/newick_full_size"
