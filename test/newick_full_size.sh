#!/bin/sh
# Times Newick on two million species, and needs about 1 GB of memory.
exec sh tests/build_and_run.sh tests/newick_full_size.stet
