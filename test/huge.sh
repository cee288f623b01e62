#!/bin/sh
# Crosses 2^32 parentheses, and needs about 1 GB of memory.
exec sh tests/build_and_run.sh tests/huge.stet
