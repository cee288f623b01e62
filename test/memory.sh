#!/bin/sh
# The test runner counts memory in its own way. Only a built program has the real allocator.
exec sh tests/build_and_run.sh tests/memory_full_size.stet
