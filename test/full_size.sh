#!/bin/sh
# Checks answers, memory and time on trees of two million species.
exec sh tests/build_and_run.sh tests/full_size.stet
