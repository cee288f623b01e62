#!/bin/sh
# Builds a full-size program and runs it, for the scripts in test/. It takes the program's file, and
# then any flags for `stet build`.
#
# A .stet script would get a development build, which runs vector code a lane at a time. The rules
# about time and memory are for the build that a user ships.
set -e
folder=$(mktemp -d)
trap 'rm -rf "$folder"' EXIT
stet build "$@" -o "$folder/program"
"$folder/program"
