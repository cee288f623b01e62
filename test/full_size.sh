#!/bin/sh
# A .stet script would get a development build, which runs vector code a lane at a time. The rule
# about time is for the build that a user ships.
set -e
folder=$(mktemp -d)
trap 'rm -rf "$folder"' EXIT
stet build tests/full_size.stet -o "$folder/full_size"
"$folder/full_size"
