#!/bin/sh
# Most laptops and desktops have no AVX-512, and the rule about time has to hold on them too.
set -e
folder=$(mktemp -d)
trap 'rm -rf "$folder"' EXIT
stet build tests/wide_nodes.stet --no-avx512 -o "$folder/wide_nodes"
"$folder/wide_nodes"
