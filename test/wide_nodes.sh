#!/bin/sh
# Most laptops and desktops have no AVX-512, and the rule about time has to hold on them too.
exec sh tests/build_and_run.sh tests/wide_nodes.stet --no-avx512
