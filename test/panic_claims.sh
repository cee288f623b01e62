#!/bin/sh
# Keeps a first build quick. `stet add` proves each `claim never panics` in the code that a user
# imports, and a few more can add a minute. So any that isn't listed here belongs in proved.stet,
# which is copied without being proved. Run slow/first_build.sh before you add to the list.
set -e
awk '
  BEGIN {
    split("Builder.finish parse parse_newick parse_newick_shape load Tree.save " \
      "Tree.parentheses", calls)
    for (i in calls) listed["lifetree.stet", calls[i]] = 1
    listed["core/parens.stet", "Parens.check_is_tree"] = 1
    listed["core/saved.stet", "decode"] = 1
  }
  FILENAME == "proved.stet" { next }
  /^([a-z]+ )*fn / { name = $0; sub(/^([a-z]+ )*fn /, "", name); sub(/[(<].*/, "", name) }
  /^ *claim .*never panics/ && !((FILENAME, name) in listed) {
    print FILENAME ":" FNR ": every user would wait for the proof that " name " never panics"
    failed = 1
  }
  END { exit failed }
' *.stet core/*.stet core/*/*.stet
