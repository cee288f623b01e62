#!/bin/bash
# Follows README.md as a newcomer would, with an empty cache, and checks the wait and what's added.
# Run it from the project's top. It takes about five minutes, and needs the git history.
set -eu
package=$PWD
baseline=1e2fb12  # A first build may take at most a tenth longer than with this commit's package.
folder=$(mktemp -d)
trap 'wait; rm -rf "$folder"' EXIT
TIMEFORMAT='%R %U %S'
export LC_NUMERIC=C

fail() { echo "first_build: $1" >&2; exit 1; }

# Prints README.md's first program, or its second.
readme_program() {
  awk -v wanted="$1" '/^```/ { on = /stet/ && ++seen == wanted; next } on' "$package/README.md"
}

# Runs stet, and adds its times to the file ../times. It shows the output only if stet fails.
# Without the subshell, `time` would also count a background job that ended meanwhile.
timed_stet() {
  (time stet "$@" >../log 2>&1) 2>>../times || fail "$(cat ../log)"
}

expect_output() {
  [ "$(tmp/main)" = "$1" ] || fail "expected '$1', but the program printed '$(tmp/main)'"
}

# Makes a project with a cache of its own, adds the package at $2, and builds the first program.
first_build() {
  mkdir -p "$folder/$1/cache"
  export STET_CACHE=$folder/$1/cache
  cd "$folder/$1"
  stet new relatives tool empty >log 2>&1 || fail "$(cat log)"
  cd relatives
  timed_stet add "$2" trees/lifetree
  readme_program 1 >src/main.stet
  timed_stet build
  expect_output $'3 species\nhuman, chimpanzee, blue whale\n(((()())())())'
}

git clone -q . "$folder/baseline"
git -C "$folder/baseline" checkout -q $baseline

# A shared machine's speed drifts by more than a tenth from one run to the next, so these run at the
# same time. That narrows any gap on the clock, so their processor times are compared too.
first_build old "$folder/baseline" &
old_build=$!
first_build new "$package"
wait $old_build

read -r old_clock old_cpu new_clock new_cpu < <(awk '
  { clock[FILENAME] += $1; cpu[FILENAME] += $2 + $3 }
  END { for (i = 1; i <= 2; i++) printf "%d %d ", clock[ARGV[i]], cpu[ARGV[i]]; print "" }
' "$folder/old/times" "$folder/new/times")
echo "At $baseline: $old_clock s on the clock, and $old_cpu s of processor time"
echo "Now: $new_clock s on the clock, and $new_cpu s of processor time"

readme_program 2 >src/main.stet
SECONDS=0
timed_stet build
((SECONDS < 10)) || fail "a second build took $SECONDS s"
expect_output $'apes\n(human:6,chimp:6)apes:84;'

for file in "$package"/*.stet; do
  name=${file##*/}
  cmp -s "$file" "deps/trees.lifetree/$name" || fail "$name didn't come with the package"
done

for name in no_query_panics_or_hangs no_step_panics writing_newick_never_panics_or_hangs \
  written_newick_reads_back; do
  grep -q "fn $name(" deps/trees.lifetree/*.stet || fail "$name didn't come with the package"
done

cat >src/main.stet <<'END'
import trees/lifetree

fn main() {
  tree = lifetree.sample(2_000_000, 0)
  Console.print("{tree.node_count()} {tree.save().size} {tree.memory_size()}")
}
END
timed_stet build
expect_output '3749584 937424 1363668'

((10 * new_clock <= 11 * old_clock && 10 * new_cpu <= 11 * old_cpu)) ||
  fail "adding and building took over a tenth longer than at $baseline"
echo "first_build: passed"
