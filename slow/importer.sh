#!/bin/sh
# Takes an importer's steps. Each case starts with a new program outside this folder and an empty
# build cache, so it has nothing of the package but what `stet add` copies.
#
#     slow/importer.sh [CASE...]
set -eu

package=$(cd "$(dirname "$0")/.." && pwd)
scratch=$(mktemp -d)
trap 'rm -rf "$scratch"' EXIT
log=$scratch/log

fail() {
  cat "$log"
  echo "importer: FAILED: $name: $1"
  exit 1
}

# Runs stet, which has to exit with 0 and report nothing wrong. It mustn't save a proof either, since
# a search that's long in this program may reach its limit in another.
step() {
  started=$(date +%s)
  stet "$@" >"$log" 2>&1 || fail "stet $1 exited with $?"
  if grep -q -e 'error:' -e 'NOT PROVED' -e 'NOT READY' "$log"; then
    fail "stet $1 reported a problem"
  fi

  if [ -d proofs/found ] && ls proofs/found | grep '\.found$'; then
    fail "those proofs took a long search"
  fi

  echo "$name: stet $1 took $(($(date +%s) - started)) s"
}

add() {
  step add "$package" local/strand
}

# Releases the program, which has to print exactly the text that's given.
release_prints() {
  step release
  out/main >"$scratch/printed" 2>"$log" || fail "the release exited with $?"
  printf '%s\n' "$1" | diff - "$scratch/printed" >"$log" || fail "the release printed other lines"
}

paste_example() {
  awk '/^```/ { if (is_inside) exit; is_inside = /stet/; next } is_inside' \
    "$package/README.md" >src/main.stet
}

case_example() {
  add
  paste_example
  release_prints '10888890 row 0;row 1;
Grüße, world / Grüße
Grü 9
12 ß üße
ababababab'
}

case_prove() {
  add
  paste_example
  step prove
}

case_strings() {
  add
  cat >src/main.stet <<'END'
import local/strand { Strand }

fn main() {
  text = Strand("aé日😀b")
  Console.print("{text.length()} {text.char_at(3)} {text.char_at_index(-2)} {text.hash()}")
}
END
  release_prints '5 日 😀 15505351617204725326'
}

case_machine() {
  add
  cat >src/main.stet <<'END'
import local/strand/machine { Machine }

fn main() {
  var machine = Machine.new()
  (first, second) = (machine.new_string(), machine.new_string())
  (code, offset) = (machine.new_number(128_513), machine.new_number(1))
  machine.emit(:from_code_point(first, code))
  machine.emit(:char_at(second, first, offset))
  _ = machine.run_for(10) catch fault { Console.print("{fault}") }
  Console.print("{machine.string(first)}")
}
END
  release_prints 'instruction 1: offset 1 is inside a character
😁'
}

case_everything() {
  add
  sed -e 's|^import ../strand|import local/strand|' \
    -e 's|^import ../machine|import local/strand/machine|' \
    "$package/slow/everything.stet" >src/main.stet
  step prove
  step build
  ordinary=$(tmp/main 2>"$log") || fail "the ordinary build exited with $?"
  release_prints "$ordinary"
}

# A program only proves the claims that it relies on, so this proves all that any program could.
# It does so as on a second machine, which has the program's files and not the cache from adding.
case_claims() {
  add
  export STET_CACHE="$scratch/second.cache"
  step prove deps
}

[ $# -gt 0 ] || set -- example prove strings machine everything claims
for name in "$@"; do
  export STET_CACHE="$scratch/$name.cache"
  stet new "$scratch/$name" tool empty >"$log" 2>&1 || fail "stet new exited with $?"
  cd "$scratch/$name"
  "case_$name"
done

echo "importer: passed."
