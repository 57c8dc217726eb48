#!/bin/sh
# Takes an importer's steps. Each case starts with a new program outside this folder and an empty
# build cache, so it has nothing of the package but what `stet add` copies.
#
#     slow/importer.sh [CASE...]
set -eu

package=$(cd "$(dirname "$0")/.." && pwd)
scratch=$(mktemp -d)
trap 'rm -rf "$scratch"' EXIT
log=$scratch/log

fail() {
  cat "$log"
  echo "importer: FAILED: $name: $1"
  exit 1
}

# Runs stet, which has to exit with 0 and report nothing wrong.
step() {
  started=$(date +%s)
  stet "$@" >"$log" 2>&1 || fail "stet $1 exited with $?"
  if grep -q -e 'error:' -e 'NOT PROVED' -e 'NOT READY' "$log"; then
    fail "stet $1 reported a problem"
  fi

  echo "$name: stet $1 took $(($(date +%s) - started)) s"
}

case_add() {
  step add "$package" local/strand
}

[ $# -gt 0 ] || set -- add
for name in "$@"; do
  export STET_CACHE="$scratch/$name.cache"
  stet new "$scratch/$name" tool empty >"$log" 2>&1 || fail "stet new exited with $?"
  cd "$scratch/$name"
  "case_$name"
done

echo "importer: passed."
