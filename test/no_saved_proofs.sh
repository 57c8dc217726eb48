#!/bin/sh
# `stet prove` saves a proof in proofs/found/ if it took a long search. Importers don't get those
# files, and the same search may reach its limit in their program, which then can't be released.
set -eu

if [ -d proofs/found ] && ls proofs/found | grep '\.found$'; then
  echo "These proofs took a long search. Split each one, or give it steps, until it's no longer saved."
  exit 1
fi
