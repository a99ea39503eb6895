#!/bin/sh
# Runs large.stet on real vector instructions, with AVX-512 if this machine has it, and without.
# Tests and scripts are development builds, which have none.
set -eu

folder=$(mktemp -d)
trap 'rm -rf "$folder"' EXIT

stet build test/large.stet -o "$folder/widest"
"$folder/widest"

stet build test/large.stet --no-avx512 -o "$folder/avx2"
"$folder/avx2"
