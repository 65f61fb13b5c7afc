#!/bin/sh
# Runs the optimized code on real threads: random chains against the plain filters, a picture of
# 100 megapixels against one filter at a time, and the demo.
set -e

folder=$(mktemp -d)
trap 'rm -rf "$folder"' EXIT
stet build testing/threads.stet -o "$folder/threads"
stet build bench/main.stet -o "$folder/bench"
stet build demo/main.stet -o "$folder/demo"

cd "$folder"
./threads
./bench 12001 8401
./demo
test "$(head -n 1 demo.ppm)" = "P6 1200 800 255"
test "$(wc -c < demo.ppm)" -eq $((16 + 1200 * 800 * 3))
