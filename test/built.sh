#!/bin/sh
# Runs the optimized code on real threads: random chains against the plain filters, streamed tiles
# against buffered ones with and without AVX-512, a picture of 100 megapixels against one filter at
# a time, the batch against the checksums that buffered tiles gave, and the demo.
set -e

folder=$(mktemp -d)
trap 'rm -rf "$folder"' EXIT
stet build testing/threads.stet -o "$folder/threads"
stet build testing/methods.stet -o "$folder/methods"
stet build testing/methods.stet --no-avx512 -o "$folder/methods-narrow"
stet build bench/main.stet -o "$folder/bench"
stet build bench/batch.stet -o "$folder/batch"
stet build demo/main.stet -o "$folder/demo"
cp test/batch.sums "$folder"

cd "$folder"
./threads

# These two are the slowest, so they run side by side.
./methods-narrow 1000 &
narrow=$!
./methods || { wait "$narrow"; exit 1; }
wait "$narrow"

./bench 12001 8401
./batch 1 > sums
diff batch.sums sums
./demo
test "$(head -n 1 demo.ppm)" = "P6 1200 800 255"
test "$(wc -c < demo.ppm)" -eq $((16 + 1200 * 800 * 3))
