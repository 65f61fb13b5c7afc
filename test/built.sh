#!/bin/sh
# Runs the optimized code on real threads: random chains against the plain filters, streamed tiles
# against buffered ones with and without AVX-512, a picture of 100 megapixels against one filter at
# a time, the batch against the checksums that buffered tiles gave and against its strips, and the
# demos.
set -e

folder=$(mktemp -d)
trap 'rm -rf "$folder"' EXIT
stet build testing/threads.stet -o "$folder/threads"
stet build testing/methods.stet -o "$folder/methods"
stet build testing/methods.stet --no-avx512 -o "$folder/methods-narrow"
stet build bench/main.stet -o "$folder/bench"
stet build bench/batch.stet -o "$folder/batch"
stet build bench/strips.stet -o "$folder/strips"
stet build demo/strips.stet -o "$folder/demo-strips"
stet build demo/main.stet -o "$folder/demo"
cp test/batch.sums "$folder"

# README.md shows the loop over strips as it's run here, apart from its import.
sed '1,/^import/d' demo/strips.stet > "$folder/shown"
sed '1,/^import .*Rectangle/d' README.md | sed '/^```/,$d' | diff "$folder/shown" -

cd "$folder"
./threads

# These are the slowest, so they run side by side.
started=
for run in "methods 0 500" "methods 500 1000" "methods-narrow 0 500" "methods-narrow 500 1000" methods; do
  ./$run &
  started="$started $!"
done
failures=0
for id in $started; do wait "$id" || failures=$((failures + 1)); done
test "$failures" -eq 0

./bench 12001 8401
./batch 1 > sums
diff batch.sums sums
./strips 1
./demo-strips > strips.txt
test "$(wc -l < strips.txt)" -eq 19
test "$(tail -n 1 strips.txt)" = "(0, 18432, 20000, 68) needs (0, 36858, 40000, 142), and starts with 254"
./demo
test "$(head -n 1 demo.ppm)" = "P6 1200 800 255"
test "$(wc -c < demo.ppm)" -eq $((16 + 1200 * 800 * 3))
