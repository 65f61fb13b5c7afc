#!/bin/sh
# Checks by the clock that a larger limit on scratch doesn't make a run much slower. It takes a few
# minutes and 6 GB, and needs 4 cores to itself.
set -e

folder=$(mktemp -d)
trap 'rm -rf "$folder"' EXIT
stet build bench/limits.stet -o "$folder/limits"
"$folder/limits"
"$folder/limits" 60
