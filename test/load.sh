#!/bin/sh
# The benchmark's load gets the answers that tests/plain_track.stet gives for it.
set -e
stet build bench/load.stet -o tmp/load
tmp/load 40 100 200 > tmp/load.txt
cat tmp/load.txt
grep -q '^tracks: .* 98554 fixes, digest db0befd15525a9b1$' tmp/load.txt
grep -q '^locate: .* 1973 fixes, digest bb4cd50211f1d299$' tmp/load.txt
