#!/bin/sh
# The benchmark's load gets the answers that it did when every spot was scored and searched in full.
set -e
stet build bench/load.stet -o tmp/load
tmp/load 40 100 200 > tmp/load.txt
cat tmp/load.txt
grep -q '^tracks: .* 97389 fixes, digest 5cea3891317dbbfd$' tmp/load.txt
grep -q '^locate: .* 1953 fixes, digest bd46f89198351761$' tmp/load.txt
