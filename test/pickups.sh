#!/bin/sh
# The built package's pickups agree with the plain version in a mall of 20,000 spots, and one can
# climb 100,000 floors.
set -e
stet build bench/pickups.stet -o tmp/pickups
tmp/pickups 50 100000 > tmp/pickups.txt
cat tmp/pickups.txt
grep -q '^tower: 99999 rides ' tmp/pickups.txt
