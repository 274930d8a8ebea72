#!/bin/sh
# The built package gives the plain version's answers, in odd malls and in one of 20,000 spots.
set -e
stet build bench/compare.stet -o tmp/same_answers
tmp/same_answers 2000 200
