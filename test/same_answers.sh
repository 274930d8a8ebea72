#!/bin/sh
# The built package gives the plain version's answers, in odd malls and in one of 20,000 spots. It's
# run with the widest vectors that this machine has, and then without AVX-512.
set -e
stet build bench/compare.stet -o tmp/same_answers
tmp/same_answers 2000 200
stet build bench/compare.stet --no-avx512 -o tmp/same_answers
tmp/same_answers 2000 200
