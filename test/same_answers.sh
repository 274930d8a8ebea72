#!/bin/sh
# The built package gives the plain version's answers, in odd malls and in one of 20,000 spots. It's
# run with the widest vectors that this machine has, and at the same time without AVX-512.
set -e
stet build bench/compare.stet -o tmp/same_answers
stet build bench/compare.stet --no-avx512 -o tmp/same_answers_narrow
tmp/same_answers 2000 200 &
widest=$!
status=0
tmp/same_answers_narrow 2000 200 || status=$?
wait "$widest"
exit "$status"
