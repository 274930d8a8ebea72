#!/bin/sh
# The built package gives the plain version's answers in a mall of 20,000 spots, where few have
# readings, so that a courier who waits could have gone far.
set -e
stet build bench/passages.stet -o tmp/passages
tmp/passages 30
