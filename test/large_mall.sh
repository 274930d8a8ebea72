#!/bin/sh
# Tests run vector code a lane at a time. This runs the real instructions, on 20,000 spots.
set -e
stet build bench/main.stet -o tmp/large_mall
tmp/large_mall 5 40 100
