#!/bin/sh
# The built package's routes agree with the plain version in a mall of 20,000 spots, with up to
# eight stops and 20,000 exits.
set -e
stet build bench/routes.stet -o tmp/routes
tmp/routes 5
