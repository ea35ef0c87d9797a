#!/bin/sh
# Times the hardest sums in an optimized build. As a .stet script they'd get a development build,
# which takes twice as long as the one that a user ships.
set -e
stet build tests/timed/long_sums.stet -o tmp/long_sums
tmp/long_sums
