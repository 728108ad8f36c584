#!/bin/sh
# If the access test never reaches a route, `stet test` passes it with a note, but `stet release`
# stops. This makes that note a failure, so that the gate stops too.
cd "$(dirname "$0")/.." || exit
report=$(stet test src/access.tests --only "each route keeps users apart" 2>&1)
passed=$?
echo "$report"
[ $passed = 0 ] && ! echo "$report" | grep -Eq "not tested: [0-9]+ of the [0-9]+ routes"
