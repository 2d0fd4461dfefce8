#!/bin/sh
# Ten million bytes have to be decoded as they arrive, within 10 seconds.
set -e
stet build bench/arrivals.stet -o tmp/arrivals
report=$(timeout 10 tmp/arrivals 10000000)
echo "$report" | grep '^80646 blocks arrived'
