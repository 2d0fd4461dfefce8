#!/bin/sh
# A million bytes have to get through noise of deviation 0.7 within 10 seconds.
set -e
stet build bench/link.stet -o tmp/link
scored=$(timeout 10 tmp/link scores 0.7 0 0 1000000)
echo "$scored" | grep '^8065 blocks arrived'
measured=$(timeout 10 tmp/link measurements 0.7 0 0 1000000)
echo "$measured" | grep '^8065 blocks arrived'

# Apart from the time on the first line, measurements fare just as scores made by hand do.
[ "$(echo "$measured" | tail -n +2)" = "$(echo "$scored" | tail -n +2)" ]
