#!/bin/sh
# A million bytes have to get through noise of deviation 0.7 within 10 seconds.
set -e
stet build bench/link.stet -o tmp/link
printed=$(timeout 10 tmp/link 0.7 0 0 1000000)
echo "$printed" | grep '^8065 blocks arrived'
