#!/bin/sh
# Only an optimized build uses vector instructions, so this makes one.
set -e
stet build test/long_blocks/main.stet -o tmp/long_blocks
tmp/long_blocks
