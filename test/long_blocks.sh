#!/bin/sh
# Only an optimized build uses vector instructions, so this makes one.
set -e
stet build bench/long_blocks.stet -o tmp/long_blocks
tmp/long_blocks
