#!/bin/sh
# README.md has to give the counts of wrong payloads that a run measures.
set -e
stet build bench/wrong_payloads.stet -o tmp/wrong_payloads
rows=$(tmp/wrong_payloads)
missing=$(echo "$rows" | grep -vxFf README.md || [ $? = 1 ])
if [ -n "$missing" ]; then
  printf 'README.md lacks these rows:\n%s\n' "$missing"
  exit 1
fi
