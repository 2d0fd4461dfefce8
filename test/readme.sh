#!/bin/sh
# README.md's example has to run as shown, in a new project, and print what README.md says.
set -e
package=$PWD
project=$(mktemp -d)
trap 'rm -rf "$project"' EXIT

# Prints the first block of README.md that's fenced as this language.
fenced() {
  awk -v fence="\`\`\`$1" 'inside && /^```/ { exit } inside; $0 == fence { inside = 1 }' \
    "$package/README.md"
}

cd "$project"
cp "$package/package.stet" .
stet add "$package" scope/ldpc
fenced stet > main.stet
stet run main.stet > printed
fenced text | diff - printed
