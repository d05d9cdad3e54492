#!/bin/sh
# Follows README.md's steps in a new program, and checks that its example prints what it shows.
set -eu

package=$(pwd)
program=$(mktemp -d)
trap 'rm -rf "$program"' EXIT
cd "$program"

block() { sed -n "/^\`\`\`$1\$/,/^\`\`\`\$/p" "$package/README.md" | sed '1d;$d'; }

stet new . tool empty
stet add "$package" kernel/faults
block stet > src/main.stet
stet run > printed.txt
block text | diff - printed.txt
