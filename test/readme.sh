#!/bin/sh
# Runs the case in README.md by the command that's shown there, and expects the report that's shown.
set -eu
readme=$(dirname "$0")/../README.md

# Prints the fenced block in language $1.
block() { sed -n "/^\`\`\`$1\$/,/^\`\`\`\$/p" "$readme" | sed '1d;$d'; }

block json > case.json
"$PROGRAM" $(block sh | sed -n 's|^tmp/main ||p') > report
block text | diff - report
