#!/bin/sh
# Adds the package to a new program, and proves and runs the demo there. An importer proves the
# claims again, without proofs/found, so a proof can pass in this folder and still fail for them.
set -eu
package=$(cd "$(dirname "$0")/.." && pwd)
program=$(mktemp -d)
trap 'rm -rf "$program"' EXIT
cd "$program"
stet new . tool empty
rm -f src/*.tests
stet add "$package" local/stemma
sed 's|^import stemma|import local/stemma|' "$package/demo/main.stet" > src/main.stet
stet prove --thorough
stet prove deps
stet run src/main.stet | grep 'Cal: like'

# README.md's first example has to print what's shown below it.
first_block() { awk -v fence="\`\`\`$1" '$0 == fence { on = 1; next } on && /^```/ { exit } on' "$package/README.md"; }
first_block stet > src/main.stet
printed=$(stet run src/main.stet)
test "$printed" = "$(first_block text)"
