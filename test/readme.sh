#!/bin/sh
# Follows README.md's steps in a new program, with its example just as it's shown.
set -eu

package=$(pwd)
scratch=$(mktemp -d)
trap 'rm -r "$scratch"' EXIT

cd "$scratch"
stet new app tool empty
cd app
stet add "$package" lab/broker
awk '{ print } /^package lab\/broker/ { print "  may use tasks" }' package.stet > granted
mv granted package.stet
awk '/^```$/ { exit } is_inside { print } /^```stet$/ { is_inside = 1 }' "$package/README.md" > src/main.stet
stet run > report
grep '^all, of 100 pages' report

# Inside this package, the same example imports it by its own name.
sed 's|^import lab/broker|import broker|' src/main.stet | diff - "$package/examples/basic.stet"
