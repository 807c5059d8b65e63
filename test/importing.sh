#!/bin/sh
# Runs README.md's example as a program that has added the package, and proves that program.
#
# An importer has to prove each `proved require` of a `pub` function, even in a private module, and
# all that it depends on. That takes minutes and may fail, so use `internal` or a plain `require`.
set -eu

package=$(pwd)
project=$(mktemp -d)
trap 'rm -rf "$project"' EXIT
cd "$project"

stet new . tool empty
stet add "$package" local/streetnames
rm -f src/*.tests
awk '/^```/ { is_code = $0 == "```stet"; next } is_code' "$package/README.md" > src/main.stet

stet prove
test "$(stet run src/main.stet)" = "1, now Queen Street
perhaps 1
perhaps 2
now Abbey Lane, Eastwick
then Mill Lane, Westby
2028-01-01: Mill Lane
2029-07-01: Station Road"
