#!/bin/sh
# Runs each of README.md's examples as a program that has added the package, proves that program,
# and compares what it prints with the text below the example.
#
# An importer has to prove each `proved require` of a `pub` function, even in a private module, and
# all that it depends on. That takes minutes and may fail, so use `internal` or a plain `require`.
set -eu

package=$(pwd)
project=$(mktemp -d)
trap 'rm -rf "$project"' EXIT
cd "$project"

stet new . tool empty
stet add "$package" local/streetnames
rm -f src/*.tests

# Prints the README's block of code that has this language and number.
block() {
  awk -v fence="\`\`\`$1" -v number="$2" '
    /^```/ { is_wanted = $0 == fence && ++seen == number; next }
    is_wanted
  ' "$package/README.md"
}

count=$(grep -c '^```stet$' "$package/README.md")
for number in $(seq "$count"); do
  block stet "$number" > src/main.stet
  block text "$number" > expected.txt
  test -s expected.txt
  stet prove
  stet run src/main.stet > printed.txt
  diff expected.txt printed.txt
done
