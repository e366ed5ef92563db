#!/bin/sh
# Follows README.md as a new user would. It adds the package to an empty project, and pastes in the
# code, which has to print what the comment after each `Console.print` says.
set -eu

package=$PWD
project=$(mktemp -d)
trap 'rm -rf "$project"' EXIT
cd "$project"

cp "$package/package.stet" .
stet add "$package" local/fixity
awk '/^```$/ { is_code = 0 } is_code; /^```stet$/ { is_code = 1 }' "$package/README.md" > main.stet

sed -n 's|.*Console\.print(.*)  // ||p' main.stet > expected.txt
test -s expected.txt
stet run main.stet > printed.txt
diff expected.txt printed.txt
