#!/bin/sh
# Follows README.md as a new user would. It adds the package to an empty project, and pastes in each
# example, which has to print what the comment after each `Console.print` says, and pass its proofs.
# The demo's command has to print what's shown below it.
set -eu

package=$PWD
project=$(mktemp -d)
trap 'rm -rf "$project"' EXIT
cd "$project"

cp "$package/package.stet" .
stet add "$package" local/fixity

# Each import begins a program. A block without one belongs to the first.
paste_example() {
  awk -v wanted="$1" '
    /^```$/ { is_code = 0 }
    is_code && /^import / { example = ++count }
    is_code && example == wanted
    /^```stet$/ { is_code = 1; example = 1 }
  ' "$package/README.md" > main.stet
}

count=$(grep -c '^import ' "$package/README.md")
for example in $(seq "$count"); do
  paste_example "$example"
  sed -n 's|.*Console\.print(.*)  // ||p' main.stet > expected.txt
  test -s expected.txt
  stet run main.stet > printed.txt
  diff expected.txt printed.txt

  stet prove --thorough
done

# The first example's `build` takes any prefix operator for `-`. With a second one in the table, `+ 1`
# and `- 1` would read as the same tree, so the law of the shortest tokens mustn't apply.
paste_example 1
sed "s/:prefix(\['-'\])/:prefix(['-', '+'])/" main.stet > changed.txt
mv changed.txt main.stet
if stet prove sums_print_well > report.txt 2>&1; then
  echo "the laws were proved for a tree that can't tell two operators apart"
  exit 1
fi

grep keeps_parts report.txt

# The demo's command has a formula with a mistake, so it exits with 1.
command=$(sed -n 's/^\$ //p' "$package/README.md")
awk '/^```$/ { is_output = 0 } is_output; /^\$ / { is_output = 1 }' "$package/README.md" > expected.txt
status=0
(cd "$package" && sh -c "$command") > printed.txt || status=$?
diff expected.txt printed.txt
test "$status" -eq 1
