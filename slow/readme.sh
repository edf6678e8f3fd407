#!/bin/sh
# Runs each of README.md's examples in another project, and checks that it prints what the page
# shows. Run it from the package's folder. With nothing cached, it can take over a minute.
set -eu

package=$PWD
project=$(mktemp -d)
trap 'rm -rf "$project"' EXIT
cd "$project"

stet new . tool empty
stet add "$package" local/calltree

# Each `stet` block is a program, and the `text` block after it is its output.
awk '
  /^```stet$/ { file = "example" ++count ".program"; next }
  /^```text$/ { file = "example" count ".output"; next }
  /^```$/ { file = "" }
  file { print > file }
' "$package/README.md"

for program in example*.program; do
  cp "$program" src/main.stet
  stet run src/main.stet > printed
  diff "${program%.program}.output" printed
done
