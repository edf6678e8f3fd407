#!/bin/sh
# Adds the package to another project, and runs a program there. The tests can't see a mistake that
# only shows once it's installed, such as an import that starts at the project's root.
set -eu

package=$PWD
project=$(mktemp -d)
trap 'rm -rf "$project"' EXIT
cd "$project"

stet new . tool empty
stet add "$package" local/calltree
cat > src/main.stet <<'END'
import local/calltree { Tree }

fn main() {
  Console.print("{Tree<Text>.of_paths([(["a"], 1400), (["b"], 2700)]).scaled(1, 1000).total()}")
}
END

total=$(stet run src/main.stet)
test "$total" = 4
