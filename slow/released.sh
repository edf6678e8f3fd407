#!/bin/sh
# Releases a program that imports the package, with the `must` line that README.md says it can use.
# Run it from the package's folder. With nothing cached, it takes over a minute.
set -eu

package=$PWD
project=$(mktemp -d)
trap 'rm -rf "$project"' EXIT
cd "$project"

stet new . tool empty
stet add "$package" local/calltree
cat > src/main.stet <<'END'
must only panic explicitly

import local/calltree { Recorder, Tree }

fn main() {
  var recorder = Recorder<Text>.new()
  recorder.begin("a", 0)
  recorder.end("a", 1400)
  tree = recorder.tree().merged(Tree<Text>.of_paths([(["b"], 2700)]))
  rows = tree.label_table().scaled(1, 1000).rows().map(row => "{row.label()} {row.total()}")
  Console.print("{tree.scaled(1, 1000).total()}: {rows.join(", ")}")
}
END

stet release
printed=$(out/main)
test "$printed" = "4: a 1, b 3"
