#!/bin/sh
# Adds the package to a new project as a user would, and releases programs that call it. Run it from
# the top of the project.
set -eu

package=$(pwd)
work=$(mktemp -d)
trap 'rm -rf "$work"' EXIT

cp package.stet "$work"
cd "$work"
mkdir src
stet add "$package" local/histogram

# Releases the program on standard input, and checks what it prints.
releases() {
  cat > src/main.stet
  stet release
  printed=$(out/main)
  if [ "$printed" != "$1" ]; then
    echo "expected '$1', but it printed '$printed'"
    exit 1
  fi
}

releases '2 0.1' <<'END'
must not panic

import local/histogram { Histogram }

fn main() {
  var h = Histogram.with_step(0.1)
  var g = Histogram.with_step(0.1)
  h.add(18.0) catch _ { return }
  g.add(18.1) catch _ { return }
  h.merge(g) catch _ { return }
  h.set_max_bins(8) catch _ { return }
  Console.print("{h.count} {h.width()}")
}
END
