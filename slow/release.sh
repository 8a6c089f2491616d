#!/bin/sh
# Adds the package to a new project as a user would, and releases programs that call it. Run it from
# the top of the project.
set -eu

package=$(pwd)
work=$(mktemp -d)
trap 'rm -rf "$work"' EXIT

cp package.stet "$work"
cd "$work"
mkdir src
stet add "$package" local/histogram

# Releases the program on standard input, and checks what it prints.
releases() {
  cat > src/main.stet
  stet release
  printed=$(out/main)
  if [ "$printed" != "$1" ]; then
    echo "expected '$1', but it printed '$printed'"
    exit 1
  fi
}

releases '2 0.1' <<'END'
must not panic

import local/histogram { Histogram }

fn main() {
  var h = Histogram.with_step(0.1)
  var g = Histogram.with_step(0.1)
  h.add(18.0) catch _ { return }
  g.add(18.1) catch _ { return }
  h.merge(g) catch _ { return }
  h.set_max_bins(8) catch _ { return }
  Console.print("{h.count} {h.width()}")
}
END

# This one makes every call, with settings and values that the build can't know.
releases '2 1 1 1 1 0 1' <<'END'
must not panic

import local/histogram { BinCount, Histogram, Step, Width }

fn main() {
  given = F64(Env.args().size) + 1.0
  max_bins = BinCount.of(Env.args().size + 64) else return
  var plain = Histogram.new(max_bins, Env.args().size, Width.of(given) else return)
  var stepped = Histogram.with_step(Step.of(given) else return, max_bins)
  plain.add(given) catch e { Console.print("{e}") }
  stepped.add(given) catch e { Console.print("{e}") }
  plain.merge(copy plain) catch e { Console.print("{e}") }
  plain.set_max_bins(stepped.max_bins()) catch e { Console.print("{e}") }
  [bin] = stepped.fullest_bins() else return
  label = stepped.readings_in(bin) else return
  step = stepped.step() else return
  sizes = "{plain.bins().size} {plain.strays().size} {stepped.bins().size}"
  Console.print("{plain.count} {plain.width()} {step} {label.lowest} {sizes}")
}
END

releases '1' <<'END'
import local/histogram { Histogram }

fn base() -> Histogram {
  var h = Histogram.with_step(0.1)
  h.add(18.0) catch _ { panic("in range") }
  h
}

const baked = base()

fn main() { Console.print("{baked.count}") }
END

# These constants have been through every kind of change, and are read and changed again.
releases '4 0 1, 4 0 1, 801 51.2' <<'END'
import local/histogram { Histogram }

fn filled(take histogram: Histogram) -> Histogram {
  for at in 0..200 { histogram.add(F64(at)) catch _ {} }
  histogram.merge(copy histogram) catch _ {}
  histogram.set_max_bins(4) catch _ {}
  histogram
}

const plain = filled(Histogram.new(max_strays: 40))
const stepped = filled(Histogram.with_step(0.1, max_strays: 40))

fn show(histogram: Histogram) -> Text {
  "{histogram.bins().size} {histogram.strays().size} {histogram.fullest_bins().size}"
}

fn main() {
  var later = copy stepped
  later.add(F64(Env.args().size)) catch _ { return }
  later.merge(stepped) catch _ { return }
  Console.print("{show(plain)}, {show(stepped)}, {later.count} {later.width()}")
}
END

# Under `must not panic`, a constant may hold a filled histogram that has no step, or any one's bins.
releases '2 1' <<'END'
must not panic

import local/histogram { Histogram }

fn filled(take histogram: Histogram) -> Histogram {
  histogram.add(18.0) catch _ {}
  histogram.merge(copy histogram) catch _ {}
  histogram
}

const plain = filled(Histogram.new())
const stepped_bins = filled(Histogram.with_step(0.1)).bins()

fn main() { Console.print("{plain.bins().first()?.count else 0} {stepped_bins.size}") }
END

# A constant that has a step can't go with `must not panic`, and README.md advises this instead.
releases '1' <<'END'
must only panic explicitly

import local/histogram { Histogram }

fn base() -> Histogram {
  var h = Histogram.with_step(0.1)
  h.add(18.0) catch _ {}
  h
}

const baked = base()

fn main() { Console.print("{baked.count}") }
END
