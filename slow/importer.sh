#!/bin/sh
# Releases a program that imports the package, which the package's own proofs don't try. Its nodes
# are records, and it proves for itself that its calls return.
set -eu

package=$(cd "$(dirname "$0")/.." && pwd)
project=$(mktemp -d)
trap 'rm -rf "$project"' EXIT
cd "$project"
stet new . tool empty
stet add "$package" local/rounds
rm -f src/main.tests test/*
cat > src/main.stet <<'END'
import local/rounds { Schedule }

data Server { rack: Text, slot: Int }

fn rounds_for(pairs: [(Server, Server)], late: (Server, Server)) -> Size {
  claim never panics
  claim terminates

  var schedule = Schedule<Server>.of(pairs)
  _ = schedule.add(late.0, late.1)
  if schedule.is_two_sided() { schedule.busiest_load() } else { schedule.rounds().size }
}

fn main() {
  (a, b, c) =
    (Server { rack: "a", slot: 1 }, Server { rack: "a", slot: 2 }, Server { rack: "b", slot: 1 })
  Console.print("{rounds_for([(a, b), (b, c)], (c, a))}")
}
END
stet release
test "$(out/main)" = 3
