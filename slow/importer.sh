#!/bin/sh
# Releases a program that imports the package, which the package's own proofs don't try. It proves
# for itself that its calls return, with each kind of node, as the proofs are made again for each.
set -eu

package=$(cd "$(dirname "$0")/.." && pwd)
project=$(mktemp -d)
trap 'rm -rf "$project"' EXIT
cd "$project"
stet new . tool empty
stet add "$package" local/rounds
rm -f src/main.tests test/*
cat > src/main.stet <<'END'
import local/rounds { Schedule }

data Server { rack: Text, slot: Int }
type Guest = named(Text) | seat(Int)

fn rounds_for<Node: Key + Copy + Owned>(pairs: [(Node, Node)], late: (Node, Node)) -> Size {
  claim never panics
  claim terminates

  var schedule = Schedule<Node>.of(pairs)
  _ = schedule.add(late.0, late.1)
  if schedule.is_two_sided() { schedule.busiest_load() } else { schedule.rounds().size }
}

fn open_load_after_a_round<Node: Key + Copy + Owned>(records: [(Node, Node, Size)]) -> Size {
  claim never panics
  claim terminates

  var schedule = Schedule<Node>.resume(records, 0)
  schedule.mark_played(schedule.played_count() + 1)
  schedule.open_load()
}

fn moves_for<Node: Key + Copy + Owned>(pairs: [(Node, Node)], leaver: Node, other: Node) -> Size {
  claim never panics
  claim terminates

  var schedule = Schedule<Node>.of(pairs)
  schedule.mark_played(1)
  schedule.substitute(leaver, other).moves.size
}

fn print_triangle<Node: Key + Copy + Owned>(a: Node, b: Node, c: Node) {
  Console.print("{rounds_for([(a, b), (b, c)], (c, a))}")
  Console.print("{open_load_after_a_round<Node>([(a, b, 0), (b, c, 1), (c, a, 2)])}")
  Console.print("{moves_for([(a, b), (b, c)], c, a)}")
}

fn main() {
  print_triangle(1, 2, 3)
  print_triangle<Text>("a", "b", "c")
  print_triangle<Int?>(1, 2, none)
  print_triangle<Text?>("a", "b", none)
  print_triangle<(Int, Text)>((1, "a"), (2, "a"), (1, "b"))
  print_triangle(Guest.named("a"), Guest.seat(1), Guest.seat(2))
  print_triangle(
    Server { rack: "a", slot: 1 },
    Server { rack: "a", slot: 2 },
    Server { rack: "b", slot: 1 },
  )
}
END
stet release
test "$(out/main | tr -d '\n')" = 320320320320320320320
