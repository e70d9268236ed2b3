// Makes every call with each of several kinds of node. A generic function is only proved for the
// types that the project gives it, and an importer's release proves it again for its own. So this
// has `stet prove` find a proof that fails for one kind, before an importer does.
import rounds { Addition, Schedule, Substitution }
import ../test_support/jobs { Broken }
import ../test_support/readout { records_of }

fn has_right_answers<Node: Key + Copy + Owned>(a: Node, b: Node, c: Node, d: Node) -> Bool {
  var saved = Schedule<Node>.of([(a, b), (b, c)])
  addition = saved.add(a, c)
  saved.mark_played(1)

  var schedule = Schedule<Node>.resume(records_of(saved), saved.played_count())
  substitution = schedule.substitute(c, d)
  addition == Addition { pair: 2, round: 2, moves: [] }
    and substitution == Substitution { pairs: [1, 2], moves: [] }
    and schedule.rounds()[2][0].second == d
    and (schedule.round_count(), schedule.busiest_load(), schedule.open_load()) == (3, 2, 2)
    and not schedule.is_two_sided()
}

fn run<Node: Key + Copy + Owned>(graph: Str, a: Node, b: Node, c: Node, d: Node) {
  if not has_right_answers(a, b, c, d) { fail Broken { graph, rule: "the same for any nodes" } }
}

fn main() {
  run<Int>("numbers", 1, 2, 3, 4)
  run<Text>("text", "a", "b", "c", "d")
  run<Int?>("optional numbers", 1, 2, none, 4)
  run<Text?>("optional text", "a", "b", none, "d")
}
