// Checks of a schedule that are quick enough for a million pairs.
import rounds { Schedule }
import ./graphs { Pairs }
import ./jobs { Broken, run_within }

const time_limit = 10s

// Schedules the pairs under the time limit, checks the rules and prints the time.
pub fn schedule_in_time(graph: Str, pairs: Pairs, extra_rounds: Size) {
  started = Clock.monotonic()
  schedule = run_within(time_limit, graph, () => Schedule<Int>.of(pairs))
  elapsed = Clock.monotonic() - started

  if broken_rule(schedule, pairs, extra_rounds) is some(rule) { fail Broken { graph, rule } }
  Console.print("{graph}: {schedule.round_count()} rounds in {elapsed.ms()} ms")
}

// Returns a rule that the schedule breaks, if there is one.
pub fn broken_rule(schedule: Schedule<Int>, pairs: Pairs, extra_rounds: Size) -> Str? {
  var is_seen = List.filled(pairs.size, false), loads = Map<Int, Int>()
  rounds = schedule.rounds()
  for meetings in rounds {
    var busy = Set<Int>()
    for meeting in meetings {
      if not (busy.add(meeting.first) and busy.add(meeting.second)) { return "no clashes" }
      if (meeting.first, meeting.second) != pairs[meeting.pair] { return "the right pairs" }
      if replace(edit is_seen[meeting.pair], true) { return "no pair twice" }
      loads.increment(meeting.first)
      loads.increment(meeting.second)
    }
  }

  if is_seen.has(false) { return "no pair left out" }
  if loads.all((_, load) => load + extra_rounds < rounds.size) { return "few rounds" }
  if schedule.is_two_sided() != (extra_rounds == 0) { return "knows if it's two-sided" }
  low = pairs.size / rounds.size
  if rounds.any(meetings => not low <= meetings.size <= low + 1) { return "even rounds" }
  none
}
