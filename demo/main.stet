// Plans a morning of interviews, and then fits in one that was forgotten.
import rounds { Schedule }

fn print_rounds(schedule: Schedule<Text>) {
  for round, meetings in schedule.rounds() {
    names = meetings.map(meeting => "{meeting.first}-{meeting.second}")
    Console.print("Round {round}: {names.join(", ")}")
  }
}

fn main() {
  var schedule = Schedule<Text>.of([
    ("Ann", "Design"),
    ("Bo", "Sales"),
    ("Ann", "Legal"),
    ("Cy", "Design"),
    ("Di", "Support"),
    ("Bo", "Support"),
  ])

  print_rounds(schedule)

  addition = schedule.add("Cy", "Sales")
  Console.print("\nCy-Sales goes in round {addition.round}")
  for move in addition.moves {
    meeting = schedule.meeting(move.pair)
    Console.print("{meeting.first}-{meeting.second} moves from round {move.from} to {move.to}")
  }

  Console.print("")
  print_rounds(schedule)
}
