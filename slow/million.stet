// Runs the shapes of test/large.stet with a million pairs each.
import ../test/large

fn main() { large.run_all(1_000_000) }
