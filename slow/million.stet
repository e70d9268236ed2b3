// Runs the shapes of test/large.stet with a million pairs each, or with 100,000 repeats.
import ../test/large

fn main() {
  large.run_all(1_000_000)
  large.run_repeats(100_000)
}
