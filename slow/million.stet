// Schedules the awkward shapes with a million pairs each, or with 100,000 repeats.
import ../test_support/awkward

fn main() {
  awkward.run_all(1_000_000)
  awkward.run_repeats(100_000)
}
