// Schedules the awkward shapes with 200,000 pairs each, or with 2,000 repeats.
import ../test_support/awkward

fn main() {
  awkward.run_all(200_000)
  awkward.run_repeats(2_000)
}
