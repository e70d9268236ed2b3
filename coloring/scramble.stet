// Scatters pairs without a source of random numbers.
import ./board { PairId }

// The usual multiplier for hashing, which is the ratio's first 64 bits after the point.
const golden_ratio: u64 = 0x9E37_79B9_7F4A_7C15

// A number that looks random, and is the same on every run.
pub fn scramble(id: PairId) -> Size {
  bits = u64(id) *% golden_ratio
  Size(((bits ^ (bits >> 32)) *% golden_ratio) >> 32)
}
