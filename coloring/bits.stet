// Rows of bits. They start clear, and a row only takes memory as far as its last bit that was set.

// How many bits a u64 has.
pub const word_size = 64

pub type Bits { rows: List<List<u64>> = [] }

pub fn Bits.new() -> Bits { Bits {} }

pub spec fn Bits.has(self, row: Size, at: Int) -> Bool {
  0 <= at <= Size.max_items() and has_bit(@word(row, at / word_size), at % word_size)
}

pub fn Bits.add(edit self, row: Size, at: Size) {
  proved require row < Size.max_items() and at < Size.max_items()
  claim every other_row: Size {
    every other: Size {
      @has(other_row, other)
        == ((old self).has(other_row, other) or (other_row == row and other == at))
    }
  }

  @rows.grow_to(row + 1, [])
  @rows[row].grow_to(at / word_size + 1, 0)
  @rows[row][at / word_size] = with_bit(@rows[row][at / word_size], at % word_size, true)
}

pub fn Bits.remove(edit self, row: Size, at: Size) {
  claim every other_row: Size {
    every other: Size {
      @has(other_row, other)
        == ((old self).has(other_row, other) and not (other_row == row and other == at))
    }
  }

  if row < @rows.size and at / word_size < @rows[row].size {
    @rows[row][at / word_size] = with_bit(@rows[row][at / word_size], at % word_size, false)
  }
}

// Counts the bits from this one on that are set in either row, up to the end of its word.
pub fn Bits.run(self, a: Size, b: Size, start: Size) -> Size {
  proved require start < Size.max_items()
  claim result <= word_size - start % word_size
  claim every at in start..start + result { @has(a, at) or @has(b, at) }

  run_in(@word(a, start / word_size), @word(b, start / word_size), start % word_size)
}

fn Bits.word(self, row: Size, index: Size) -> u64 {
  words = @rows.get(row) else return 0
  words.get(index) else 0
}

type Position = Int where 0 <= it < word_size

fn with_bit(word: u64, at: Position, is_set: Bool) -> u64 {
  claim every other: Position {
    has_bit(result, other) == if other == at { is_set } else { has_bit(word, other) }
  }

  if is_set { word | (u64(1) << at) } else { word & ~(u64(1) << at) }
}

fn run_in(a: u64, b: u64, start: Position) -> Size {
  claim result <= word_size - start
  claim every at: Position {
    if start <= at < start + result { has_bit(a, at) or has_bit(b, at) }
  }

  (~((a | b) >> start)).trailing_zeros()
}

spec fn has_bit(word: u64, at: Position) -> Bool { (word >> at) & 1 == 1 }
