// Marks on some of each node's rounds, kept as bits so that a search can pass thousands at a time.
import ./bits { Bits, word_size }

// How many rounds are in a block. Their marks fill one word, so one look passes them all.
pub const block_size = word_size

pub type Marks {
  rounds: Bits = Bits.new(),
  // The blocks that are all marked.
  blocks: Bits = Bits.new(),
}
  claim every node: Size {
    every round in 0..Size.max_items() {
      if @blocks.has(node, round / block_size) { @rounds.has(node, round) }
    }
  }

pub fn Marks.new() -> Marks { Marks {} }

pub spec fn Marks.has(self, node: Size, round: Int) -> Bool { @rounds.has(node, round) }

pub fn Marks.add(edit self, node: Size, round: Size) {
  proved require node < Size.max_items() and round < Size.max_items()
  claim every other_node: Size {
    every other: Size {
      @has(other_node, other)
        == ((old self).has(other_node, other) or (other_node == node and other == round))
    }
  }

  @rounds.add(node, round)
  if @rounds.run(node, node, round / block_size * block_size) == block_size {
    @blocks.add(node, round / block_size)
  }
}

pub fn Marks.remove(edit self, node: Size, round: Size) {
  claim every other_node: Size {
    every other: Size {
      @has(other_node, other)
        == ((old self).has(other_node, other) and not (other_node == node and other == round))
    }
  }

  @rounds.remove(node, round)
  @blocks.remove(node, round / block_size)
}

// Counts some of the rounds from this one on that either node has marked, with no gap among them.
pub fn Marks.run(self, a: Size, b: Size, start: Size) -> Size {
  proved require start < Size.max_items()
  claim every round in start..min(start + result, Size.max_items()) {
    @has(a, round) or @has(b, round)
  }

  blocks = @blocks.run(a, b, start / block_size)
  if blocks > 0 { block_size * blocks - start % block_size } else { @rounds.run(a, b, start) }
}
