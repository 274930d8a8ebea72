// Facts about counting a mask's bits, which is how a beacon's row in a block is found.

// How many of the mask's bits are below this one.
pub spec fn rank(mask: u64, bit: Int) -> Int {
  decreases max(bit, 0)
  claim 0 <= result <= max(bit, 0)

  if bit <= 0 { 0 } else { rank(mask, bit - 1) + Int(has_bit(mask, bit - 1)) }
}

pub proof fn grows(mask: u64, low: Int, high: Int) {
  about rank(mask, low), rank(mask, high)
  claim if 0 <= low < high {
    rank(mask, low) + Int(has_bit(mask, low)) <= rank(mask, high)
  }
}

pub proof fn stays(mask: u64, low: Int, high: Int) {
  require 0 <= low <= high, every bit in low..high { not has_bit(mask, bit) }
  claim rank(mask, low) == rank(mask, high)
}

pub proof fn after_adding(mask: u64, top: Int) {
  require 0 <= top < 64, every bit in top..64 { not has_bit(mask, bit) }

  spec more = mask | (u64(1) << top)
  claim every bit in 0..64 { has_bit(more, bit) == (has_bit(mask, bit) or bit == top) }
  claim every bit in 0..65 { rank(more, bit) == rank(mask, bit) + Int(bit > top) }
  claim rank(mask, top) == rank(mask, 64)
}

pub proof fn is_count(mask: u64, bit: Int) {
  require 0 <= bit < 64
  claim (mask <<% (63 - bit)).count_ones() == rank(mask, bit + 1)

  through = mask <<% (63 - bit)
  if bit > 0 {
    is_count(mask, bit - 1)
    prove has_bit(through, 63) == has_bit(mask, bit) by bits
    top_bit_counts(through)
  }
}

proof fn top_bit_counts(word: u64) {
  claim word.count_ones() == (word <<% 1).count_ones() + Int(has_bit(word, 63)) by bits
}

pub proof fn differs_at(fewer: u64, more: u64, extra: Int) {
  require 0 <= extra < 64, not has_bit(fewer, extra)
  require every bit in 0..64 { has_bit(more, bit) == (has_bit(fewer, bit) or bit == extra) }
  claim every bit in 0..65 { rank(more, bit) == rank(fewer, bit) + Int(bit > extra) }
}
