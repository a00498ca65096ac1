// Lemmas about the order of pairs.

part of matching

// Whether a pair would be in order after the others.
spec fn can_follow(pairs: [IndexPair], next: (Int, Int)) -> Bool {
  pairs.last() is not some(last) or (last.0 < next.0 and last.1 < next.1)
}

// Each pair comes after all those before it, and not just its neighbor.
proof fn all_in_order(pairs: [IndexPair], before_size: Int, after_size: Int) {
  require are_in_order(pairs, before_size, after_size)
  claim every j in 0..pairs.size {
    every i in 0..j { pairs[i].0 < pairs[j].0 and pairs[i].1 < pairs[j].1 }
  }

  if pairs.size > 0 {
    all_in_order(pairs[..pairs.size - 1], before_size, after_size)
  }
}
