// Matches up the items that two lists have in common.
import diff

// An item's index in the first list and in the second.
pub type Pair = (Size, Size)

// Returns the pairs in order. What the lists start and end with is always matched, which `diff`
// doesn't promise. Otherwise the space after a rewritten phrase could match one inside it.
pub fn pairs(before: [Str], after: [Str]) -> List<Pair> {
  shorter = min(before.size, after.size)
  var head = 0, tail = 0
  while head < shorter and before[head] == after[head] { head += 1 }
  while head + tail < shorter and before[before.size - 1 - tail] == after[after.size - 1 - tail] {
    tail += 1
  }

  var found = List<Pair>()
  for i in 0..head { found.push((i, i)) }
  for step in diff.items(before[head..before.size - tail], after[head..after.size - tail]) {
    if step is :same(i, j) { found.push((head + i, head + j)) }
  }

  for back in reverse 0..tail { found.push((before.size - 1 - back, after.size - 1 - back)) }
  found
}
