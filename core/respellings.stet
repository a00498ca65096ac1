// Guesses which of some changed words became which, so that a word that's fixed keeps its markup
// even if words are added or deleted next to it.

must only panic explicitly

import unicode
import ./matching { IndexPair }

// How many words in a row may have been added or deleted. Looking further would be slower, and
// would find more words that are alike by chance.
const reach = 8

// Two words are alike if their likeness is above this.
const threshold = 2.0 / 3.0

// A word's letters, in lower case and sorted.
type Letters = List<Char>

// Returns the pairs of words that are alike, in order.
pub fn pairs(removed: [Str], added: [Str]) -> List<IndexPair> {
  claim matching.are_in_order(result, removed.size, added.size)

  before = removed.map(letters_of)
  after = added.map(letters_of)
  var found = List<IndexPair>(), i = 0, j = 0
  while i < before.size and j < after.size {
    invariant 0 <= i
      and 0 <= j
      and matching.are_in_order(found, min(i, before.size), min(j, after.size))
    decreases before.size - i + after.size - j

    if nearest_pair(before, after, i, j) is some(pair) {
      found.push(pair)
      i = pair.0 + 1
      j = pair.1 + 1
    } else {
      // A side with far fewer words left waits for the other to catch up.
      (before_left, after_left) = (before.size - i, after.size - j)
      if before_left + reach > after_left { i += reach / 2 }
      if after_left + reach > before_left { j += reach / 2 }
    }
  }

  // If the number of words is the same and few are alike, they were replaced one for one.
  if before.size == after.size and 2 * found.size <= before.size { [] } else { found }
}

pub fn are_alike(a: Str, b: Str) -> Bool { likeness(letters_of(a), letters_of(b)) > threshold }

fn letters_of(word: Str) -> Letters { unicode.lower(word).char_list().sorted() }

fn nearest_pair(before: [Letters], after: [Letters], from_i: Size, from_j: Size) -> IndexPair? {
  claim if result is some((i, j)) { from_i <= i < before.size and from_j <= j < after.size }

  for distance in 0..reach {
    for i in from_i..min(from_i + distance + 1, before.size) {
      j = from_j + distance - (i - from_i)
      if j >= after.size { continue }

      score = likeness(before[i], after[j])
      if score > threshold
          and not has_better(before[i], after, j, score)
          and not has_better(after[j], before, i, score) {
        return (i, j)
      }
    }
  }

  none
}

// Whether a word is more like one that comes soon after its candidate, or like the candidate and a
// neighbor together, as "alot" is like "a lot".
fn has_better(word: Letters, others: [Letters], candidate: Size, score: F64) -> Bool {
  require candidate < others.size

  later = others[candidate + 1..].first_items(reach)
  neighbors = others[..candidate].last_items(1) + later.first_items(1)
  later.any(other => likeness(word, other) > score)
    or neighbors.any(other => likeness(word, (other + others[candidate]).sorted()) > score)
}

// The share of the longer word's letters that the other has too, or 0 if their sizes are far apart.
fn likeness(a: [Char], b: [Char]) -> F64 {
  // Otherwise one very long word would be read again for each short one.
  if 2 * min(a.size, b.size) < max(a.size, b.size) { return 0.0 }

  var shared = 0, i = 0, j = 0
  while i < a.size and j < b.size {
    (x, y) = (a[i], b[j])
    if x == y { shared += 1 }
    if x <= y { i += 1 }
    if y <= x { j += 1 }
  }

  F64(shared) / F64(max(a.size, b.size))
}
