// Keeps the tags of a word that's replaced around the new one, when the signs beside it change too.

must only panic explicitly

import ./changes { Change, Views }
import ./excerpts { Excerpt }
import ./respellings
import ./spans { Span }
import ./tokens

// If the words of a change were replaced one for one, but its `parts` cut one that has tags off
// from its new word, pairs each with its counterpart. That happens if a sign is matched with one on
// its far side.
pub fn word_for_word(
  excerpt: Excerpt,
  views: Views,
  change: Change,
  parts: [Change],
) -> List<Change>? {
  proved require views.has(change)

  if parts.size < 2 or not excerpt.has_inline_tag(change.before) { return none }

  removed = tokens.full_words(views.before, change.before)
  added = tokens.full_words(views.after, change.after)
  if removed.size != added.size { return none }

  // A word that goes from one line isn't replaced by one that comes in another.
  if breaks_before_each(views.before, change.before, removed)
      != breaks_before_each(views.after, change.after, added) {
    return none
  }

  words: List<Change> =
    List.filled_by(removed.size, i => Change { before: removed[i], after: added[i] })
  is_needed = any i, word in words {
    excerpt.has_inline_tag(word.before) and is_stranded(views, words, i, parts)
  }

  if is_needed { words } else { none }
}

// Whether the part that removes one of the words doesn't add its counterpart. If it adds another
// word, that may be the real one, unless a respelled neighbor shows that the words are in step.
fn is_stranded(views: Views, words: [Change], index: Size, parts: [Change]) -> Bool {
  proved require index < words.size, every word in words { views.has(word) }

  word = words[index]
  part =
    parts.get(parts.partition_point(one => one.before.end <= word.before.start)) else return false
  if not part.before.overlaps(word.before) or part.after.contains(word.after) { return false }

  next = words.get(words.partition_point(other => other.after.start < part.after.start))
  next is not some(other)
    or not part.after.contains(other.after)
    or [index - 1, index + 1].any(i => {
      words.get(i) is some(near)
        and respellings.are_alike(
          near.before.text_in(views.before),
          near.after.text_in(views.after),
        )
    })
}

// How many line breaks there are between each word and the one before.
fn breaks_before_each(text: Str, within: Span, words: [Span]) -> List<Int> {
  proved require within.fits(text), tokens.are_in_order(words, text, within.start, within.end)

  List.filled_by(
    words.size,
    i => text[(words.get(i - 1)?.end else within.start)..words[i].start].count("\n"),
  )
}

// If a change puts letters in place of the sign after a word's tag, they extend that word. This
// makes them an insertion, which stays with it, and does the same before a word.
pub fn with_extensions(excerpt: Excerpt, views: Views, change: Change) -> List<Change> {
  proved require views.has(change)
  claim views.differ_by(result, change.start(), change.end())

  if change.is_one_sided() { return [change] }

  (was, now) = (change.before.text_in(views.before), change.after.text_in(views.after))
  (start, end) = (change.before.start, change.before.end)
  follows_word = tokens.last_class(views.before[..start]) == :alphanumeric
    and tokens.first_class(was) != :alphanumeric
  precedes_word = tokens.first_class(views.before[end..]) == :alphanumeric
    and tokens.last_class(was) != :alphanumeric
  head = if follows_word and excerpt.has_inline_tag(Span { start, end: start }) {
    tokens.first_bare_word_size(now)
  } else {
    0
  }

  tail = if precedes_word and excerpt.has_inline_tag(Span { start: end, end }) {
    tokens.last_bare_word_size(now)
  } else {
    0
  }

  // Letters that join two words belong to neither.
  if head + tail > now.size or (follows_word and precedes_word and max(head, tail) == now.size) {
    return [change]
  }

  middle = Change { ..change, after: change.after.inset(head, tail) }
  [change.up_to(middle), middle, change.past(middle)].filter(part => views.differ_in(part))
}
