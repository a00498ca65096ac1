// Tells lines that have moved from lines that were rewritten and line up by chance.

must only panic explicitly

import unicode
import ./changes { Change, Views }
import ./line_edges { line_spans, whole_lines }
import ./matching
import ./spans { Span }
import ./tokens

// A line that occurs this often is a value, such as "in stock", that any cell might be given.
const common_count = 3

// No more than this many words of other lines are taken to turn up in a new place by chance.
const chance_words = 2

// A shorter line that's edited is too like others to be told from them.
const shifted_words = 4

// The lines that are common in a text.
pub fn common_lines(text: Str) -> Set<Str> {
  from text

  var counts = Map<Str, Int>(), common = Set<Str>()
  for line in text.split('\n') {
    counts.increment(line)
    if counts.get(line) == common_count { common.add(line) }
  }

  common
}

// Whether some of the lines that a change touches are still there, but in other lines' places.
pub fn has_moved_lines(views: Views, change: Change, common: Set<Str>) -> Bool {
  require views.has(change)

  before = whole_lines(views.before, change.before).text_in(views.before).split('\n').list()
  after = whole_lines(views.after, change.after).text_in(views.after).split('\n').list()

  // When a list is renumbered, each number takes the place of another.
  if before.map(letters) == after.map(letters) { return false }

  remaining = Set.of(after)
  var moved = Set<Str>()
  for index, line in before {
    if after.get(index) != line and remaining.has(line) and not common.has(line) { moved.add(line) }
  }

  moved.keys().flat_map(words).size > chance_words
}

// The old and new spans of each line that a change touches and that has shifted.
pub fn shifted_lines(views: Views, change: Change) -> List<Change> {
  require views.has(change)
  claim every line in result { views.has(line) }

  before = line_spans(views.before, whole_lines(views.before, change.before))
  after = line_spans(views.after, whole_lines(views.after, change.after))
  var found = List<Change>()
  for index in 0..min(before.size, after.size) {
    if shifted(views, before, after, index) is some(line) { found.push(line) }
  }

  found
}

// A line has shifted if it comes back in a neighbor's place with a small edit, and the line that's
// now in its own place has under half of its words.
fn shifted(views: Views, before: [Span], after: [Span], index: Size) -> Change? {
  proved require index < before.size, index < after.size
  proved require every span in before { span.fits(views.before) }
  proved require every span in after { span.fits(views.after) }
  claim if result is some(both) { views.has(both) }

  line = before[index]
  if not views.differ_in(Change { before: line, after: after[index] }) { return none }

  was = folded_words(views.before, line)
  if was.size < shifted_words
      or 2 * shared_count(was, folded_words(views.after, after[index])) >= was.size {
    return none
  }

  for place in [index - 1, index + 1] {
    neighbor = Change {
      before: before.get(place) else continue,
      after: after.get(place) else continue,
    }

    both = Change { ..neighbor, before: line }
    if views.differ_in(neighbor)
        and views.differ_in(both)
        and is_small_edit(was, folded_words(views.after, both.after)) {
      return both
    }
  }

  none
}

// Whether at most one word was replaced, added or deleted, or two were swapped.
fn is_small_edit(was: [Text], now: [Text]) -> Bool {
  (head, tail) = matching.shared_ends(was, now)
  (removed, added) = (was[head..was.size - tail], now[head..now.size - tail])
  max(removed.size, added.size) <= 1 or (removed.size == 2 and removed.reversed() == added)
}

// How many of some words are among others, which are each counted once.
fn shared_count(ours: [Text], others: [Text]) -> Size {
  matching.pairs(ours.sorted(), others.sorted()).size
}

fn folded_words(text: Str, line: Span) -> List<Text> {
  proved require line.fits(text)

  tokens.full_words(text, line).map(word => unicode.fold_full(word.text_in(text)))
}

fn letters(line: Str) -> List<Char> { line.char_list().filter(unicode.is_letter) }

// A line that only has symbols counts as one word.
fn words(line: Str) -> List<Span> {
  whole = Span { start: 0, end: line.size }
  found = tokens.units(line, whole, :bare_word)
  if found.is_empty() and not line.is_empty() { [whole] } else { found }
}
