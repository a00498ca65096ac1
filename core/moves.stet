// Tells lines that have moved from lines that were rewritten and line up by chance.

must only panic explicitly

import unicode
import ./changes { Change, Views }
import ./spans { Span }
import ./tokens

// A line that occurs this often is a value, such as "in stock", that any cell might be given.
const common_count = 3

// No more than this many words of other lines are taken to turn up in a new place by chance.
const chance_words = 2

// The lines that are common in a text.
pub fn common_lines(text: Str) -> Set<Str> {
  from text

  var counts = Map<Str, Int>(), common = Set<Str>()
  for line in text.split('\n') {
    counts.increment(line)
    if counts.get(line) == common_count { common.add(line) }
  }

  common
}

// Whether some of the lines that a change touches are still there, but in other lines' places.
pub fn has_moved_lines(views: Views, change: Change, common: Set<Str>) -> Bool {
  require views.has(change)

  before = whole_lines(views.before, change.before)
  after = whole_lines(views.after, change.after)

  // When a list is renumbered, each number takes the place of another.
  if before.map(letters) == after.map(letters) { return false }

  remaining = Set.of(after)
  var moved = Set<Str>()
  for index, line in before {
    if after.get(index) != line and remaining.has(line) and not common.has(line) { moved.add(line) }
  }

  moved.keys().flat_map(words).size > chance_words
}

fn whole_lines(text: Str, span: Span) -> List<Str> {
  from text
  require span.fits(text)

  start = if text[..span.start].find_last('\n') is some(at) { at + 1 } else { 0 }
  end = span.end + text[span.end..].find_or_end('\n')
  text[start..end].split('\n').list()
}

fn letters(line: Str) -> List<Char> { line.char_list().filter(unicode.is_letter) }

// A line that only has symbols counts as one word.
fn words(line: Str) -> List<Span> {
  whole = Span { start: 0, end: line.size }
  found = tokens.units(line, whole, :word)
  if found.is_empty() and not line.is_empty() { [whole] } else { found }
}
