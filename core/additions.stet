// New words that repeat those in some tags may be found inside the tags, though they could as well
// be outside. This moves them out.

must only panic explicitly

import ./changes { Change, Views, next_start, replaced_size }
import ./excerpts { Excerpt }
import ./spans { Span }
import ./tags { Tags }
import ./tokens

// Words that match by chance can cut what was added into several insertions. This many in a row are
// moved together.
const reach = 6

pub fn outside_tags(excerpt: Excerpt, views: Views, changes: [Change]) -> List<Change> {
  spec start = views.whole().start()
  spec end = views.whole().end()
  proved require views.differ_by(changes, start, end)
  claim views.differ_by(result, start, end)
  claim replaced_size(result) <= replaced_size(changes)

  var done = List<Change>(), index = 0
  while index < changes.size {
    invariant 0 <= index <= changes.size
    invariant views.differ_by(done, start, next_start(changes, index, end))
    invariant replaced_size(done) <= replaced_size(changes[..index])

    (moved, count) =
      moved_out(excerpt, views, done.last(), changes[index..]) else ([changes[index]], 1)
    done.append(moved)
    index += count
  }

  done
}

// Returns some insertions that can stand for the first so many of the changes, and that count.
fn moved_out(
  excerpt: Excerpt,
  views: Views,
  previous: Change?,
  changes: [Change],
) -> (List<Change>, Size)? {
  first = changes[0]
  if not first.before.is_empty() or not tokens.has_word(first.after.text_in(views.after)) {
    return none
  }

  near = changes.first_items(reach)
  for count in reverse 1
      ..(near.find_where(change => not change.before.is_empty()) else near.size) + 1 {
    room = views.between(previous, changes.get(count))
    added = first.through(changes[count - 1])

    // The outermost tags are the last to close.
    for pair in reverse excerpt.paired(room.before) {
      if changes[..count].any(change => pair.surround(change.before))
          and beside(excerpt, views, pair, added) is some(moved) {
        return (moved, count)
      }
    }
  }

  none
}

// Returns an insertion for each side of some tags, if those can have the same effect as `added`.
fn beside(excerpt: Excerpt, views: Views, pair: Tags, added: Change) -> List<Change>? {
  text = pair.text
  (head, tail) = (added.before.start - text.start, text.end - added.before.end)

  // This has the text that was in the tags, and all that was added.
  now = added.after.inset(-head, -tail)
  whole = Change { before: added.before.around(text), after: added.after.around(now) }
  if not now.fits(views.after)
      or views.differ_in(Change { before: whole.before.up_to(text), after: whole.after.up_to(now) })
      or views.differ_in(Change { before: whole.before.past(text), after: whole.after.past(now) }) {
    return none
  }

  // Nothing can go where the tag is further off, or in the middle of a word.
  has_left = pair.open is not none and tokens.is_token_edge(views.before, text.start)
  has_right = pair.close is not none
    and (tokens.is_token_edge(views.before, text.end) or excerpt.starts_footnote(text.end))
  (left, right) =
    try cut_out(now.text_in(views.after), text.text_in(views.before), has_left, has_right)
  inside = Change { before: text, after: now }
  kept = Change { before: text, after: now.inset(left, right) }
  [inside.up_to(kept), inside.past(kept)].filter(part => not part.after.is_empty())
}

// Finds a copy of some tokens in a text, and returns how many bytes are on each side of it. There
// may only be some on a side that's allowed.
fn cut_out(text: Str, part: Str, allows_left: Bool, allows_right: Bool) -> (Size, Size)? {
  spare = try Size.of(text.size - part.size)
  var start = if allows_right { 0 } else { spare }
  while start <= spare {
    start += try text.bytes[start..].find_bytes(part)
    if start > 0 and not allows_left { break }
    if tokens.are_whole(text, Span { start, end: start + part.size }) {
      return (start, spare - start)
    }

    start += 1
  }

  none
}
