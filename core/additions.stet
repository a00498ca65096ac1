// New words that repeat those in some tags may be found inside the tags, though they could as well
// be outside. This moves them out.

must only panic explicitly

import ./changes { Change, Views, differ_by_inside, next_start, replaced_size }
import ./excerpts { Excerpt }
import ./spans { Span }
import ./tags { Tags }
import ./tokens

// Words that match by chance can cut what was added into several insertions. This many in a row are
// moved together.
const reach = 6

pub fn outside_tags(excerpt: Excerpt, views: Views, changes: [Change]) -> List<Change> {
  spec start = views.whole().start()
  spec end = views.whole().end()
  proved require views.differ_by(changes, start, end)
  claim views.differ_by(result, start, end)
  claim replaced_size(result) <= replaced_size(changes)

  are_inside = List.filled_by(changes.size, i => is_inside_tags(excerpt, views, changes, i))
  if not are_inside.has(true) { return changes }

  var done = List<Change>(), index = 0
  while index < changes.size {
    invariant views.differ_by(done, start, next_start(changes, index, end))
    invariant replaced_size(done) <= replaced_size(changes[..index])

    rest = if done.last() is some(last) { views.whole().past(last) } else { views.whole() }
    if are_inside[index..].first_items(reach).has(true)
        and moved_out(excerpt, views, changes[index..], rest) is some((moved, count)) {
      done.append(moved)
      index += count
    } else {
      done.push(changes[index])
      index += 1
    }
  }

  done
}

// Whether one of the changes inserts words in some tags, of which one at least is nearer than the
// next change on its side.
fn is_inside_tags(excerpt: Excerpt, views: Views, changes: [Change], index: Size) -> Bool {
  proved require views.differ_by(changes, views.whole().start(), views.whole().end())
  proved require index < changes.size

  change = changes[index]
  if not change.before.is_empty() or not tokens.has_word(change.after.text_in(views.after)) {
    return false
  }

  low = if index == 0 { 0 } else { changes[index - 1].before.end }
  high = changes.get(index + 1)?.before.start else views.before.size
  excerpt.paired(Span { start: low, end: high }).any(pair => pair.surround(change.before))
}

// Returns some insertions that can stand for the first so many of the changes in `rest`, and that
// count.
fn moved_out(
  excerpt: Excerpt,
  views: Views,
  changes: [Change],
  rest: Change,
) -> (List<Change>, Size)? {
  proved require views.has(rest), views.differ_by(changes, rest.start(), rest.end())
  claim if result is some((moved, count)) {
    0 < count <= changes.size
      and views.differ_by(moved, rest.start(), next_start(changes, count, rest.end()))
      and replaced_size(moved) == 0
  }

  proof differ_by_inside(views, changes, rest.start(), rest.end())
  near = changes.first_items(reach)
  insertions = near.find_where(change => not change.before.is_empty()) else near.size
  for count in reverse 1..insertions + 1 {
    room = if changes.get(count) is some(next) { rest.up_to(next) } else { rest }
    proof differ_by_inside(views, changes[..count], changes[0].start(), changes[count - 1].end())
    added = changes[0].through(changes[count - 1])

    // The outermost tags are the last to close.
    for pair in reverse excerpt.paired(room.before) {
      if changes[..count].any(change => pair.surround(change.before))
          and beside(excerpt, views, pair, added, room) is some(moved) {
        return (moved, count)
      }
    }
  }

  none
}

// Returns an insertion for each side of some tags, if those can have the same effect as `added`.
fn beside(
  excerpt: Excerpt,
  views: Views,
  pair: Tags,
  added: Change,
  room: Change,
) -> List<Change>? {
  proved require views.has(room), views.differ_by([added], room.start(), room.end())
  claim if result is some(moved) {
    views.differ_by(moved, room.start(), room.end()) and replaced_size(moved) == 0
  }

  text = pair.text
  if not room.before.contains(text) or added.after.size() < added.before.size() { return none }

  // This has the text that was in the tags, and all that was added.
  now = added.after.inset(text.start - added.before.start, added.before.end - text.end)
  inside = Change { before: text, after: now }
  whole = Change { before: added.before.around(text), after: added.after.around(now) }
  if not views.has(inside)
      or views.differ_in(whole.up_to(inside))
      or views.differ_in(whole.past(inside)) {
    return none
  }

  // Nothing can go where the tag is further off, or in the middle of a word.
  has_left = pair.open is not none and tokens.is_token_edge(views.before, text.start)
  has_right = pair.close is not none
    and (tokens.is_token_edge(views.before, text.end) or excerpt.starts_footnote(text.end))
  both = views.within(inside)
  place = try find_tokens(both.after, both.before, has_left, has_right)
  kept = Change { before: text, after: now.inset(place.start, now.size() - place.end) }

  (left, right) = (inside.up_to(kept), inside.past(kept))
  if left.after.is_empty() { return [right] }
  if right.after.is_empty() { [left] } else { [left, right] }
}

// Finds a copy of some tokens in a text, with more text only on a side where that's allowed.
fn find_tokens(text: Str, part: Str, allows_left: Bool, allows_right: Bool) -> Span? {
  claim if result is some(place) { place.fits(text) and place.text_in(text) == part }

  spare = try Size.of(text.size - part.size)
  var start = if allows_right { 0 } else { spare }
  while start <= spare {
    start += try text.bytes[start..].find_bytes(part)
    if start > 0 and not allows_left { break }

    place = Span { start, end: start + part.size }
    if tokens.are_whole(text, place) { return place }
    start += 1
  }

  none
}
