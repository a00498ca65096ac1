// Decides how a swap is made. No tag can move, so a word that has tags stays where it is, and the
// other word lands on its far side.

must only panic explicitly

import ./changes { Change, Views }
import ./layout { Layout }
import ./spans { Span }
import ./spellings { Run }
import ./swaps
import ./tags { Tags }

// Some text that a swap moves. It replaces the `view` span, and goes in the slot there that's
// nearest to the offset `at` of the original. That's none if the tags would have to move too.
pub data Landing { view: Span, at: Size?, text: Text, spelling: List<Run> = [] }

// Returns the changes that make a swap, and a landing for each one that has a moved word.
pub fn for_swap(layout: Layout, views: Views, swap: Change) -> (List<Change>, List<Landing>) {
  proved require views.before == layout.view, swaps.trades_words(views, swap)
  claim views.differ_by(result.0, swap.start(), swap.end())

  // If just one word has tags of its own, the other lands outside them.
  spec words = swaps.parts(views, swap)
  spec pairs = tags.paired(layout, swap.before)
  claim every pair in pairs {
    if pair.belong_to(words.0.before) and not pairs.any(other => other.belong_to(words.2.before)) {
      every landing in result.1 {
        landing.at is some(at) and pair.open is some(open) and at <= open.start
      }
    } else if pair.belong_to(words.2.before)
        and not pairs.any(other => other.belong_to(words.0.before)) {
      every landing in result.1 {
        landing.at is some(at) and pair.close is some(close) and at >= close.end
      }
    }
  }

  (first, space, second) = swaps.parts(views, swap)

  // The rest are around both words, or neither.
  uneven = tags.paired(layout, swap.before)
    .filter(pair => pair.text.overlaps(swap.before) and pair.text != swap.before)

  if tags.would_cross(layout.original, uneven, first.before, second.before) {
    return (
      [swap],
      [Landing { view: swap.before, at: none, text: swap.after.text_in(views.after) }],
    )
  }

  (first_hold, second_hold) =
    (hold(layout, uneven, first.before), hold(layout, uneven, second.before))
  staying = if Int(first_hold) > Int(second_hold) {
    first
  } else if Int(first_hold) < Int(second_hold) {
    second
  } else {
    space
  }

  (left, right) = (swap.up_to(staying), swap.past(staying))

  // If neither can stay in its tags, each is an ordinary replacement.
  if first_hold is :other_tags and second_hold is :other_tags { return ([left, right], []) }

  outer = with_tags(layout.source(swap.before), uneven)
  var found = List<Landing>()
  for (side, at) in [(left, outer.start), (right, outer.end)] {
    invariant every landing in found {
      (landing.at == outer.start and not left.after.is_empty())
        or (landing.at == outer.end and not right.after.is_empty())
    }

    if side.after.is_empty() { continue }

    var landing = Landing { view: side.before, at, text: side.after.text_in(views.after) }
    for part in [second, space, first] {
      if side.after.contains(part.after) {
        landing.spelling.append(spelling(layout, views, uneven, part))
      }
    }

    found.push(landing)
  }

  ([left] + spellings.recased(views, staying) + [right], found)
}

// What keeps a word in its place, from the weakest to the strongest.
type Hold = nothing | other_tags | locked_text | own_tags

fn hold(layout: Layout, uneven: [Tags], word: Span) -> Hold {
  if uneven.any(pair => pair.belong_to(word)) { return :own_tags }
  if layout.is_locked(word) { return :locked_text }
  if uneven.any(pair => pair.text.overlaps(word)) { :other_tags } else { :nothing }
}

// Text that goes into or out of some tags is escaped afresh, since it may be spelled another way
// there.
fn spelling(layout: Layout, views: Views, uneven: [Tags], part: Change) -> List<Run> {
  proved require views.before == layout.view, views.has(part)

  changes_tags =
    uneven.any(pair => pair.text.overlaps(part.before) or pair.open is none or pair.close is none)
  if changes_tags and hold(layout, uneven, part.before) is not :own_tags {
    return [:typed(part.after.text_in(views.after))]
  }

  spellings.runs(layout, views, part)
}

// Widens a span of the original to take in some tags.
fn with_tags(source: Span, pairs: [Tags]) -> Span {
  claim result.contains(source)
  claim every pair in pairs {
    (pair.open is not some(open) or result.contains(open))
      and (pair.close is not some(close) or result.contains(close))
  }

  var outer = source
  for pair in pairs {
    if pair.open is some(open) { outer = outer.around(open) }
    if pair.close is some(close) { outer = outer.around(close) }
  }

  outer
}

// The landing that replaces a span of the view, among some that are in order.
pub fn find(landings: [Landing], view: Span) -> read Landing? {
  from landings

  later = landings[landings.partition_point(landing => landing.view.start < view.start)..]
  later.first_items(1).first_where(landing => landing.view == view)
}

pub fn Landing.is_impossible(self) -> Bool { @at is none }

// Where its text is in the edited view. That's all of `added`, unless something else is inserted at
// the same point.
pub fn Landing.place(self, edited: Str, added: Span) -> Span? {
  proved require added.fits(edited)
  claim if result is some(place) { place.fits(edited) and added.contains(place) }

  text = added.text_in(edited)
  if text.strip_prefix(@text) is some(rest) { return added.inset(0, rest.size) }
  added.inset((try text.strip_suffix(@text)).size, 0)
}

// How to spell some text that has the landing's at one end.
pub fn Landing.runs_for(self, text: Str) -> List<Run> {
  if text.strip_prefix(@text) is some(rest) { return @spelling + [Run.typed(rest)] }
  if text.strip_suffix(@text) is some(rest) { return [Run.typed(rest)] + @spelling }
  [:typed(text)]
}
