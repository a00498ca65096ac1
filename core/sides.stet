// Decides which side of a hidden piece new text goes on.

must only panic explicitly

import unicode
import ./changes { Change, Views }
import ./layout { Site }
import ./pieces { Role }
import ./spans { Span }
import ./tokens { Class }

// The neighbor that inserted text belongs with, if it can't be next to both.
type Lean = left | right | neither

// Shares a change's new text out among its site's slots, and returns each one's span of the edited
// view.
pub fn shares(views: Views, change: Change, site: Site, is_before_footnote: Bool) -> List<Span> {
  require views.has(change)
  proved require site.slots.size == site.roles.size + 1
  proved require every slot in site.slots { slot.view.fits(views.before) }
  claim result.size == site.slots.size and every share in result { share.fits(views.after) }
  claim tokens.leave_no_gap(result, change.after.start, change.after.end)

  if site.slots.size == 1 { return [change.after] }

  removed = site.slots.map(slot => slot.view.text_in(views.before))
  if letter_for_letter(removed, views.after, change.after) is some(spans)
      and keeps_word_edges(views, change, site, spans) {
    return spans
  }

  // Letters that extend a word stay with it, and the rest of the text is placed as a whole.
  middle = without_joined_letters(views.after, change.after, is_before_footnote)
  middle_slot = if change.before.is_empty() {
    insertion_slot(site.roles, lean(views.after, middle))
  } else {
    removed.find_where(part => tokens.has_word(part)) else 0
  }

  var spans = List.filled_by(site.slots.size, i => Span {
    start: if i <= middle_slot { middle.start } else { middle.end },
    end: if i < middle_slot { middle.start } else { middle.end },
  })

  spans[0].start = change.after.start
  spans[spans.size - 1].end = change.after.end
  spans
}

// Gives all of the `moved` text to one slot. The text on each side of it only changes its slot if
// it has to.
pub fn gathered(shares: [Span], moved: Span, slot: Size) -> List<Span> {
  List.filled_by(shares.size, i => if i < slot {
    Span { start: min(shares[i].start, moved.start), end: min(shares[i].end, moved.start) }
  } else if i > slot {
    Span { start: max(shares[i].start, moved.end), end: max(shares[i].end, moved.end) }
  } else {
    shares[i].around(moved)
  })
}

// If the text has as many graphemes as were removed, as after a change of case, each one takes the
// place of its counterpart.
fn letter_for_letter(removed: [Str], edited: Str, added: Span) -> List<Span>? {
  require added.fits(edited)
  claim if result is some(spans) {
    spans.size == removed.size
      and tokens.leave_no_gap(spans, added.start, added.end)
      and every span in spans { span.fits(edited) }
  }

  var spans = List<Span>(), at = added.start
  for part in removed {
    invariant tokens.leave_no_gap(spans, added.start, at)
      and every span in spans { span.fits(edited) }

    count = unicode.grapheme_count(part)
    share = unicode.first_graphemes(edited[at..added.end], count)
    if unicode.grapheme_count(share) < count { return none }

    proof utf8_match(edited, share, at)
    spans.push(Span { start: at, end: at + share.size })
    at += share.size
  }

  if at == added.end { spans } else { none }
}

// Whether each hidden piece that's at the edge of a word would be at that edge of a new one, if
// there are any.
fn keeps_word_edges(views: Views, change: Change, site: Site, spans: [Span]) -> Bool {
  proved require views.has(change), spans.size == site.slots.size
  proved require every slot in site.slots { slot.view.fits(views.before) }
  proved require every span in spans { span.fits(views.after) }

  not tokens.has_word(change.after.text_in(views.after)) or every i in 1..spans.size {
    was = letters_beside(views.before, site.slots[i].view.start)
    was.0 == was.1 or was == letters_beside(views.after, spans[i].start)
  }
}

// Whether there's a letter or a digit right before an offset, and whether there's one right after.
fn letters_beside(text: Str, at: Size) -> (Bool, Bool) {
  proved require text.is_boundary(at)

  (
    tokens.last_class(text[..at]) is some(:alphanumeric | :unspaced),
    tokens.first_class(text[at..]) is some(:alphanumeric | :unspaced),
  )
}

// Letters that are in the middle of one word belong to neither end of it, so those are left in. A
// footnote mark isn't a word that they could extend.
fn without_joined_letters(edited: Str, added: Span, is_before_footnote: Bool) -> Span {
  require added.fits(edited)
  claim result.fits(edited) and added.start <= result.start and result.end <= added.end

  text = added.text_in(edited)
  joins_left = tokens.last_class(edited[..added.start]) == :alphanumeric
  joins_right = tokens.first_class(edited[added.end..]) == :alphanumeric and not is_before_footnote
  head = if joins_left { tokens.first_bare_word_size(text) } else { 0 }
  tail = if joins_right { tokens.last_bare_word_size(text) } else { 0 }
  if head + tail > text.size { added } else { added.inset(head, tail) }
}

fn lean(edited: Str, added: Span) -> Lean {
  require added.fits(edited)

  text = added.text_in(edited)
  has_left = is_visible(tokens.last_class(edited[..added.start]))
  has_right = is_visible(tokens.first_class(edited[added.end..]))
  if not has_right {
    return if has_left { :left } else { :neither }
  }

  if not has_left { return :right }

  // With a neighbor on each side, "Oh, " starts the one on the right, and " too" ends the left one.
  is_prefix = tokens.last_class(text) == :space and tokens.first_class(text) != :space
  if is_prefix { :right } else { :left }
}

fn is_visible(class: Class?) -> Bool { class is not none and class != :space }

// Returns how many of the hidden pieces at a point come before text that's inserted there. The text
// stays in its neighbor's block, or with no neighbor goes in the innermost one. Within that block,
// it's outside as many inline pairs as it can be, and then as near to its neighbor as it can be.
fn insertion_slot(roles: [Role], leaning: Lean) -> Size {
  claim result <= roles.size

  first = if leaning is :right and roles.find_last_where(is_block) is some(i) { i + 1 } else { 0 }
  last = if leaning is :left and roles.find_where(is_block) is some(i) { i } else { roles.size }

  var best = first, best_cost = (0, 0), blocks = 0, inlines = 0
  for index in first..last {
    match roles[index] {
      :inline_start => inlines += 1
      :inline_end => inlines -= 1
      :block_start => blocks += 1
      :block_end => blocks -= 1
      :other => {}
    }

    cost = (-blocks, inlines)
    if cost < best_cost or (cost == best_cost and leaning is :right) {
      best = index + 1
      best_cost = cost
    }
  }

  best
}

fn is_block(role: Role) -> Bool { role is :block_start | :block_end }
