// Turns changes to the view into edits to the original.

must only panic explicitly

import ./changes { Change, Views, next_start }
import ./edits { Edit }
import ./landings { Landing }
import ./layout { Layout }
import ./sides
import ./spellings
import ./tags

// Widens the changes to whole decoded pieces, since half of an escape can't be rewritten, and joins
// those that then overlap. Changes inside one piece can cancel out, and then it's left alone.
pub fn widened(layout: Layout, views: Views, changes: [Change]) -> List<Change> {
  spec start = views.whole().start()
  spec end = views.whole().end()
  proved require views.before == layout.view, views.differ_by(changes, start, end)
  claim are_stretches(layout, views, result)
  claim every change in result { not views.agree(change.start(), change.end()) }
  claim every stretch in result {
    is_covered(layout, stretch.before.start, stretch.before.end, changes)
  }

  groups = joined(layout, views, changes, views.whole())
  var found = List<Change>()
  for index, group in groups {
    spec reached = if index == 0 { 0 } else { layout.edge_after(groups[index - 1].before.end) }

    invariant views.differ_by(found, start, next_start(groups, index, end))
    invariant if found.last() is some(last) {
      index > 0
        and last.before.end <= reached
        and last.before.start <= groups[index - 1].before.start
    }

    before = layout.widened(group.before)

    // What it grew by is unchanged text.
    prove views.agree(if index == 0 { start } else { groups[index - 1].end() }, group.start())
    prove views.agree(group.end(), next_start(groups, index + 1, end))
    prove reached <= before.start and before.end <= next_start(groups, index + 1, end).before

    // So the span of the edited view can grow as far, at each end.
    prove group.before.start - before.start <= group.after.start
    prove group.after.end + before.end - group.before.end <= views.after.size
    after = group.after.inset(before.start - group.before.start, group.before.end - before.end)
    change = Change { before, after }
    prove views.has(change)
    prove views.agree(change.start(), group.start()) and views.agree(group.end(), change.end())
    prove views.differ_by(found, start, change.start())
    prove views.agree(change.end(), next_start(groups, index + 1, end))
    if views.differ_in(change) { found.push(change) }
  }

  found
}

// Whether some changes, which are all that differs within `whole`, are sure to leave a locked
// piece's text different. As in any piece, they can cancel out. If they start inside a decoded
// piece, they could also cancel out with earlier changes to it.
pub fn alter_locked_text(layout: Layout, views: Views, changes: [Change], whole: Change) -> Bool {
  proved require views.before == layout.view, views.differ_by(changes, whole.start(), whole.end())

  groups = joined(layout, views, changes, whole)
  groups.any(group => {
    layout.is_locked(group.before)
      and views.differ_in(group)
      and not layout.is_inside_decoded(group.before.start)
  })
}

fn joined(layout: Layout, _views: Views, changes: [Change], _whole: Change) -> List<Change> {
  spec start = _whole.start()
  spec end = _whole.end()
  proved require _views.before == layout.view, _views.differ_by(changes, start, end)
  claim _views.differ_by(result, start, end) and are_apart(layout, result)
  claim every group in result {
    is_covered(
      layout,
      layout.edge_before(group.before.start),
      layout.edge_after(group.before.end),
      changes,
    )
  }

  var groups = List<Change>()
  for index, change in changes {
    invariant _views.differ_by(groups, start, next_start(changes, index, end))
      and are_apart(layout, groups)

    if groups.last() is some(last) and must_join(layout, last, change) {
      groups[groups.size - 1] = last.through(change)
    } else {
      groups.push(change)
    }
  }

  groups
}

// Two insertions at one point are joined too, or they could be put on the wrong sides of each
// other.
fn must_join(layout: Layout, first: Change, second: Change) -> Bool {
  proved require first.before.fits(layout.view), second.before.fits(layout.view)

  first.before == second.before
    or layout.widened(first.before).end > layout.widened(second.before).start
}

// Returns the edits that make a widened change, or none if its text can't be escaped.
pub fn edits_for(
  layout: Layout,
  edited: Str,
  change: Change,
  landed: [Landing],
  escape: fn(Str, Str) -> Text?,
) -> List<Edit>? {
  proved require layout.is_edge(change.before.start),
    layout.is_edge(change.before.end),
    change.after.fits(edited)
  proved require not layout.is_locked(change.before)
  claim if result is some(made) {
    (every one in made {
      one.span.fits(layout.original)
        and layout.is_source_of(one.span, change.before)
        and layout.spares_markup(one.span)
    }) and every i in 1..made.size { made[i - 1].span.end <= made[i].span.start }
  }

  site = layout.site(change.before)
  is_before_footnote = site.roles.size > 0 and tags.starts_footnote(layout, change.before.end)
  var shares =
    sides.shares(Views { before: layout.view, after: edited }, change, site, is_before_footnote)
  arriving = landings.find(landed, change.before)
  if arriving is some(landing)
      and landing.at is some(at)
      and landing.place(edited, change.after) is some(moved) {
    nearest = site.slots.find_last_where(slot => slot.source.start <= at) else 0
    shares = sides.gathered(shares, moved, nearest)
  }

  var edits = List<Edit>()
  for index, share in shares {
    invariant if edits.last() is some(last) {
      index > 0 and last.span.end <= site.slots[index - 1].source.end
    }

    slot = site.slots[index]
    if not share.is_empty() {
      (text, before) = (share.text_in(edited), layout.original[..slot.source.start])
      source = if arriving is some(landing) {
        spellings.written(landing.runs_for(text), before, escape)
      } else {
        escape(text, before)
      }

      edits.push(Edit { span: slot.source, text: try source })
    } else if not slot.source.is_empty() {
      edits.push(Edit { span: slot.source, text: "" })
    }
  }

  edits
}

// Whether the changes are all that differs between the views, and each is of whole pieces. No two
// are insertions at the same point.
pub spec fn are_stretches(layout: Layout, views: Views, changes: [Change]) -> Bool {
  views.differ_by(changes, views.whole().start(), views.whole().end())
    and (every change in changes {
      layout.is_edge(change.before.start) and layout.is_edge(change.before.end)
    })
    and every i in 1..changes.size { changes[i - 1].before.start < changes[i].before.end }
}

// Whether each byte of the view from start to end is in one of the changes, or in a piece whose
// text one of them cuts into.
pub spec fn is_covered(layout: Layout, start: Int, end: Int, changes: [Change]) -> Bool {
  every at in start..end {
    any change in changes {
      layout.edge_before(change.before.start) <= at < layout.edge_after(change.before.end)
    }
  }
}

spec fn are_apart(layout: Layout, changes: [Change]) -> Bool {
  every i in 1..changes.size {
    changes[i - 1].before.start < changes[i].before.end
      and layout.edge_after(changes[i - 1].before.end)
        <= layout.edge_before(changes[i].before.start)
  }
}
