// Fixes to a view, each with the small changes that make it.

part proofs/plans

must only panic explicitly

import ./carry
import ./changes {
  Change, Point, Views, all_relocated, differ_by_inside, differ_by_sizes, differ_by_skip,
  next_start,
}
import ./differences { Differences }
import ./edits { Edit }
import ./landings { Landing }
import ./layout { Layout }
import ./spans { Span }
import ./tokens

// The fix is an edit to the view. Its changes have spans of the view, and of the fix's own text.
pub data Plan { fix: Edit, changes: List<Change>, landings: List<Landing> = [] }

// Only the text in the fix's span is compared, so its changes can't slide out of there.
pub fn Plan.new(layout: Layout, fix: Edit) -> Plan {
  claim result.fix == fix and result.is_for(layout.view)

  if not fix.span.fits(layout.view) { return Plan { fix, changes: [] } }

  found = Differences(layout, Views { before: layout.view, after: fix.text }, whole_of(fix))
  Plan { fix, changes: found.changes, landings: found.landings }
}

// Makes a fix of each change, or of all those that are within one word or one swap. Returns each
// fix's spans of the two views too.
pub fn by_word(views: Views, all: Differences) -> (List<Plan>, List<Change>) {
  spec first = views.whole().start()
  spec last = views.whole().end()
  proved require views.differ_by(all.changes, first, last)
  claim views.differ_by(result.1, first, last) and are_fixes_for(views, result.0, result.1)
  claim every plan in result.0 {
    plan.fix.span.fits(views.before) and plan.is_for(views.before)
  }

  changes = all.changes
  var found = List<Plan>(), wholes = List<Change>(), start = 0
  for index, change in changes {
    invariant 0 <= start <= index and (start == index or index < changes.size)
    invariant views.differ_by(wholes, first, next_start(changes, start, last))

    swap = all.swap_with(change)
    if changes.get(index + 1) is some(next)
        and (share_a_word(views, change, next) or (swap is some(both) and both.contains(next))) {
      continue
    }

    word = changes[start..index + 1]
    proof differ_by_sizes(views, word, changes[start].start(), change.end())
    whole = changes[start].through(change)
    fix = Edit { span: whole.before, text: whole.after.text_in(views.after) }
    own = all_relocated(word, views, whole, Views { ..views, after: fix.text }, whole_of(fix))
    landed = if swap is some(both) { all.landings_in(both) } else { [] }
    found.push(Plan { fix, changes: own, landings: landed })
    wholes.push(whole)
    start = index + 1
  }

  (found, wholes)
}

fn share_a_word(views: Views, first: Change, second: Change) -> Bool {
  proved require views.has(first), views.has(second), first.before.end <= second.before.start

  views.ends_in_full_word(first)
    and views.starts_in_full_word(second)
    and tokens.is_part_of_full_word(views.before[first.before.end..second.before.start])
}

// Whether the fix is sure to change a locked piece's text.
pub fn Plan.is_locked(self, layout: Layout) -> Bool {
  proved require @is_for(layout.view)

  views = Views { before: layout.view, after: @fix.text }
  @fix.span.fits(layout.view) and carry.alter_locked_text(layout, views, @changes, whole_of(@fix))
}

// Whether the fix has a swap that would put tags in another order.
pub fn Plan.reorders_tags(self) -> Bool { @landings.any(landing => landing.is_impossible()) }

// The fix's old text, and its new text.
pub fn Plan.texts(self, view: Str) -> (Str, Str) {
  proved require @fix.span.fits(view)

  (@fix.span.text_in(view), @fix.text)
}

// Whether the fix adds or removes a line break, given that it has none that's unchanged.
pub fn Plan.has_line_break(self, view: Str) -> Bool {
  proved require @fix.span.fits(view)

  @fix.text.has('\n') or @fix.span.text_in(view).has('\n')
}

// A change that replaces all of the fix's span with all of its text.
fn whole_of(fix: Edit) -> Change {
  Change { before: fix.span, after: Span { start: 0, end: fix.text.size } }
}

// Returns the view with the fixes made, and all their changes, with spans of that text.
pub fn combined(view: Str, plans: [Plan]) -> (Text, List<Change>) {
  spec origin = Point { before: 0, after: 0 }
  proved require can_combine(view, plans)
  claim edits.is_edited(view, fixes_of(plans), result.0)
  claim every change in result.1 {
    any plan in plans { is_within(change.before, plan.fix.span) }
  }

  claim {
    both = Views { before: view, after: result.0 }
    both.differ_by(result.1, origin, both.whole().end())
  }

  var text = "", found = List<Change>(), at = 0
  for index, plan in plans {
    spec reached = Point { before: at, after: text.size }

    invariant at == if index == 0 { 0 } else { plans[index - 1].fix.span.end }
    invariant text.bytes == edits.edited_start(view, fixes_of(plans[..index]))
    invariant Views { before: view, after: text }.differ_by(found, origin, reached)

    spec earlier = text
    text.add(view[at..plan.fix.span.start])
    start = text.size
    text.add(plan.fix.text)

    (own, views) =
      (Views { before: view, after: plan.fix.text }, Views { before: view, after: text })
    place = Change { before: plan.fix.span, after: Span { start, end: text.size } }
    more = all_relocated(plan.changes, own, whole_of(plan.fix), views, place)
    proof differ_by_longer(view, earlier, text, found, reached)
    proof differ_by_skip(views, found, origin, reached, place.start())
    proof differ_by_inside(views, more, place.start(), place.end())
    prove fixes_of(plans[..index + 1])[..index] == fixes_of(plans[..index])
    found.append(more)
    at = plan.fix.span.end
  }

  spec earlier = text
  text.add(view[at..])
  proof differ_by_longer(view, earlier, text, found, Point { before: at, after: earlier.size })
  (text, found)
}

// Whether the changes are all that differs between the fix's span and its text, if it has a good
// span.
pub spec fn Plan.is_for(self, view: Str) -> Bool {
  views = Views { before: view, after: @fix.text }
  not @fix.span.fits(view)
    or views.differ_by(@changes, whole_of(@fix).start(), whole_of(@fix).end())
}

// Whether each fix makes one of the changes.
pub spec fn are_fixes_for(views: Views, plans: [Plan], changes: [Change]) -> Bool {
  plans.size == changes.size and every i, change in changes {
    plans[i].fix.span == change.before
      and plans[i].fix.text.bytes
        == edits.between(views.after, change.after.start, change.after.end)
  }
}

pub spec fn fixes_of(plans: [Plan]) -> [Edit] { plans.map(plan => plan.fix) }

pub spec fn is_within(span: Span, outer: Span) -> Bool {
  outer.start <= span.start and span.end <= outer.end
}

// Whether the fixes have good spans, are in order and don't overlap.
pub spec fn can_combine(view: Str, plans: [Plan]) -> Bool {
  (every plan in plans { plan.fix.span.fits(view) and plan.is_for(view) })
    and every i in 1..plans.size { plans[i - 1].fix.span.end <= plans[i].fix.span.start }
}
