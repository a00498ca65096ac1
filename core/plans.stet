// Fixes to a view, each with the small changes that make it.

must only panic explicitly

import ./carry
import ./changes { Change, Views }
import ./compare
import ./edits { Edit }
import ./excerpts { Excerpt }
import ./layout { Layout }
import ./spans { Span }

// The fix is an edit to the view. Its changes have spans of the view, and of the fix's own text.
pub data Plan { fix: Edit, changes: List<Change> }

// Only the text in the fix's span is compared, so its changes can't slide out of there.
pub fn Plan.new(layout: Layout, fix: Edit) -> Plan {
  if not fix.span.fits(layout.view) { return Plan { fix, changes: [] } }

  views = Views { before: fix.span.text_in(layout.view), after: fix.text }
  if views.before == views.after { return Plan { fix, changes: [] } }

  found = compare.find_changes(Excerpt { layout, start: fix.span.start }, views)
  Plan { fix, changes: moved(found, fix.span.start, 0) }
}

// Whether the fix is sure to change a locked piece's text.
pub fn Plan.is_locked(self, layout: Layout) -> Bool {
  views = Views { before: layout.view, after: @fix.text }
  @fix.span.fits(layout.view) and carry.alter_locked_text(layout, views, @changes, @whole())
}

// A change that replaces all of the fix's span with all of its text.
fn Plan.whole(self) -> Change {
  Change { before: @fix.span, after: Span { start: 0, end: @fix.text.size } }
}

// Returns the view with the fixes made, and all their changes, with spans of that text.
pub fn combined(view: Str, plans: [Plan]) -> (Text, List<Change>) {
  var text = "", found = List<Change>(), at = 0
  for plan in plans {
    text.add(view[at..plan.fix.span.start])
    found.append(moved(plan.changes, 0, text.size))
    text.add(plan.fix.text)
    at = plan.fix.span.end
  }

  text.add(view[at..])
  (text, found)
}

fn moved(changes: [Change], before_distance: Int, after_distance: Int) -> List<Change> {
  changes.map(change => Change {
    before: change.before.inset(before_distance, -before_distance),
    after: change.after.inset(after_distance, -after_distance),
  })
}
