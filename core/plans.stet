// Fixes to a view, each with the small changes that make it.

must only panic explicitly

import ./carry
import ./changes { Change, Views }
import ./compare
import ./edits { Edit }
import ./excerpts { Excerpt }
import ./layout { Layout }
import ./spans { Span }
import ./tokens

// The fix is an edit to the view. Its changes have spans of the view, and of the fix's own text.
pub data Plan { fix: Edit, changes: List<Change> }

// Only the text in the fix's span is compared, so its changes can't slide out of there.
pub fn Plan.new(layout: Layout, fix: Edit) -> Plan {
  if not fix.span.fits(layout.view) { return Plan { fix, changes: [] } }

  views = Views { before: fix.span.text_in(layout.view), after: fix.text }
  if views.before == views.after { return Plan { fix, changes: [] } }

  found = compare.find_changes(Excerpt { layout, start: fix.span.start }, views)
  Plan { fix, changes: moved(found, fix.span.start, 0) }
}

// Makes a fix of each change, or of all those that are within one word. Returns each fix's span of
// the edited view too.
pub fn by_word(views: Views, changes: [Change]) -> (List<Plan>, List<Span>) {
  var found = List<Plan>(), places = List<Span>(), start = 0
  for index, change in changes {
    if changes.get(index + 1) is some(next) and share_a_word(views, change, next) { continue }

    whole = changes[start].through(change)
    fix = Edit { span: whole.before, text: whole.after.text_in(views.after) }
    found.push(Plan { fix, changes: moved(changes[start..index + 1], 0, -whole.after.start) })
    places.push(whole.after)
    start = index + 1
  }

  (found, places)
}

// The word may be in either view, since a change can split one or join two.
fn share_a_word(views: Views, first: Change, second: Change) -> Bool {
  (tokens.is_inside_word(views.before, first.before.end)
      or tokens.is_inside_word(views.after, first.after.end))
    and (tokens.is_inside_word(views.before, second.before.start)
      or tokens.is_inside_word(views.after, second.after.start))
    and tokens.is_part_of_word(views.before[first.before.end..second.before.start])
}

// Whether the fix is sure to change a locked piece's text.
pub fn Plan.is_locked(self, layout: Layout) -> Bool {
  views = Views { before: layout.view, after: @fix.text }
  @fix.span.fits(layout.view) and carry.alter_locked_text(layout, views, @changes, @whole())
}

// Whether the fix adds or removes a line break, given that it has none that's unchanged.
pub fn Plan.has_line_break(self, view: Str) -> Bool {
  @fix.text.has('\n') or @fix.span.text_in(view).has('\n')
}

// A change that replaces all of the fix's span with all of its text.
fn Plan.whole(self) -> Change {
  Change { before: @fix.span, after: Span { start: 0, end: @fix.text.size } }
}

// Returns the view with the fixes made, and all their changes, with spans of that text.
pub fn combined(view: Str, plans: [Plan]) -> (Text, List<Change>) {
  var text = "", found = List<Change>(), at = 0
  for plan in plans {
    text.add(view[at..plan.fix.span.start])
    found.append(moved(plan.changes, 0, text.size))
    text.add(plan.fix.text)
    at = plan.fix.span.end
  }

  text.add(view[at..])
  (text, found)
}

fn moved(changes: [Change], before_distance: Int, after_distance: Int) -> List<Change> {
  changes.map(change => Change {
    before: change.before.inset(before_distance, -before_distance),
    after: change.after.inset(after_distance, -after_distance),
  })
}
