// Turns changes to the view into edits to the original.
import ./changes { Change, Views }
import ./edits { Edit }
import ./layout { Layout }
import ./sides

// Widens the changes to whole decoded pieces, since half of an escape can't be rewritten, and joins
// those that then overlap. Changes inside one piece can cancel out, and then it's left alone.
pub fn widened(layout: Layout, views: Views, changes: [Change]) -> List<Change> {
  var joined = List<Change>()
  for change in changes {
    if joined.last() is some(last) and must_join(layout, last, change) {
      joined[joined.size - 1] = last.through(change)
    } else {
      joined.push(change)
    }
  }

  joined.map(change => whole_pieces(layout, change)).filter(change => views.differ_in(change))
}

fn whole_pieces(layout: Layout, change: Change) -> Change {
  before = layout.widened(change.before)
  after = change.after.inset(before.start - change.before.start, change.before.end - before.end)
  Change { before, after }
}

// Two insertions at one point are joined too, or they could be put on the wrong sides of each
// other.
fn must_join(layout: Layout, first: Change, second: Change) -> Bool {
  first.before == second.before
    or layout.widened(first.before).end > layout.widened(second.before).start
}

// Returns the edits that make a widened change, or none if its text can't be escaped.
pub fn edits_for(
  layout: Layout,
  edited: Str,
  change: Change,
  escape: fn(Str, Str) -> Text?,
) -> List<Edit>? {
  site = layout.site(change.before)
  var edits = List<Edit>(), rest = change.after.text_in(edited)
  for index, size in sides.shares(Views { before: layout.view, after: edited }, change, site) {
    slot = site.slots[index]
    share = rest[..size]
    rest = rest[size..]
    if not share.is_empty() {
      text = try escape(share, layout.original[..slot.source.start])
      edits.push(Edit { span: slot.source, text })
    } else if not slot.source.is_empty() {
      edits.push(Edit { span: slot.source, text: "" })
    }
  }

  edits
}
