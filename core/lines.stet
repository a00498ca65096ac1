// When neighboring paragraphs are rewritten, a word or a space of one can match another's by
// chance. The changes would then move the line break between them, which would get the edit refused
// or carry text out of its block. This compares such lines one for one instead.
import ./changes { Change, Views }
import ./layout { Layout }
import ./sliding
import ./spans { Span }

pub fn kept_apart(layout: Layout, views: Views, changes: [Change]) -> List<Change> {
  var done = List<Change>(), start = 0, surplus = 0

  // Each group runs from a change that adds or removes line breaks to the one that makes up for it.
  for index, change in changes {
    if start < index and has_whole_line(views, changes[index - 1], change) {
      done.extend(changes[start..index])
      start = index
      surplus = 0
    }

    surplus += change.after.text_in(views.after).count("\n")
    surplus -= change.before.text_in(views.before).count("\n")
    if surplus == 0 {
      done.append(best_for_group(layout, views, changes[start..index + 1]))
      start = index + 1
    }
  }

  done.extend(changes[start..])
  done
}

// Whether a line between two changes is untouched, which shows that the lines are matched up there.
fn has_whole_line(views: Views, first: Change, second: Change) -> Bool {
  views.before[first.before.end..second.before.start].count("\n") >= 2
}

fn best_for_group(layout: Layout, views: Views, group: [Change]) -> List<Change> {
  if not group.any(change => removes_block_edge(layout, change)) { return group }

  whole = group[0].through(group[group.size - 1])
  removed = line_spans(views.before, whole.before)
  added = line_spans(views.after, whole.after)
  var by_line = List<Change>()
  for i, line in removed {
    change = Change { before: line, after: added[i] }
    if views.differ_in(change) {
      by_line.append(sliding.joined(views, views.split_by_words(change)))
    }
  }

  // If this takes far more rewriting, the text really has moved from one line to another.
  if rewritten(by_line) <= 2 * rewritten(group) { by_line } else { group }
}

// A line break in running text can be moved freely, as it is when a paragraph is wrapped again.
fn removes_block_edge(layout: Layout, change: Change) -> Bool {
  change.before.text_in(layout.view).has('\n') and layout.touches_block_edge(change.before)
}

// The parts of a span between its line breaks.
fn line_spans(text: Str, within: Span) -> List<Span> {
  var spans = List<Span>(), start = within.start
  for line in within.text_in(text).split('\n') {
    spans.push(Span { start, end: start + line.size })
    start += line.size + 1
  }

  spans
}

fn rewritten(changes: [Change]) -> Int {
  changes.sum(change => change.before.size() + change.after.size())
}
