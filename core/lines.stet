// When neighboring paragraphs are rewritten, a word or a space of one can match another's by
// chance. The changes would then move the line break between them, which would get the edit refused
// or carry text out of its block. This compares such lines one for one instead.
import ./changes { Change, Views }
import ./layout { Layout }
import ./sliding
import ./spans { Span }
import ./tokens

pub fn kept_apart(layout: Layout, views: Views, changes: [Change]) -> List<Change> {
  has_same_lines = views.before.count("\n") == views.after.count("\n")
  var done = List<Change>(), start = 0, surplus = 0

  // Each group runs from a change that adds or removes line breaks to the one that makes up for it.
  // If lines were really added or removed, there may be no such change, so an untouched line ends
  // it.
  for index, change in changes {
    if not has_same_lines and start < index and has_whole_line(views, changes[index - 1], change) {
      done.extend(changes[start..index])
      start = index
      surplus = 0
    }

    surplus += change.after.text_in(views.after).count("\n")
    surplus -= change.before.text_in(views.before).count("\n")
    if surplus == 0 {
      done.append(best_for_group(layout, views, changes[start..index + 1]))
      start = index + 1
    }
  }

  done.extend(changes[start..])
  done
}

// Whether there's an untouched line between two changes.
fn has_whole_line(views: Views, first: Change, second: Change) -> Bool {
  views.before[first.before.end..second.before.start].count("\n") >= 2
}

fn best_for_group(layout: Layout, views: Views, group: [Change]) -> List<Change> {
  joining = group.filter(change => change.before.text_in(views.before).has('\n'))
  if joining.is_empty() { return group }

  whole = group[0].through(group[group.size - 1])
  removed = line_spans(views.before, whole.before)
  added = line_spans(views.after, whole.after)
  var by_line = List<Change>()
  for i, line in removed {
    change = Change { before: line, after: added[i] }
    if views.differ_in(change) {
      by_line.append(sliding.joined(views, views.split_by_words(change)))
    }
  }

  // If this takes far more rewriting, the text really has moved from one line to another. That's
  // usual when a paragraph is wrapped again, but seldom crosses a block's edge. There, replacing a
  // word in each line isn't counted, since a column of short values often lines up by chance.
  cost = words_rewritten(views, group)
  is_across_blocks = joining.any(change => layout.touches_block_edge(change.before))
  limit = if is_across_blocks { 2 * cost + 2 * removed.size } else { cost + cost / 4 }
  if words_rewritten(views, by_line) <= limit { by_line } else { group }
}

// The parts of a span between its line breaks.
fn line_spans(text: Str, within: Span) -> List<Span> {
  var spans = List<Span>(), start = within.start
  for line in within.text_in(text).split('\n') {
    spans.push(Span { start, end: start + line.size })
    start += line.size + 1
  }

  spans
}

fn words_rewritten(views: Views, changes: [Change]) -> Int {
  removed = changes.sum(change => tokens.units(views.before, change.before, :word).size)
  removed + changes.sum(change => tokens.units(views.after, change.after, :word).size)
}
