// Finds the changes that were made to a view. There are often many ways to explain an edit, and
// this looks for the one that leaves the markup with the text that it belongs to.
import ./changes { Change, Views }
import ./layout { Layout }
import ./lines
import ./sliding
import ./tokens

// Returns the changes in order. Between them, the view and the edited view are the same.
pub fn find_changes(layout: Layout, edited: Str) -> List<Change> {
  views = Views { before: layout.view, after: edited }
  by_word = sliding.joined(views, views.split_by_words(views.whole()))
  var found = lines.kept_apart(layout, views, by_word)
  sliding.settle(layout, views, edit found)
  found.flat_map(change => refined(layout, views, change))
}

// Narrows a change to the letters that differ, so that the tags and escapes among the others stay
// where they are.
fn refined(layout: Layout, views: Views, change: Change) -> List<Change> {
  trimmed = views.trimmed(change)
  if change.is_one_sided() or layout.disturbed_by(change.before).is_empty() { return [trimmed] }

  parts = token_for_token(views, change) else [change]
  parts.filter(part => views.differ_in(part)).flat_map(part => by_letter(views, part))
}

// If the two sides have tokens of the same classes in the same order, as `"teh"` and `“the”` do,
// pairs each token with its counterpart.
fn token_for_token(views: Views, change: Change) -> List<Change>? {
  removed = tokens.units(views.before, change.before, :token)
  added = tokens.units(views.after, change.after, :token)
  removed_classes = removed.map(span => tokens.first_class(span.text_in(views.before)))
  added_classes = added.map(span => tokens.first_class(span.text_in(views.after)))
  if removed_classes != added_classes { return none }

  List.filled_by(removed.size, i => Change { before: removed[i], after: added[i] })
}

// Unrelated phrases share letters by chance, and keeping those would leave tags in the middle of
// words. So letters are only matched up if most of them survive.
fn by_letter(views: Views, change: Change) -> List<Change> {
  narrow = views.split(change, :grapheme)
  kept = change.before.size() - narrow.sum(part => part.before.size())
  if 2 * kept > max(change.before.size(), change.after.size()) { return narrow }

  is_one_token = tokens.units(views.before, change.before, :token).size == 1
  [if is_one_token { views.trimmed(change) } else { change }]
}
