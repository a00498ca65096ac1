// Finds the changes that were made to a view. There are often many ways to explain an edit, and
// this looks for the one that leaves the markup with the text that it belongs to.
import ./changes { Change, Views }
import ./layout { Layout }

// Returns the changes in order. Between them, the view and the edited view are the same.
pub fn find_changes(layout: Layout, edited: Str) -> List<Change> {
  views = Views { before: layout.view, after: edited }

  // Words are matched first, or a few spaces that happen to line up would outweigh one.
  by_word = views.split(views.whole(), :word)
  by_token = by_word.flat_map(change => views.split(change, :token))
  by_token.map(change => views.trimmed(change))
}
