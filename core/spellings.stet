// Keeps the escapes of a swapped word, apart from those of letters whose case changes.

must only panic explicitly

import unicode
import ./changes { Change, Views, differ_by_inside, next_start }
import ./layout { Layout }
import ./tokens

// Some bytes of the original, or some new text that has yet to be escaped.
pub type Run = kept(Text) | typed(Text)

// How to spell a word in its new place. Markup is never copied.
pub fn runs(layout: Layout, views: Views, word: Change) -> List<Run> {
  proved require views.before == layout.view, views.has(word)

  all = letters(views, word)
  proof differ_by_inside(views, all, word.start(), word.end())
  var found = List<Run>(), rest = word
  for index, letter in all {
    spec next = next_start(all, index, word.end())

    // The rest runs to the end of the word, from no later than the next letter.
    invariant views.has(rest) and rest.end() == word.end()
    invariant rest.before.start <= next.before and rest.after.start <= next.after

    if letter.before.end < word.before.end and layout.is_inside_decoded(letter.before.end) {
      continue
    }

    run = rest.through(letter)
    if views.differ_in(run)
        or layout.widened(run.before) != run.before
        or layout.is_locked(run.before) {
      found.push(:typed(run.after.text_in(views.after)))
    } else {
      for slot in layout.site(run.before).slots {
        found.push(:kept(slot.source.text_in(layout.original)))
      }
    }

    rest = rest.past(run)
  }

  found
}

// Returns none if some new text can't be escaped. `before` is the original up to where the runs go.
pub fn written(runs: [Run], before: Str, escape: fn(Str, Str) -> Text?) -> Text? {
  var source = ""
  for run in runs {
    match run {
      :kept(bytes) => source.add(bytes)
      :typed("") => {}
      :typed(text) => source.add(try escape(text, before))
    }
  }

  source
}

// A change for each letter of a word whose case changed.
pub fn recased(views: Views, word: Change) -> List<Change> {
  proved require views.has(word)
  claim views.differ_by(result, word.start(), word.end())

  all = letters(views, word)
  var found = List<Change>()
  for index, letter in all {
    invariant views.differ_by(found, word.start(), next_start(all, index, word.end()))

    if views.differ_in(letter) { found.push(letter) }
  }

  found
}

// Pairs each letter of a word with what it became, which may be two, as `ß` becomes `SS`. A word
// that's unchanged is left whole.
fn letters(views: Views, word: Change) -> List<Change> {
  proved require views.has(word)
  claim views.differ_by(result, word.start(), word.end())

  if not views.differ_in(word) { return [word] }

  removed = tokens.units(views.before, word.before, :grapheme)
  added = tokens.units(views.after, word.after, :grapheme)
  var found = List<Change>(), rest = word, i = 0, j = 0
  while i < removed.size and j < added.size {
    letter = rest.through(Change { before: removed[i], after: added[j] })
    was = unicode.fold_full(letter.before.text_in(views.before)).size
    now = unicode.fold_full(letter.after.text_in(views.after)).size
    if was <= now { i += 1 }
    if now <= was { j += 1 }
    if was == now and letter != rest {
      found.push(letter)
      rest = rest.past(letter)
    }
  }

  found.push(rest)
  found
}
