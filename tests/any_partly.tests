// Generated edits, of which some can't be made.
import cleancopy { Document, Outcome, Reason, Update }
import ../demo/simple_html
import ./helpers/calls { fix, with_fixes }
import ./helpers/formats { plain_html }
import ./helpers/keystrokes { Keystrokes, edited_by }
import ./helpers/signs {
  Part, Signs, expect_faithful, joined, placed, readable, source_of, view_of,
}

fn expect_made_or_listed(original: Str, signs: Signs, edited: Str) {
  document = Document(original, signs.format())
  (view, outcome) = (document.view(), document.apply_partly(edited))
  expect_faithful(original, signs, outcome.view, Update {
    text: outcome.text,
    edits: outcome.edits,
  })

  // Undoing the fixes that are listed gives the view that's shown.
  undoing = outcome.left_out.map(one => fix(one.place.start, one.place.end, one.view.text_in(view)))
  expect with_fixes(edited, undoing) == outcome.view
  for index, one in outcome.left_out {
    expect one.original == source_of(placed(original, signs), one.view)
    expect one.reason is not (:bad_span | :overlaps)
    expect index == 0 or outcome.left_out[index - 1].view.end <= one.view.start
  }

  lines = outcome.left_out.filter(
    one => one.view.text_in(view).has('\n') or one.place.text_in(edited).has('\n')
  )
  expect outcome.left_out.all(one => one.reason is not :may_be_move or lines.has(one))
  if lines.size > 0 {
    expect outcome.view.count("\n") == view.count("\n")
      and lines.any(one => one.reason is not :may_be_move)
  }

  update = document.apply(edited) catch _ {
    // At least one of them has a fault of its own.
    expect outcome.left_out.any(one => one.reason is not (:may_be_move | :taken_along))
    return
  }

  expect outcome == Outcome { text: update.text, edits: update.edits, view: edited, left_out: [] }
}

test "in any format, each fix in an edited view is made or listed" (
  signs: Signs,
  parts: List<Part>,
  strokes: List<Keystrokes<Part>>,
) {
  original = readable(parts)
  expect_made_or_listed(
    original,
    signs,
    edited_by(view_of(placed(original, signs)), strokes.first_items(8)),
  )
}

test "in any format, each fix in a wholly new view is made or listed" (
  signs: Signs,
  parts: List<Part>,
  others: List<Part>,
) {
  expect_made_or_listed(readable(parts), signs, joined(others))
}

// What happens to one word of a page. `fixed` is its source if the fix is made.
table Fate  | source: Str      | edited: Str | fixed: Str       | reason: Reason? {
  kept      | "&#116;eh"       | "teh"       | "&#116;eh"       | none
  respelled | "&#116;eh"       | "the"       | "&#116;he"       | none
  twice     | "<b>r</b>ecieve" | "Receive"   | "<b>R</b>eceive" | none
  split     | "a b"            | "a\nb"      | "a<br>b"         | none
  unspelled | "<b>f</b>iancee" | "Fiancée"   | ""               | :cannot_escape
  joined    | "</p>"           | ""          | ""               | :locked
  broken    | "-"              | "\n "       | ""               | :changes_view
  tagged    | "< i>"           | "<i>"       | ""               | :changes_markup
  spaced    | "&#45; "         | "  "        | ""               | :changes_view
}

// The whole answer is known, since too many words lie between two changes to be taken for a move.
test "among any changes, exactly the faulty ones are left out" (fates: List<Fate>) {
  has_bad_line = fates.has(:joined) or fates.has(:broken)
  var page = "", edited = "", expected = "", reasons = List<Reason>()
  for index, fate in fates {
    is_held = (fate is :split and has_bad_line) or (fate is :broken and fates.has(:joined))
    is_untried = fate.reason is not (none | some(:locked))
      and fates[..index].count(other => other == fate) >= 10
    reason: Reason? = if is_held {
      :may_be_move
    } else if is_untried {
      :untried
    } else {
      fate.reason
    }

    page.add("<i>x</i>{index}[{fate.source}]z{index} y{index} w{index}\n  ")
    edited.add("x{index}[{fate.edited}]z{index} y{index} w{index} ")
    expected.add(
      "<i>x</i>{index}[{if reason is none { fate.fixed } else { fate.source }}]z{index} y{index} w{index}\n  "
    )
    if reason is some(why) { reasons.push(why) }
  }

  outcome = Document(page, plain_html).apply_partly(edited)
  expect outcome.text == expected and outcome.left_out.map(one => one.reason) == reasons
}
