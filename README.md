# cleancopy

Carries edits made to a plain view of a text back into the original, and keeps the markup, escapes and spacing that the view left out.

A spelling fixer wants plain words, but a real document is full of tags and escapes. You say how to cut the document into pieces, and how to escape new text. The package gives you the plain view, and when an edited one comes back, it makes small edits to the original.

    original   <h1>Teh caf&eacute;</h1><p>Our <i>cat</i> love it</p>
    view       Teh café⏎Our cat love it⏎
    edited     The café⏎Our cats love it⏎
    updated    <h1>The caf&eacute;</h1><p>Our <i>cats</i> love it</p>

## Using it

Add it to a Stet project with `stet add PATH/TO/THIS/FOLDER local/cleancopy`. This is a whole program, for a format that has `<b>`, `</b>`, `&lt;` and `&amp;`, and can't hold a tab:

```stet
import local/cleancopy { Document, Fix, Format, Piece, Span }

fn first_piece(rest: Str) -> Piece {
  if rest.starts_with("<b>") { return :hidden("<b>", :inline_start) }
  if rest.starts_with("</b>") { return :hidden("</b>", :inline_end) }
  if rest.starts_with("&lt;") { return :decoded("&lt;", "<") }
  if rest.starts_with("&amp;") { return :decoded("&amp;", "&") }
  :shown(rest.first_chars(1))
}

fn split(original: Str) -> List<Piece> {
  var pieces = List<Piece>(), rest = original
  while not rest.is_empty() {
    piece = first_piece(rest)
    rest = rest[piece.source().size..]
    pieces.push(piece)
  }

  pieces
}

fn escape(text: Str, _before: Str) -> Text? {
  if text.has('\t') { none } else { text.replace("&", "&amp;").replace("<", "&lt;") }
}

fn main() {
  document = Document("Teh <b>cat</b> &amp; I", Format { split, escape })
  Console.print(document.view())  // Teh cat & I

  update = document.apply("The cats & I <3 fish")
  Console.print(update.text)  // The <b>cats</b> &amp; I &lt;3 fish

  // One bad change would make `apply` refuse this edit. `apply_partly` makes the others.
  partly = document.apply_partly("The cats &\tI")
  Console.print(partly.text)  // The <b>cats</b> &amp; I
  for fix in partly.left_out {
    Console.print("byte {fix.place.start}: {fix.reason.message}")  // byte 10: the format can't…
  }

  // If you know your own fixes, hand them over.
  fixed = document.apply_fixes([
    Fix { span: Span { start: 4, end: 7 }, text: "dog" },
    Fix { span: Span { start: 10, end: 99 }, text: "you" },
  ])

  Console.print(fixed.text)  // Teh <b>dog</b> &amp; I
  for fix in fixed.left_out {
    Console.print("fix {fix.place}: {fix.reason.message}")  // fix 1: its span runs outside…
  }
}
```

demo/main.stet fixes the spelling of a web page, handles a refusal, and shows both ways of making only some fixes. Its HTML format, demo/simple_html.stet, is there to copy. It isn't a full parser: it knows nothing of `<pre>`, and only knows the commonest blocks.

| Call | What it does |
|-|-|
| `Document(original, format)` | Reads the original. It fails with `Misread` if the pieces don't spell it out. |
| `document.view()` | Returns the plain view. |
| `document.apply(edited)` | Returns an `Update`, with the updated original as `text` and the `edits` that made it, or fails with a `Refusal`. |
| `document.apply_fixes(fixes)` | Makes those of the fixes that can be made, and returns an `Outcome` that [lists the rest](#making-the-fixes-that-can-be-made). It never fails. |
| `document.apply_partly(edited)` | Finds the fixes in an edited view, and goes on as `apply_fixes` does. |

No call changes the document. All spans and offsets count bytes.

### Pieces

| Piece | For | If its text is edited |
|-|-|-|
| `:shown(text)` | Plain text | The edit is made in place. |
| `:hidden(source, role)` | `<b>`, a comment | It has no text, and always stays. |
| `:decoded(source, text)` | `&amp;`, or a run of spaces that shows as one | The whole piece is replaced. |
| `:locked(source, text)` | `</p>` shown as a line break, or a placeholder | The edit is refused. |

Give each tag a piece of its own. Don't use `:decoded` for a tag that has to stay paired, since an edit can delete it. `split` is also given updated originals, which may be malformed, and should then return the pieces before the fault.

`escape` gets each stretch of new text, and the original up to where it goes. It returns none if the format can't hold that text.

### Which side of a tag

- A replacement takes the place of what it replaces, and letters that extend a word stay with it: `<b>cats</b>`.
- If you replace a word, the tags that were around it are around all of the new one, whatever punctuation comes or goes beside it: `(<a>notes</a>)` edited to `summary` gives `<a>summary</a>`. New punctuation that touches the new word may go inside them too.
- Other new text goes outside `:inline_start` and `:inline_end` (`<b>cat</b> food`), and inside `:block_start` and `:block_end`. A piece whose role is `:other` doesn't come between new text and the word next to it.
- Whole words that you add go outside inline tags wherever that gives the same view: `<a>the report</a>` edited to `the minutes and the report` gives `the minutes and <a>the report</a>`. A fix of your own stays within its span. Words can still go inside if a tag is in the middle of a word, if the word that they repeat is changed too, or if several additions nearby repeat each other's words.
- A new line between two blocks goes in the second. One at the very end goes after the last block.
- If all the text between two tags is deleted, the tags stay: `<b></b>`. Text that's moved counts as deleted and inserted, so its tags stay behind, unless it's a swap.

### Footnote marks

A *mark* is digits in inline tags of their own, straight after a word or a number. When whole words come or go before it, it stays in its tags, alone: `$50 each<sup>1</sup>` edited to `$501` gives `$50<sup>1</sup>`.

**The view doesn't show where a mark starts, so some edits can be read two ways.** Digits that are typed in front of a mark go outside its tags. A mark can still be lost or misplaced if a changed word near it ends with the same digit, or if you add a number before it and also add or delete words right after it. If you move a mark past a word or two, those words may be taken to have moved instead, and lose their tags. Digits after punctuation, as in `rose.<sup>1</sup>`, are no mark, so a word that's typed against them joins them in their tags.

### Two words that trade places

A *swap* is two different words, with one space between them in the view, that come back in the other order. Their case may change, but nothing else does, from the word before them through the word after, or to the line's edge if there's no such word. All three calls find swaps. For `apply_fixes` both words must be inside one fix, and two fixes that each replace a word are made in place.

A word's *own tags* are the inline ones that open right before it and close right after it.

| Rule | Original | Updated |
|-|-|-|
| A word keeps its own tags, and its escapes with them. | `<i>caf&eacute;</i> old` | `old <i>caf&eacute;</i>` |
| Only a letter whose case changes is escaped afresh. | `bel <i>&eacute;t&eacute;</i>` | `<i>Ét&eacute;</i> bel` |
| Tags around both words stay around both. | `<b><i>red</i> big</b>` | `<b>big <i>red</i></b>` |
| Both words may have tags of their own, if those are the same. | `<b>red</b> <b>big</b>` | `<b>big</b> <b>red</b>` |
| If they differ, the swap can't be made, since tags are never reordered. | `<b>red</b> <i>big</i>` | Refused or left out, as `:changes_markup` |

**Where repeated words mean that an edit could be read as a swap or as something else, it may be read either way.** The tags can then stay behind with no warning: `it <b>very</b> so very very god` edited to `it so very very very good` gives `it <b></b>so very very very good`. A swap may also be missed in a line of under four words [that moves](#lines-that-move).

A 1 MB page with 10,000 swaps takes under a second by any call, even if the tags of every one would have to be reordered.

### Lines that move

If you add a line on one side of another and delete one on its other side, it moves to its neighbor's place. It keeps its tags if it can. A paragraph can't pass the locked end of another, so that's refused or left out.

A line that's edited too still counts as moved if it has four words or more, at most one word was changed, added or deleted or two were swapped, and the line that's now in its place has under half of its words. Case and punctuation don't count.

**Any other line that's edited as it moves may be taken as rewritten in place, and its tags then land on another line's words with no warning.** That goes for one that has under four words, has two typos fixed, moves more than one place, or leaves half of its words in its place. So it does for any line that's much like the one whose place it takes, since the edit could as well be to that one.

### Refusals

With `apply`, one bad change refuses the whole edit. The `Refusal` has that change's span in the `view`, the `edited` view and the `original`, so you can show it.

| Its `reason` | For example |
|-|-|
| `:locked` | Two paragraphs were joined. |
| `:cannot_escape` | `escape` returned none. |
| `:unreadable` | `a < b` lost a space, and now has a tag that never ends. |
| `:changes_markup` | `a < b >` lost a space, and now has a new tag. Or two words with different tags of their own were swapped. |
| `:changes_view` | Two spaces were typed, and the format shows them as one. |

An edit can be refused as `:locked` even though the format could hold it, since the comparison may take the locked text to have changed or moved. With `$` locked and shown as `Ann`, and `%` as `|`, these are all refused:

| Original | Edited view | Why |
|-|-|-|
| `x $ y` | `y Ann x` | Words have crossed it. |
| `x % y z` | `x and \| z` | Words came and went on each side of it, and it shows no word to match. |
| `the cat%a dog` | `a cat\|the dog` | A word on one side was matched with one on the other. |
| `x$y` | `abcAnndef` | It's in the middle of a word that's mostly rewritten. |

Each of these works if it's made in two steps, one on each side of the locked piece. The other reasons can refuse a good edit too, since only one way of making each change is tried.

A 10 MB page with 200,000 fixes takes 2 to 4 seconds and 500 MB. Refusing it takes about 10 seconds, since the page is read again at each step of the search for the bad change.

### Making the fixes that can be made

A `Fix` is a `span` of the unedited view, and its new `text`. It's made whole or not at all, and one that changes nothing counts as made.

- Inside its span, unchanged words and letters keep their tags and escapes, and new text takes its side of a tag as above. It never slides to another copy of its text. Nothing outside its span is rewritten, except the rest of a decoded piece that it cuts into.
- Fixes are taken in order of start, then end, then place in your list. Insertions at one point appear in that order.
- If those that have good spans and don't overlap all work together, they're all made. Otherwise one is only left out if it fails when it's added to the earlier ones that are made, or if ten like it have failed.
- Once ten fixes with the same old text and the same new text have been tried and have failed, later ones like them are left out untried, even if they'd work. So after ten doubled spaces, the space that turns `alot` into `a lot` is left out too. Fixes to locked text and swaps that would reorder tags don't count toward the ten.

`apply_partly` gives the same original as `apply` whenever that accepts the edit. Otherwise each change that it finds is a fix, except that the changes within one word or one swap are one fix, so neither is half made. Which old word became which new one is a guess, so a fix that it leaves out, for whatever reason, takes others with it:

- One that adds, removes or changes a word takes the changes next to it on its line, as far as an unchanged word on each side. That goes for words joined by a hyphen too. So if `é` can't be spelled, editing `at teh cafe by teh park` to `at the café by the park` gives `at teh cafe by the park`.
- If it has both a word and a line break in it, it also takes every change in each line that it covers only part of or falls inside, in either view.
- One that's only whole lines takes nothing. Nor does one that touches no word, such as a lone space, quotation mark or line break.

An `Outcome` has the updated original as `text`, its `edits`, the `view` that it now shows, and the fixes that were `left_out`, in order. Each of those has its `reason`, its span in the `view`, its span in the `original` (none if its span was bad) and its `place`. That's its index in your list, or for `apply_partly` its span in the edited view. The reason is one of a refusal's, or one of these:

| Its `reason` | When |
|-|-|
| `:bad_span` | Its span runs outside the view, or cuts a character. |
| `:overlaps` | It shares a byte with an earlier fix that's made, or is an insertion strictly inside one. |
| `:may_be_move` | It adds or removes a line break, and `apply_partly` left out another fix that does. Making just one of them could double or lose a paragraph that was moved. |
| `:taken_along` | `apply_partly` left out a nearby fix, which took this one with it. Making it alone could garble the text. |
| `:untried` | Ten earlier fixes with the same old and new text failed. It may work if you hand it over again without them. |

**Where the guess is wrong, `apply_partly` can still save text that you didn't mean.** The rules go by the changes that it finds, which may not be the ones that you made. If anything is in `left_out`, look at the result before you save it.

- If you delete a paragraph and edit a similar one beside it, the wrong one may be taken as deleted. The other is then overwritten: `Dogs wait in the yard.⏎Cats wait ni teh yard.⏎` edited to `Cats wait in the yard.⏎` gives the cats twice and loses the dogs.
- If the words on each side of a line break match by chance, a deletion may be taken for a join and a rewrite. Only the lone line break is left out: `Go to teh the.⏎The dogs wait.⏎` edited to `Go to the the.⏎` gives `Go to the.⏎the.⏎`.
- A word that's in both the old phrase and the new one counts as unchanged, even if it's there by chance. One side of it may be new and the other old.
- Other moves may be half made. A move is found as a deletion and an insertion. Unless both have a line break in them, one may be left out and the other made, so the text is lost or doubled. That can happen to words that move within a line, to a paragraph that moves into another, to a word or two that a line break moves past, and to parts of two similar paragraphs that trade places.

A 1 MB page with 10,000 fixes, of which 1,000 change locked text and five fail otherwise, takes about a second by either call. So does one that comes back with `\r\n` for each of its 10,000 line breaks, or with two spaces after each comma, since only ten of those are tried.

**Many failing fixes that differ from each other are still slow.** A fix to locked text costs almost nothing, and so does one that's untried. Each other one that fails has the page read again, usually three times, so 100 of them on that page take about 8 seconds, and thousands take minutes. That happens if you hand over each whole line as a fix with a `\r` in it, or if thousands of different words can't be spelled. When `apply_partly` takes fixes along, it judges the rest again, which can double the time.

## What's proved

These hold for any format, and take your `split` as the truth about it. Your project's first `stet prove` checks some of them again, which takes about half a minute, or one to two minutes if you call `apply_fixes` or `apply_partly`.

No proof says that a tag stays on the right words. That's only tested, and so is whether the changes that the package finds are the ones that you made.

For every call:

- The view is exactly the pieces' text, and an original is accepted exactly when its pieces spell it out.
- A view that comes back unchanged gives the original, with no edits.
- An updated original differs from the old one only in the spans of the edits that are listed. No edit touches a hidden or locked piece.
- No index, range or sum in the package can fail, whatever the texts and fixes are and whatever pieces or escapes your format returns. The same goes for the demo's format.
- Every call ends, if your `split` and `escape` do. How long it takes is only tested.

For `apply`, which finds the stretches of the view that changed:

- Each stretch really has different text in the edited view, and all the text around the stretches is the same.
- Each edit is inside the part of the original that one of the stretches came from.
- In all, the stretches are no longer than the text from the first word that differs to the last, plus the rest of any piece that's cut into. With swaps, that text is measured on each side of each swap, and the swapped words are added. Here a word is only sure to start at an ASCII letter after a space. Between two changes that are far apart, leaving the text alone is only tested.
- A refusal has the spans of one stretch, in all three texts. That change fails for the given reason when it's made after those before it, and they work without it.

For `apply_fixes` and `apply_partly`:

- The `view` that `apply_fixes` returns is the old one with exactly the fixes that aren't listed as left out, each one whole and in the order above. The one that `apply_partly` returns is the edited view with exactly the listed fixes undone.
- If `apply` accepts an edited view, `apply_partly` gives the same text and edits, and leaves nothing out.
- Each edit stays in the part of the original behind the fixes that were made, or in a piece that they cut into. Inside a fix, leaving unchanged text alone is only tested, and so is that the fixes which `apply_partly` finds are small.
- A listed fix has the spans that it should. If the fixes that have good spans and don't overlap work together, `apply_fixes` lists only the others.
- `apply_fixes` only leaves a fix out if its span is bad, if it starts before the end of the last one that's made, if it's taken to change locked text or to reorder tags by a swap, if ten earlier ones with the same old and new text failed, or if it fails for the given reason when it's added to the earlier ones that are made.
- So does `apply_partly`, with two exceptions. Its fixes to line breaks are all made or all left out. And where one fix takes others with it, they may all be left out together.
- `apply_partly` makes no fix that a left-out one takes with it. A fix that changes a word takes every neighbor in a row with it, and one that touches no word takes nothing. Telling which fixes change a word, which are neighbors and which share a line is only tested.

**Checked on every call.** It's proved that no update or outcome is returned without passing these, when the updated original is read again:

- It shows exactly the edited view, or the outcome's `view`.
- It has the same hidden and locked pieces, in the same order.

The package has two calls of `panic`, which check Stet's own libraries: that `diff` matches equal items in order, and that `unicode.graphemes` covers the whole text. Only a bug there could reach one. The proofs take Stet's sort and other library code at their word. A panic inside those libraries or in your own `split` or `escape`, and running out of memory, are outside the proofs.

**Only tested,** by examples, on generated pages against a separate reader, and with generated formats:

- That the changed stretches are small, and so leave the escapes and spacing of unchanged words alone. Where text repeats or is rewritten, what changed is a guess. A wrong guess can respell an escape that you didn't touch, or leave a tag on other words.
- That text stays in its block when lines come and go elsewhere, and that a paragraph which moves is refused. Some moves look like rewrites, as when two one-word paragraphs trade places or a column of numbers shifts. Those are accepted, and the tags stay behind.
- Which side of a tag new text goes on, that added words go outside tags where they can, and that a replaced word's tags are around all of the new one.
- That a footnote mark stays in its tags, and that a line which moves with a small edit keeps its tags or is refused.
- That swaps are found, that each word then keeps its own tags and its escapes, and that tags around both stay around both. One small step is proved: if just one word is found to have tags of its own, any place that's chosen for the other is outside them. That a place is chosen, and that the word goes there, is only tested.
- That a good edit isn't refused, or a good fix left out. That's tested with any edit if there are no locked pieces, and no text that can combine with its neighbors, as spaces or a stray `<` can. Around locked pieces it's only tested for respelling words, for rewriting the cells of a column, for adding and deleting lines inside blocks, and for adding and deleting words beside a placeholder that shows as a word. Others [may be refused](#refusals).
- That a fix which is taken to change locked text or reorder tags really would fail, and that a fix which changes nothing makes no edit.
- That the changes within a word or a swap are one fix, and that a paragraph which moves stays where it was.
- That neighboring words come out all new or all old, and that a paragraph keeps its own words when a deletion, move or join is left out. That's tested on phrases whose changed words are all different, and on paragraphs with more words of their own than typos.
- That a fix takes no more with it than the rules above say, and that fixes are only taken along if one has a fault of its own.
- Which reason a fix to a line break gets, and that those are only left out if one of them fails or is taken along.
- That each `reason` is given for the kind of fault that it names.
