# cleancopy

This package carries edits made to a plain view of a text back into the original, and keeps the markup, escapes and spacing that the view left out.

A spelling fixer wants plain words, but a real document is full of tags and escapes. You say how to cut the document into pieces, and how to escape new text. The package gives you the plain view, and when an edited one comes back, it makes small edits to the original. In the examples here, ⏎ is a line break.

    original   <h1>Teh caf&eacute;</h1><p>Our <i>cat</i> love it</p>
    view       Teh café⏎Our cat love it⏎
    edited     The café⏎Our cats love it⏎
    updated    <h1>The caf&eacute;</h1><p>Our <i>cats</i> love it</p>

No tag is ever lost or reordered. But the package has to guess which old word became which new one, so a tag can end up on the wrong words. Read the [known limits](#known-limits) before you save its results unseen.

## Which call to choose

`Document(original, format)` reads the original, and `document.view()` returns the plain view. Then make one of three calls. None of them changes the document, and all spans count bytes.

- **Choose `apply(edited)` if you want all of an edited view or none of it.** It returns an `Update`, with the updated original as `text` and the `edits` that made it. One bad change makes it fail with a `Refusal`.
- **Choose `apply_partly(edited)` if you'd rather keep the changes that can be made.** It never fails, and returns an `Outcome` that lists the rest as `left_out`. If there are any, look at the result before you save it.
- **Choose `apply_fixes(fixes)` if you know the span of each fix,** as a spelling checker does. That leaves the least to guess. It also never fails, and returns an `Outcome`.

## Running an example

In an empty folder, make a project and add the package. Put this folder's path in place of `PATH/TO/cleancopy`. The first time, adding it can take a couple of minutes.

```sh
stet new . tool empty
stet add PATH/TO/cleancopy local/cleancopy
```

Replace src/main.stet with this program. Its format has `<b>`, `</b>`, `&lt;` and `&amp;`, and can't hold a tab.

```stet
import local/cleancopy { Document, Fix, Format, Piece, Span }

fn first_piece(rest: Str) -> Piece {
  if rest.starts_with("<b>") { return :hidden("<b>", :inline_start) }
  if rest.starts_with("</b>") { return :hidden("</b>", :inline_end) }
  if rest.starts_with("&lt;") { return :decoded("&lt;", "<") }
  if rest.starts_with("&amp;") { return :decoded("&amp;", "&") }
  :shown(rest.first_chars(1))
}

fn split(original: Str) -> List<Piece> {
  var pieces = List<Piece>(), rest = original
  while not rest.is_empty() {
    piece = first_piece(rest)
    rest = rest[piece.source().size..]
    pieces.push(piece)
  }

  pieces
}

fn escape(text: Str, _before: Str) -> Text? {
  if text.has('\t') { none } else { text.replace("&", "&amp;").replace("<", "&lt;") }
}

fn main() {
  document = Document("Teh <b>cat</b> &amp; I", Format { split, escape })
  Console.print(document.view())

  update = document.apply("The cats & I <3 fish")
  Console.print(update.text)

  // One bad change would make `apply` refuse this edit. `apply_partly` makes the others.
  partly = document.apply_partly("The cats &\tI")
  Console.print(partly.text)
  for fix in partly.left_out {
    Console.print("byte {fix.place.start}: {fix.reason.message}")
  }

  // If you know your own fixes, hand them over.
  fixed = document.apply_fixes([
    Fix { span: Span { start: 4, end: 7 }, text: "dog" },
    Fix { span: Span { start: 10, end: 99 }, text: "you" },
  ])

  Console.print(fixed.text)
  for fix in fixed.left_out {
    Console.print("fix {fix.place}: {fix.reason.message}")
  }
}
```

Then `stet run` prints this:

```text
Teh cat & I
The <b>cats</b> &amp; I &lt;3 fish
The <b>cats</b> &amp; I
byte 10: the format can't spell its text
Teh <b>dog</b> &amp; I
fix 1: its span runs outside the view or cuts a character
```

For a larger example, run `stet run demo/main.stet` in this folder. It fixes a web page and handles a refusal. You can copy its HTML format, demo/simple_html.stet, which the examples below use.

## Writing a format

A format's `split` cuts the original into pieces. `Document` fails with `Misread` if they don't spell it out.

| Piece | For | If its text is edited |
|-|-|-|
| `:shown(text)` | Plain text | The edit is made in place. |
| `:hidden(source, role)` | `<b>`, a comment | It has no text, and always stays. |
| `:decoded(source, text)` | `&amp;`, or a run of spaces that shows as one | The whole piece is replaced. |
| `:locked(source, text)` | `</p>` shown as a line break, or a placeholder | The edit is refused. |

Give each tag a piece of its own. Don't use `:decoded` for a tag that has to stay paired, since an edit can delete it. `split` is also given updated originals, which may be malformed, and should then return the pieces before the fault.

`escape` gets each stretch of new text, and the original up to where it goes. It returns none if the format can't hold that text.

## Where tags end up

- **A word that's extended or replaced** keeps its tags around all of it, whatever punctuation comes or goes: `(<a>notes</a>)` edited to `summary` gives `<a>summary</a>`.
- **Other new text** goes outside pieces whose roles are `:inline_start` and `:inline_end`, and inside `:block_start` and `:block_end`. A piece whose role is `:other` doesn't come between new text and the word next to it.
- **Added words** go outside inline tags wherever that gives the same view, as in `the minutes and <a>the report</a>`.
- **Deleted text** leaves its tags, as in `<b></b>`. So does moved text, except in a swap or a line that moves.
- **A footnote mark** is digits in inline tags of their own, straight after a word or a number. It stays in them, alone, when words come or go before it: `$50 each<sup>1</sup>` edited to `$501` gives `$50<sup>1</sup>`.
- **A line moves** if you add a line on one side of it and delete one on the other. It keeps its tags, but it can't pass the locked end of a paragraph. An edited line still counts as moved if it has four words or more, at most one word was changed, added or deleted or two were swapped, and the line now in its place has under half of its words. Case and punctuation don't count.

### Two words that trade places

A *swap* is two different words, with one space between them, that come back in the other order. Their case may change, but nothing else does, from the word before them through the word after, or else to the line's edge. For `apply_fixes`, both words must be inside one fix.

Each word keeps its *own tags*, which are the inline ones that open right before it and close right after it. It keeps its escapes too, except on a letter whose case changes. Tags around both words stay around both, so `<b><i>caf&eacute;</i> old</b>` gives `<b>old <i>caf&eacute;</i></b>`. If both words have tags of their own, those must be the same.

## When a change can't be made

A `Refusal` has a `reason`, and the bad change's span in the `view`, the `edited` view and the `original`. A fix that's left out has a `reason`, its span in the `view`, its span in the `original` (none if its span was bad) and its `place`. That's its index in your list, or for `apply_partly` its span in the edited view. A refusal only has one of the first five reasons.

| Reason | When it's given |
|-|-|
| `:locked` | Locked text was changed, as when two paragraphs are joined. |
| `:cannot_escape` | `escape` returned none. |
| `:unreadable` | The result can't be read, as when `a < b` loses a space. |
| `:changes_markup` | The tags would differ, as when `a < b >` loses a space or `<b>red</b> <i>big</i>` is swapped. |
| `:changes_view` | The result would show other text, as when two spaces show as one. |
| `:bad_span` | The fix's span runs outside the view, or cuts a character. |
| `:overlaps` | The fix shares a byte with an earlier one that's made, or is an insertion strictly inside one. |
| `:may_be_move` | The fix adds or removes a line break, and `apply_partly` left out another that does. The two may be halves of a move. |
| `:taken_along` | `apply_partly` left out a nearby fix, which took this one with it. |
| `:untried` | Ten earlier fixes with the same old and new text failed. Fixes to locked text and swaps that would reorder tags don't count. |

### Making the fixes that can be made

A `Fix` is a `span` of the unedited view, and its new `text`. It's made whole or not at all, and one that changes nothing counts as made. Inside its span, unchanged words and letters keep their tags and escapes. Nothing outside is rewritten, except the rest of a decoded piece that it cuts into. An `Outcome` has `text` and `edits` as an `Update` does, the `view` that it now shows, and the fixes that were `left_out`, in order.

Fixes are taken in order of start, then end, then place in your list. If those that have good spans and don't overlap all work together, they're all made. Otherwise one is only left out if it fails when it's added to the earlier ones that are made, or if ten like it have failed.

`apply_partly` makes a fix of each change that it finds, or of all those in one word or one swap. So as not to garble a phrase, a fix that it leaves out can take others with it:

- One that adds, removes or changes a word takes the changes next to it on its line, even past a hyphen, as far as an unchanged word on each side. If `é` can't be spelled, `at teh cafe by teh park` edited to `at the café by the park` gives `at teh cafe by the park`.
- If it has both a word and a line break in it, it also takes every change in each line that it covers only part of or falls inside, in either view.
- One that's only whole lines takes nothing. Nor does one that touches no word, such as a lone space or line break.

## What's proved

These hold for any format, and take your `split` as the truth about it.

For every call:

- The view is exactly the pieces' text, and an original is accepted exactly when its pieces spell it out.
- A view that comes back unchanged gives the original, with no edits.
- An updated original differs from the old one only by the listed edits, and none of those touches a hidden or locked piece.
- No index, range or sum can fail, in the package or the demo's format. Every call ends, if your `split` and `escape` do.
- Two rules are checked on every call, by reading the updated original again, and it's proved that no result is returned without passing. It shows exactly the edited view, or the outcome's `view`, and it has the same hidden and locked pieces in the same order.

For `apply`:

- It finds stretches of the view that really changed, with only unchanged text around them. Each edit stays in the part of the original that one of them came from.
- In all, the stretches are no longer than the text from the first word that differs to the last, plus the rest of any piece that's cut into. With swaps, that text is measured on each side of each swap, and the swapped words are added. Here a word is only sure to start at an ASCII letter after a space.
- A refusal has the spans of one stretch. That change fails for the given reason when it's made after those before it, which work without it.

For `apply_fixes` and `apply_partly`:

- The outcome's `view` has exactly the fixes that aren't listed as left out, each one whole, and a listed fix has the spans that it should.
- Each edit stays in the part of the original that the fixes which were made cover, or in a piece that they cut into.
- `apply_fixes` only leaves a fix out as [described above](#making-the-fixes-that-can-be-made), or if it's taken to change locked text or reorder tags. So does `apply_partly`, except that its fixes to line breaks are all made or all left out, and a fix and those that it takes may all be left out together.
- If `apply` accepts an edited view, `apply_partly` gives the same text and edits, and leaves nothing out.
- `apply_partly` makes no fix that a left-out one takes with it. A fix that changes a word takes every neighbor in a row, and one that touches no word takes nothing.

The proofs take Stet's libraries at their word, though the package has two calls of `panic` that only a bug in `diff` or `unicode` could reach. They don't cover a panic in those libraries or in your format, or running out of memory.

## What's only tested

These are tested by examples, on generated pages against a separate reader, and with generated formats.

- Tags stay on the right words, by the rules under [Where tags end up](#where-tags-end-up). Only one step of a swap is proved: if just one word is found to have tags of its own, any place that's chosen for the other is outside them.
- The changes that are found are small, so unchanged words between them or inside a fix keep their escapes and spacing.
- Text stays in its block when lines come and go elsewhere, and a paragraph that moves is refused or stays where it was.
- A good change isn't refused or left out. That's tested with any edit where nothing is locked and no text can combine with its neighbors, as spaces can. Around locked pieces it's only tested for respelled words, rewritten cells, lines that come and go inside blocks, and words that come and go beside a placeholder.
- Each reason is given for the fault that it names, and a fix that's taken to change locked text or reorder tags really would fail.
- `apply_partly` rightly tells which changes make one fix, and which fixes change a word, are neighbors or share a line. It takes no more along than it should, and only when some fix has a fault of its own.
- When a fix is left out, neighboring words come out all new or all old, and each paragraph keeps its own words. That's tested on phrases whose changed words all differ, and on paragraphs with more words of their own than typos.
- Large pages are handled in good time.

## Known limits

The worst come first.

### `apply_partly` can lose or garble text

It goes by the changes that it finds, which may not be the ones that you made. In each of these cases it lists a fix as left out, but not the harm.

- If you delete a paragraph and edit a similar one beside it, the wrong one may be overwritten: `Dogs wait in the yard.⏎Cats wait ni teh yard.⏎` edited to `Cats wait in the yard.⏎` gives the cats twice and loses the dogs.
- If the words around a line break match by chance, a deletion may be taken for a join and a rewrite: `Go to teh the.⏎The dogs wait.⏎` edited to `Go to the the.⏎` gives `Go to the.⏎the.⏎`.
- A move may be half made, so that its text is lost or doubled, unless both its deletion and its insertion have a line break. That includes a line break that moves past a word or two, and parts of two similar paragraphs that trade places.
- A word that's in both the old phrase and the new one by chance counts as unchanged, so one side of it may be new and the other old.

### Text can land in the wrong tags

No call warns of these, or of the next three kinds.

- Where text repeats or is rewritten, a tag may be left on other words, or an escape respelled. A word that replaces several can take the first one's tags: `<del>$20</del> <ins>$15</ins>` edited to `$12` strikes out the new price, and `<a>Ann</a> or <a>Tpm</a>` edited to `Tom` gives him Ann's link.
- Letters that are added at a placeholder's edge go beside it. With `$` locked and shown as `Ann`, `Dear $,` edited to `Dear Anne,` gives `Dear $e,`.
- A new line between two blocks goes in the second, so an item that's added to the end of a list goes in the next heading. One at the very end goes after the last block.
- Added words can go inside tags if a tag is in the middle of a word, if a word that they repeat is changed too, or if nearby additions repeat each other's words.
- New punctuation that touches a replaced word may go inside its tags. Tags don't grow past a new apostrophe, so you get `<b>don</b>'t` and `<a>Ann</a>'s`.

### A line that moves can be taken as rewritten

Its tags then stay behind, on another line's words.

- That can happen to an edited line that has under four words, has two typos fixed, moves more than one place, or leaves half of its words in its place, and to any line that's much like the one whose place it takes.
- It can also happen when two paragraphs trade places, if they're one word each or have others between them, and when a column of numbers or repeated values shifts.

### A swap can be missed

The words' tags then stay behind.

- A hyphenated word counts as two, so passing it is no swap: `<a>report</a> year-end` gives `<a></a>year-end report`.
- Repeated words can hide a swap: `it <b>very</b> so very very god` edited to `it so very very very good` empties the tags.
- A swap may also be missed if the next line is deleted and ends with a similar word, if its own line has under four words and moves, or if a Turkish `ı` or `İ` changes case.

### A footnote mark can be misplaced

- The view doesn't show where a mark starts. It can be lost if a changed word near it ends with the same digit, or if you add a number before it and also add or delete words right after it.
- Digits that are typed in front of a mark go outside its tags. If you move a mark past a word or two, those words may lose their tags.
- Digits after punctuation, as in `rose.<sup>1</sup>`, are no mark, so a word that's typed against them joins them in their tags.

### A good change can be refused or left out

- Changes on both sides of a locked piece can be refused as `:locked`, though they work one side at a time. That happens if words cross it or are matched across it, if it shows no word and words come and go around it, or if it's inside a word that's mostly rewritten.
- Two cells that trade values are accepted if one value occurs three times, but can be refused as `:locked` if there's also a swap between its copies.
- Only one way of making each change is tried, so any reason can refuse a good edit. In the demo's format, a line that's added at the end is refused if `</body>` follows.
- An `:untried` fix might have worked. After ten doubled spaces, the space that turns `alot` into `a lot` is left out too. Hand it over again without them.

### Many different fixes that fail are slow

Each fix that's tried and fails has the page read again, usually three times. On a 1 MB page, 100 of them take about 8 seconds, and thousands take minutes, as when each whole line is a fix with a `\r` in it. Taking fixes along can double the time. Locked and untried fixes cost almost nothing.

Otherwise a 1 MB page with 10,000 fixes or swaps takes about a second. A 10 MB page with 200,000 fixes takes 2 to 4 seconds and 500 MB, or about 10 seconds to refuse. Your project's first `stet prove` checks some of the package's proofs again, which can take up to two minutes.

### The demo's format isn't a full HTML parser

It knows nothing of `<pre>`, and only knows the commonest blocks.
