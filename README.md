# cleancopy

Carries edits made to a plain view of a text back into the original, and keeps the markup, escapes and spacing that the view left out.

A spelling fixer wants plain words, but a real document is full of tags and escapes. You say how to cut the document into pieces, and how to escape new text. The package gives you the plain view, and when an edited one comes back, it makes small edits to the original.

    original   <h1>Teh caf&eacute;</h1><p>Our <i>cat</i> love it</p>
    view       Teh café⏎Our cat love it⏎
    edited     The café⏎Our cats love it⏎
    updated    <h1>The caf&eacute;</h1><p>Our <i>cats</i> love it</p>

## Using it

Add it to a Stet project with `stet add PATH/TO/THIS/FOLDER local/cleancopy`. This is a whole program, for a format that has `<b>`, `</b>`, `&lt;` and `&amp;`:

```stet
import local/cleancopy { Document, Format, Piece }

fn first_piece(rest: Str) -> Piece {
  if rest.starts_with("<b>") { return :hidden("<b>", :inline_start) }
  if rest.starts_with("</b>") { return :hidden("</b>", :inline_end) }
  if rest.starts_with("&lt;") { return :decoded("&lt;", "<") }
  if rest.starts_with("&amp;") { return :decoded("&amp;", "&") }
  :shown(rest.first_chars(1))
}

fn split(original: Str) -> List<Piece> {
  var pieces = List<Piece>(), rest = original
  while not rest.is_empty() {
    piece = first_piece(rest)
    rest = rest[piece.source().size..]
    pieces.push(piece)
  }

  pieces
}

fn escape(text: Str, _before: Str) -> Text? { text.replace("&", "&amp;").replace("<", "&lt;") }

fn main() {
  document = Document("Teh <b>cat</b> &amp; I", Format { split, escape })
  Console.print(document.view())  // Teh cat & I

  update = document.apply("The cats & I <3 fish")
  Console.print(update.text)  // The <b>cats</b> &amp; I &lt;3 fish
}
```

demo/main.stet fixes the spelling of a web page, and handles a refusal. Its HTML format, demo/simple_html.stet, is there to copy. It isn't a full parser: it knows nothing of `<pre>`, and only knows the commonest blocks.

| Call | What it does |
|-|-|
| `Document(original, format)` | Reads the original. It fails with `Misread` if the pieces don't spell it out. |
| `document.view()` | Returns the plain view. |
| `document.apply(edited)` | Returns an `Update`, with the updated original as `text` and the `edits` that made it, or fails with a `Refusal`. The document doesn't change. |

All spans and offsets count bytes.

### Pieces

| Piece | For | If its text is edited |
|-|-|-|
| `:shown(text)` | Plain text | The edit is made in place. |
| `:hidden(source, role)` | `<b>`, a comment | It has no text, and always stays. |
| `:decoded(source, text)` | `&amp;`, or a run of spaces that shows as one | The whole piece is replaced. |
| `:locked(source, text)` | `</p>` shown as a line break, or a placeholder | The edit is refused. |

Give each tag a piece of its own. Don't use `:decoded` for a tag that has to stay paired, since an edit can delete it. `split` is also given updated originals, which may be malformed, and should then return the pieces before the fault.

`escape` gets each stretch of new text, and the original up to where it goes. It returns none if the format can't hold that text.

### Which side of a tag

- A replacement takes the place of what it replaces, and letters that extend a word stay with it: `<b>cats</b>`.
- Other new text goes outside `:inline_start` and `:inline_end` (`<b>cat</b> food`), and inside `:block_start` and `:block_end`. A piece whose role is `:other` doesn't come between new text and the word next to it.
- A new line between two blocks goes in the second. One at the very end goes after the last block.
- If all the text between two tags is deleted, the tags stay: `<b></b>`. Text that's moved counts as deleted and inserted, so its tags stay behind.

### Refusals

One bad change refuses the whole edit. The `Refusal` has that change's span in the `view`, the `edited` view and the `original`, so you can show it, or undo it and try again.

| Its `reason` | For example |
|-|-|
| `:locked` | Two paragraphs were joined. |
| `:cannot_escape` | `escape` returned none. |
| `:unreadable` | `a < b` lost a space, and now has a tag that never ends. |
| `:changes_markup` | `a < b >` lost a space, and now has a new tag. |
| `:changes_view` | Two spaces were typed, and the format shows them as one. |

An edit can be refused as `:locked` even though the format could hold it, since the comparison may take the locked text to have changed or moved. With `$` locked and shown as `Ann`, and `%` as `|`, these are all refused:

| Original | Edited view | Why |
|-|-|-|
| `x $ y` | `y Ann x` | Words have crossed it. |
| `x % y z` | `x and \| z` | Words came and went on each side of it, and it shows no word to match. |
| `the cat%a dog` | `a cat\|the dog` | A word on one side was matched with one on the other. |
| `x$y` | `abcAnndef` | It's in the middle of a word that's mostly rewritten. |

Each of these works if it's made in two steps, one on each side of the locked piece. The other reasons can refuse a good edit too, since only one way of making each change is tried.

A 10 MB page with 200,000 fixes takes 2 to 4 seconds and 500 MB. Refusing it takes about 10 seconds, since the page is read again at each step of the search for the bad change.

## What's proved

These hold for any format, and take your `split` as the truth about it. Your project's first `stet prove` checks some of them again, which takes about half a minute.

- The view is exactly the pieces' text, and an original is accepted exactly when its pieces spell it out.
- A view that comes back unchanged gives the original, with no edits.
- An updated original differs from the old one only in the spans of the edits that are listed. No edit touches a hidden or locked piece, and each is inside the part of the original that a changed stretch of the view came from.
- Each changed stretch really has different text in the edited view, and all the text around the stretches is the same.
- In all, no more of the view counts as changed than lies from the first word that differs to the last, plus the rest of any piece that's cut into. Here a word is only sure to start at an ASCII letter after a space. Between two changes that are far apart, leaving the text alone is only tested.
- A refusal has the spans of one changed stretch, in all three texts. That change fails for the given reason when it's made after those before it, and they work without it.
- No index, range or sum in the package can fail, whatever the texts are and whatever pieces or escapes your format returns. The same goes for the demo's format.
- Every call ends, if your `split` and `escape` do. How long it takes is only tested.

**Checked on every call.** It's proved that no update is returned without passing these, when the updated original is read again:

- It shows exactly the edited view.
- It has the same hidden and locked pieces, in the same order.

The package has two calls of `panic`, which check Stet's own libraries: that `diff` matches equal items in order, and that `unicode.graphemes` covers the whole text. Only a bug there could reach one. A panic inside those libraries or in your own `split` or `escape`, and running out of memory, are outside the proofs.

**Only tested,** by examples, on generated pages against a separate reader, and with generated formats:

- That the changed stretches are small, and so leave the escapes and spacing of unchanged words alone. Where text repeats or is rewritten, what changed is a guess. A wrong guess can respell an escape that you didn't touch, or leave a tag on other words.
- That text stays in its block when lines come and go elsewhere, and that a paragraph which moves is refused. Some moves look like rewrites, as when two words trade places or a column of numbers shifts. Those are accepted, and the tags stay behind.
- Which side of a tag new text goes on.
- That a good edit isn't refused. That's tested with any edit if there are no locked pieces, and no text that can combine with its neighbors, as spaces or a stray `<` can. Around locked pieces it's only tested for respelling words, for rewriting the cells of a column, for adding and deleting lines inside blocks, and for adding and deleting words beside a placeholder that shows as a word. Others [may be refused](#refusals).
- That each `reason` is given for the kind of fault that it names.
