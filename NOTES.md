# Notes

## Open questions
- **What does "viewing the updated original" mean, if the caller made the pieces?** Updating the old pieces would miss an edit that turns `a < b` into a tag. So the caller gives a function that makes the pieces, and the updated original is read again with it.
- **May an edit add hidden pieces?** The spec only forbids dropping and reordering them. A new tag could unpair the others, so adding one is refused too. That means that an edit can't add a paragraph.
- **Is a fourth kind of piece acceptable?** The spec has three. `</p>` has to show as a line break, or words run together, but as a decoded piece it could be deleted. So there's also `:locked`, which shows text and is kept as a hidden piece is.
- **May an edit be refused though the format could hold it?** The spec allows any edit to be refused with its location. That happens when a locked piece is taken to have moved, as when `x $ y`, with `$` shown as `Ann`, is edited to `y Ann x`. Accepting it would mean guessing which `Ann` is the placeholder, and leaving the tags of `x` and `y` on each other's words, so it's still refused. README.md lists the known cases.

## Rules that must always hold
1. When I view my updated document, I see exactly the text that I sent back.
2. If that can't be done, nothing is changed, and I'm told which of my changes was the trouble.
3. What I didn't change stays byte for byte as it was, with its escapes and spacing.
4. None of my tags is lost, added or put out of order.
5. A view that comes back unchanged gives me my original.
6. No text of mine, and nothing that my format returns, causes a panic.

## Other rules
- Originals and views are UTF-8, and a grapheme is compared as a whole.
- A decoded or locked piece that shows nothing counts as hidden. A piece with no bytes and no text is ignored.
- Editing part of a decoded piece's text rewrites the rest of that text through `escape`. If the changes inside it cancel out, it's left alone.
- A respelled word keeps the escapes and tags among its unchanged letters. If most of its letters changed, those between the first and last change are rewritten too.
- Text next to a change is never escaped afresh to make the change fit. The change is refused instead.
- Where a deletion could be either of two copies of some text, as with the space on each side of a word, it's the one that disturbs the fewest pieces.
- Neighboring lines that are rewritten are compared one for one. If a paragraph of more than a word or two has plainly moved past a locked piece, the edit is refused.
- The change that a refusal names is one that fails when it's made after all those before it, which work. There may be other bad ones.
