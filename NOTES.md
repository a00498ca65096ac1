# Notes

## Open questions
- **What does "viewing the updated original" mean, if the caller made the pieces?** Updating the old pieces would miss an edit that turns `a < b` into a tag. So the caller gives a function that makes the pieces, and the updated original is read again with it.
- **May an edit add hidden pieces?** The spec only forbids dropping and reordering them. A new tag could unpair the others, so adding one is refused too. That means that an edit can't add a paragraph.
- **Is a fourth kind of piece acceptable?** The spec has three. `</p>` has to show as a line break, or words run together, but as a decoded piece it could be deleted. So there's also `:locked`, which shows text and is kept as a hidden piece is.
- **May an edit be refused though the format could hold it?** The spec allows any edit to be refused with its location. That happens when a locked piece is taken to have moved, as when `x $ y`, with `$` shown as `Ann`, is edited to `y Ann x`. Accepting it would mean guessing which `Ann` is the placeholder, and leaving the tags of `x` and `y` on each other's words, so it's still refused. README.md lists the known cases. It's commonest where cells show as `a|b` and not as lines, and several are rewritten at once. The alternative is to match up locked pieces first whenever their text occurs as often as before.
- **When is a line moved, and when is it rewritten?** The edited view can't always tell. Some moves are taken for rewrites, so the text lands in other tags with no refusal: two words that trade places, two paragraphs that trade places around others, and a column of numbers or repeated values that shifts. The alternative is to refuse them, which would also refuse renumbering a list or updating a column.
- **Should a line that's added at the very end join the last block?** It goes after it, as in `<p>a</p>b<br>`, and the demo's format refuses it if `</body>` follows. Joining would accept more edits, but would put the line in a heading if that came last.

## Rules that must always hold
1. When I view my updated document, I see exactly the text that I sent back.
2. If that can't be done, nothing is changed, and I'm told which of my changes was the trouble.
3. What I didn't change stays byte for byte as it was, with its escapes and spacing.
4. None of my tags is lost, added or put out of order.
5. A view that comes back unchanged gives me my original.
6. No text of mine, and nothing that my format returns, causes a panic.

## Other rules
- Originals and views are UTF-8, and a grapheme is compared as a whole.
- A decoded or locked piece that shows nothing counts as hidden. A piece with no bytes and no text is ignored.
- Editing part of a decoded piece's text rewrites the rest of that text through `escape`. If the changes inside it cancel out, it's left alone.
- A respelled word keeps the escapes and tags among its unchanged letters. If most of its letters changed, those between the first and last change are rewritten too.
- Text next to a change is never escaped afresh to make the change fit. The change is refused instead.
- Where a deletion could be either of two copies of some text, as with the space on each side of a word, it's the one that disturbs the fewest pieces.
- A word whose case changes keeps its tags, unless it could as well be a copy that was already in that case.
- Neighboring lines that are rewritten are compared one for one, unless whole lines of more than two words in all turn up in each other's places. Those have moved, which is refused if they passed a locked piece. A line that occurs three times doesn't count, and nor does an edit that changes no letter.
- The change that a refusal names is one that fails when it's made after all those before it, which work. There may be other bad ones.
