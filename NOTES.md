# Notes

## Open questions
None.

## Rules that must always hold
With `apply`:
1. When I view my updated document, I see exactly the text that I sent back.
2. If that can't be done, nothing is changed, and I'm told which of my changes was the trouble.

With `apply_fixes` and `apply_partly`:

3. When I view my updated document, I see my old view with exactly the fixes that aren't listed as left out, each one whole.
4. A fix that's left out leaves no trace.
5. If the fixes that have good spans and don't overlap all work together, they're all made. Otherwise one is only left out if it fails when added to the earlier ones that are made, comes after ten with the same old and new text that failed, may be half of a move, or goes with another that's left out.

With `apply_partly`:

6. If `apply` accepts my edited view, I get the same original and nothing is left out.
7. Where I changed neighboring words, I get all of my new words there or all of the old ones.
8. When a paragraph's deletion, move or join is left out, that doesn't splice the words of one paragraph into another, within the limit that README.md gives.
9. I see my edited view with exactly the listed fixes undone.

With every call:

10. What I didn't change stays byte for byte as it was, with its escapes and spacing.
11. None of my tags is lost, added or put out of order.
12. A view that comes back unchanged gives me my original.
13. No text of mine, no list of fixes, and nothing that my format returns, causes a panic.
14. When a swap is made, each word is still inside its own tags.
15. Tags that were around both words of a swap are still around both.
16. A footnote mark that I didn't touch stays in its tags, alone, when words come or go before it.
17. Added words that could as well go outside my inline tags go outside them.
18. Tags that were around a word never end up inside the word that replaces it.

## Other rules
- The updated original is viewed by reading it again with the caller's `split`.
- No edit may add a hidden or locked piece, so none can add a paragraph.
- Besides the spec's three kinds of piece there's `:locked`, which shows text and is kept as a hidden piece is.
- An edit may be refused though the format could hold it, when a locked piece is taken to have moved or changed. README.md lists the known cases.
- Some moves are taken for rewrites, so the text lands in other tags with no refusal: two words that trade places but aren't a swap, two paragraphs that trade places around others, and a column of numbers or repeated values that shifts.
- A line that's added at the very end goes after the last block, as in `<p>a</p>b<br>`. The demo's format refuses it if `</body>` follows.
- Originals and views are UTF-8, and a grapheme is compared as a whole.
- A decoded or locked piece that shows nothing counts as hidden. A piece with no bytes and no text is ignored.
- Editing part of a decoded piece's text rewrites the rest of that text through `escape`. If the changes inside it cancel out, it's left alone.
- A respelled word keeps the escapes and tags among its unchanged letters. If most of its letters changed, those between the first and last change are rewritten too.
- Two words that are joined keep their tags, as in `<b>to</b>gether`. So does a word that's extended past an apostrophe, as in `<a>Ann</a>'s` and `<a>don</a>'t`. Neither counts as replaced.
- Text next to a change is never escaped afresh to make the change fit. The change is refused instead.
- Where a deletion could be either of two copies of some text, as with the space on each side of a word, it's the one that disturbs the fewest pieces.
- A word whose case changes keeps its tags, unless it could as well be a copy that was already in that case.
- Neighboring lines that are rewritten are compared one for one, unless whole lines of more than two words in all turn up in each other's places. Those have moved, which is refused if they passed a locked piece. A line that occurs three times doesn't count, and nor does an edit that changes no letter.
- Those two exceptions aren't made for a line that moves with a small edit, which goes by README.md's rule alone.
- A new line that starts or ends as its neighbor does leaves the tags on those words with the neighbor.
- The change that a refusal names is one that fails when it's made after all those before it, which work. There may be other bad ones.
- A fix's span cuts a character if it cuts a code point. It may cut a grapheme. A `Span` can't run backwards or start below 0, so neither can a fix's.
- If a fix has several faults, a bad span is named first, and then an overlap.
- A fix that changes nothing is still made, so a later one that overlaps it is left out.
- Fixes that only work together may be left out when some other fix fails.
- The span in the original of a fix that's left out covers the whole of any piece that it cuts into.
- For a swap and for `apply_partly`, a word is a run of letters, digits and `_` in either view, with any apostrophes or invisible joiners, such as soft hyphens, between them. In a script with no spaces, each letter is a word. A fix runs from the word's first change to its last.
- A footnote mark may be in any inline tags, and have the digits of any script, so the `2` of `H<sub>2</sub>O` is one. Digits that are added at its end go in its tags. It isn't followed through a word of over 500 bytes, or if over 100 words come or go right after it.
- A line break is `\n`. The rules about line breaks and about taking fixes along are only for `apply_partly`, since the caller of `apply_fixes` knows its own fixes.
- A fix to a line break that has a fault of its own keeps that reason. Every locked one is listed as `:locked`. If none is locked, they're tried as other fixes are, and each that fails or is untried keeps that reason. The rest get `:may_be_move`, or `:taken_along` if a neighbor took them first.
- A fix that's untried takes others with it, as one that failed does.
- Each fix that's taken along is listed by itself. One that had already failed keeps its own reason.
- A fix to a line break, or one that takes others along, stays out even if it only failed beside a fix that's then left out too.
- A fix is only whole lines if each of its ends is at the start of a line in both views, or at the end of one in both. The deletion of a paragraph that starts with the same word as the next may be found as parts of both.
- A lone line break that's left out takes nothing with it. A space or line break that splits a word or joins two touches a word, so it takes its neighbors, but not the rest of its lines.
- An unchanged word between hyphens is an unchanged word, so a left-out fix takes nothing past it.
- The space in a swap is U+0020. The word before and the word after must be unchanged too, even in case. Two words that differ only in case aren't different words.
- Inline tags are paired by how they nest, and not by their names. Other hidden pieces, such as a picture, may come between a word and its own tags.
- A swap is only inside a fix if the fix's span has all of both words. It still counts when another fix changes the word beside it, though the same edit in an edited view is no swap.
- If neither word of a swap has tags of its own, and one is in tags that the other isn't, it stays in them and the other lands beside it: `annual <a>report.</a>` gives `<a>report annual.</a>`. If both are, each is replaced in place.
- A word that's swapped past one with tags of its own leaves any other tags behind, even if they're then empty: `<a>Ann</a>'s <b>old</b>` gives `<a></a><b>old</b> Ann's`.
- A swapped word with no tags of its own keeps its escapes too, and the space keeps its spelling, unless they go into or out of some tags.
- A word can be swapped with a placeholder, unless it has tags of its own. That's refused as `:locked`.
