# Notes

## Open questions
None.

## Rules that must always hold
With every call:
1. When I view my updated document, I see exactly the edit that I asked for, without the fixes that are listed as left out. Each fix is made whole or leaves no trace.
2. What I didn't change stays byte for byte as it was, with its escapes and spacing, so a view that comes back unchanged gives me my original.
3. None of my tags is lost, added or put out of order.
4. No text of mine, no list of fixes, and nothing that my format returns, causes a panic.

When a change can't be made:

5. `apply` changes nothing, and tells me which of my changes was the trouble.
6. If the fixes that have good spans and don't overlap all work together, they're all made. Otherwise one is only left out if it fails when added to the earlier ones that are made, comes after ten with the same old and new text that failed, may be half of a move, or goes with another that's left out.

With `apply_partly`:

7. If `apply` accepts my edited view, I get the same original and nothing is left out.
8. Where I changed neighboring words, I get all of my new words there or all of the old ones ([limits](README.md#apply_partly-can-lose-or-garble-text)).
9. When a paragraph's deletion, move or join is left out, that doesn't splice the words of one paragraph into another ([limits](README.md#apply_partly-can-lose-or-garble-text)).

With every call, within the limits that README.md gives:

10. When a swap is made, each word is still inside its own tags, and tags that were around both are still around both ([limits](README.md#a-swap-can-be-missed)).
11. A footnote mark that I didn't touch stays in its tags, alone, when words come or go before it ([limits](README.md#a-footnote-mark-can-be-misplaced)).
12. Added words that could as well go outside my inline tags go outside them ([limits](README.md#text-can-land-in-the-wrong-tags)).
13. Tags that were around a word never end up inside the word that replaces it ([limits](README.md#text-can-land-in-the-wrong-tags)).

## Other rules
### Pieces and escapes
- Originals and views are UTF-8, and a grapheme is compared as a whole.
- No edit may add a hidden or locked piece, so none can add a paragraph.
- A decoded or locked piece that shows nothing counts as hidden. A piece with no bytes and no text is ignored.
- Editing part of a decoded piece's text rewrites the rest of that text through `escape`, unless the changes inside it cancel out. Other text next to a change is never escaped afresh to make the change fit. The change is refused instead.

### Words
- For a swap and for `apply_partly`, a word is a run of letters, digits and `_` in either view, with any apostrophes or invisible joiners, such as soft hyphens, between them. In a script with no spaces, each letter is a word.
- A replacement takes the place of what it replaces. A respelled word keeps the escapes and tags among its unchanged letters. If most of its letters changed, those between the first and last change are rewritten too.
- Two words that are joined each keep their tags, as in `<b>to</b>gether`.
- A word whose case changes keeps its tags, unless it could as well be a copy that was already in that case.
- Where a deletion could be either of two copies of some text, as with the space on each side of a word, it's the one that disturbs the fewest pieces.

### Footnote marks
- A mark may be in any inline tags, and have the digits of any script, so the `2` of `H<sub>2</sub>O` is one. Digits that are added at its end go in its tags.
- A mark isn't followed through a word of over 500 bytes, or if over 100 words come or go right after it.

### Lines
- A line break is `\n`. A line also ends before `\r\n`, but only in deciding what a left-out fix takes with it.
- Neighboring lines that are rewritten are compared one for one, unless some have moved. An edited line has moved if it meets README.md's rule. Unedited lines have if they turn up in each other's places and have more than two words in all, but not if the edit changes no letter in those lines. An unedited line that occurs three times doesn't count.
- A new line that starts or ends as its neighbor does leaves the tags on those words with the neighbor.

### Swaps
- The space in a swap is U+0020. The word before and the word after must be unchanged even in case. Two words that differ only in case aren't different words.
- A swap inside one fix still counts when another fix changes the word beside it. Two fixes that each replace a word are made in place.
- Inline tags are paired by how they nest, and not by their names. Other hidden pieces, such as a picture, may come between a word and its own tags.
- If neither word has tags of its own, and one is in tags that the other isn't, it stays in them and the other lands beside it: `annual <a>report.</a>` gives `<a>report annual.</a>`. If both are, each is replaced in place.
- A word that's swapped past one with tags of its own leaves any other tags behind, even if they're then empty: `<a>Ann</a>'s <b>old</b>` gives `<a></a><b>old</b> Ann's`.
- A word with no tags of its own, or the space, is escaped afresh if it goes into or out of some tags. Otherwise each keeps its spelling.
- A word can be swapped with a placeholder, unless it has tags of its own. That's refused as `:locked`.

### Fixes
- A fix's span cuts a character if it cuts a code point. It may cut a grapheme. A `Span` can't run backwards or start below 0, so neither can a fix's.
- If a fix has several faults, a bad span is named first, and then an overlap, even with a fix that changes nothing.
- Insertions at one point appear in the order of the caller's list.
- Fixes that only work together may be left out when some other fix fails.
- The span in the original of a fix that's left out covers the whole of any piece that it cuts into.

### Fixes that `apply_partly` finds
- A fix to a word runs from its first change to its last.
- A left-out fix takes others with it whatever its reason, even `:untried`. Each of those is listed by itself, and one that had already failed keeps its own reason.
- Every locked fix to a line break is listed as `:locked`. If none is locked, they're tried as other fixes are, and each that fails or is untried keeps that reason. The rest get `:may_be_move`, or `:taken_along` if a neighbor took them first.
- A fix to a line break, or one that takes others along, stays out even if it only failed beside a fix that's then left out too.
- A fix is only whole lines if each of its ends is at the start of a line in both views, or at the end of one in both. The deletion of a paragraph that starts with the same word as the next may be found as parts of both.
- A space or line break that splits a word or joins two touches a word, so it takes its neighbors, but not the rest of its lines.
- An unchanged word between hyphens is an unchanged word, so a left-out fix takes nothing past it.
